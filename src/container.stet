// The layout of a .huddle file. It's the signature and then a series of chunks, each of which is
//
//   4 bytes   the size of the body, lowest byte first
//   the body
//   4 bytes   the CRC-32 of all the bodies so far, so chunks can't be swapped or left out
//
// The first chunk is the header: the sample rate, the number of tracks, and each track's length and
// name, with numbers and sizes in LEB128. It ends with a byte of 1 if the frames mark pauses. Each
// other chunk is a block of frames (see frame.stet), padded with zeros to a whole byte. Only the
// last block may have fewer frames than usual.
import crc
import cursor
import leb128
import ./meeting { Length, Meeting, Name, SampleRate, Track, Tracks }

pub const signature = "HUDDLE1\n"
pub const chunk_overhead = 8

const pause_flag: u8 = 1

// A block in which every track has the widest codes is still smaller than this.
const max_body_size = 1 << 27

// Blocks are coded independently, so that each core can take one.
pub const block_frames = 25

pub table BadFile | message: Str {
  not_huddle      | "it isn't a huddle file"
  cut_short       | "it's cut short"
  bad_chunk       | "it's damaged: a size or a checksum is wrong"
  bad_header      | "it's damaged: the header is impossible"
  bad_block       | "it's damaged: a block's size doesn't match its frames"
  trailing_bytes  | "there's more data after the end of the recording"
}

// The frames from `first` up to `end`.
pub data Span { first: Length, end: Length } where first <= end

pub fn whole(meeting: Meeting) -> Span { Span { first: 0, end: meeting.frame_count() } }

// Cuts the span into parts of this many frames, and perhaps a shorter one at the end.
pub fn Span.split(self, frames: Length) -> List<Span> {
  require frames > 0
  claim result.size == (@end - @first).ceil_div(frames)
  claim every i, part in result {
    part.first == @first + i * frames and part.end == min(part.first + frames, @end)
  }

  var parts = List<Span>()
  for first in @first..@end by frames { parts.push(Span { first, end: min(first + frames, @end) }) }
  parts
}

pub fn block_count(meeting: Meeting) -> Length { meeting.frame_count().ceil_div(block_frames) }

// How many frames are in the file's first few blocks.
pub spec fn frames_in(blocks: Int, meeting: Meeting) -> Int {
  claim if blocks == 0 { result == 0 }
  claim if blocks == block_count(meeting) { result == meeting.frame_count() }

  min(blocks * block_frames, meeting.frame_count())
}

// Whether these are the frames of the block with this number. It starts where the last one ended.
pub spec fn Span.is_block(self, number: Int, meeting: Meeting) -> Bool {
  @first == frames_in(number, meeting) and @end == frames_in(number + 1, meeting)
}

// The number of bytes in the meeting's file that aren't frames.
pub fn overhead(meeting: Meeting) -> Size {
  header_bytes(meeting) + block_count(meeting) * chunk_overhead
}

pub fn header_bytes(meeting: Meeting) -> Size {
  signature.size + header_of(meeting).size + chunk_overhead
}

// Writes or reads the chunks of one file, in order.
pub type Chain { checksum: u32 = 0 }

pub fn Chain.new() -> Chain { Chain {} }

pub fn Chain.wrap_header(edit self, meeting: Meeting) -> List<u8> {
  claim result.size == header_bytes(meeting)

  concat([signature, @wrap(header_of(meeting))])
}

pub fn Chain.wrap(edit self, body: [u8]) -> List<u8> {
  require body.size <= max_body_size
  claim result.size == body.size + chunk_overhead

  @checksum = crc.crc32(@checksum, body)
  concat([u32(body.size).le_bytes(), body, @checksum.le_bytes()])
}

// `next(n)` returns the file's next n bytes, or fewer at its end.
pub fn Chain.read_header<E>(edit self, next: fn(Size) -> List<u8> fails E) -> Meeting {
  if next(signature.size) != signature.bytes { fail BadFile.not_huddle }
  parse_header(@read(next)) catch cursor.Error(_) { fail BadFile.bad_header }
}

pub fn Chain.read<E>(edit self, next: fn(Size) -> List<u8> fails E) -> List<u8> {
  size = next(4).le32(0) else fail BadFile.cut_short
  if size > max_body_size { fail BadFile.bad_chunk }
  body = next(size)
  stored = next(4).le32(0) else fail BadFile.cut_short
  @checksum = crc.crc32(@checksum, body)
  if stored != @checksum { fail BadFile.bad_chunk }
  body
}

fn header_of(meeting: Meeting) -> List<u8> {
  var out = List<u8>()
  leb128.put(edit out, u64(meeting.sample_rate))
  leb128.put(edit out, u64(meeting.tracks.size))
  for track in meeting.tracks {
    leb128.put(edit out, u64(track.length))
    cursor.put_length_prefixed(edit out, track.name)
  }

  if meeting.marks_pauses { out.push(pause_flag) }
  out
}

fn parse_header(body: [u8]) -> Meeting {
  claim never panics

  var fields = cursor.new(body), tracks = List<Track>()
  sample_rate = SampleRate.of(fields.varint_size()) else fail BadFile.bad_header
  for _ in 0..fields.varint_size() {
    length = Length.of(fields.varint_size()) else fail BadFile.bad_header
    text = fields.length_prefixed().utf8() else fail BadFile.bad_header
    name = Name.of(text) else fail BadFile.bad_header
    tracks.push(Track { name, length })
  }

  marks_pauses = not fields.is_at_end()
  if marks_pauses and fields.rest != [pause_flag] { fail BadFile.bad_header }
  Meeting { sample_rate, tracks: Tracks.of(tracks) else fail BadFile.bad_header, marks_pauses }
}
