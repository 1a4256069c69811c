// Runs the encoder and the decoder on tracks in memory, for the other tests.
import ../allocation { LeaderBits, least_leader_width }
import ../block { Block }
import ../budget { Rate }
import ../chooser { LeadRule }
import ../decoder
import ../encoder
import ../meeting { Meeting, SampleRate }
import ../player { Player }
import ./meetings { lengths_of, meeting_of }
import ./signals { window }

// The samples of a small table, for tests that generate them.
pub type FewTracks = List<List<i16>> where 1 <= it.size <= 5

pub fn lowest_rate(
  tracks: [List<i16>],
  sample_rate: SampleRate,
  rule: LeadRule = :by_energy,
  leader_bits: LeaderBits? = none,
) -> Rate {
  meeting = as_stored(tracks, sample_rate, rule)
  leader_width = least_leader_width(leader_bits)
  _ = budget.frame_bytes(meeting, 1, leader_width) catch :needs_rate(rate) { return u32(rate) }
  1
}

pub fn encoded(
  tracks: [List<i16>],
  sample_rate: SampleRate,
  rate: Rate,
  batch_samples: Size = 1 << 20,
  rule: LeadRule = :by_energy,
  leader_bits: LeaderBits? = none,
) -> List<u8> {
  var file = List<u8>()
  encoder.encode(
    as_stored(tracks, sample_rate, rule),
    rate,
    leader_bits,
    rule,
    (from, to) => tracks.map(track => window(track, from, to - from)),
    bytes => file.extend(bytes),
    batch_samples,
  )

  file
}

fn as_stored(tracks: [List<i16>], sample_rate: SampleRate, rule: LeadRule) -> Meeting {
  Meeting { ..meeting_of(lengths_of(tracks), sample_rate), marks_pauses: rule.finds_pauses() }
}

pub fn blocks_of(file: [u8]) -> (Meeting, List<Block>) {
  var at: Size = 0, blocks = List<Block>()
  var opened = decoder.open(size => next_of(file, edit at, size))
  while opened.next_block(size => next_of(file, edit at, size)) is some(block) {
    blocks.push(block)
  }

  (opened.meeting, blocks)
}

pub fn decoded(file: [u8]) -> List<List<i16>> {
  (meeting, blocks) = blocks_of(file)
  var player = Player(meeting), tracks = List.filled(meeting.tracks.size, List<i16>())
  for block in blocks {
    for i, samples in player.play(block) { tracks[i].extend(samples) }
  }

  tracks
}

pub fn next_of(file: [u8], edit at: Size, size: Size) -> List<u8> {
  bytes = file[at..].first_items(size)
  at += bytes.size
  bytes
}
