// One frame of all the tracks, and its bits. Fields are packed lowest bit first, with no padding:
//
//   the leader's index
//   if the meeting marks pauses, 1 in a pause and otherwise 0
//   for each track, either
//     1, width - 1 (4 bits), scale (7), two weights (9 each), two earlier samples (16 each),
//        and a code for each sample that the track has in this frame
//     0, the source's index, the delay, the gain (9)
//
// An index has just enough bits for the meeting's tracks, and a delay for its reach.
import cursor/low_bits
import ./echo { Echo, Gain }
import ./field { binary, comes_next, signed_binary, was_read, written }
import ./meeting { FrameSize, Meeting, TrackIndex }
import ./voice { Predictor, Tuning, Voice, Width }

const width_bits = 4
const scale_bits = 7
const weight_bits = 9
const sample_bits = 16
const gain_bits = 9

pub type Role = direct(Voice) | copied(Echo)

pub type Frame {
  pub readonly layout: Layout,
  pub readonly leader: Size,
  pub readonly roles: List<Role>,
  pub readonly is_pause: Bool,
}
  claim is_anchored(@leader, @roles)
  claim @layout.has_room_for(@roles)
  claim if @is_pause { @layout.mark_bits == 1 }

// The leader is coded directly, and so is the source of every copy.
pub spec fn is_anchored(leader: Size, roles: [Role]) -> Bool {
  leader < roles.size and roles[leader] is :direct(_) and every role in roles {
    if role is :copied(copied) {
      copied.source < roles.size and roles[copied.source] is :direct(_)
    }
  }
}

pub table BadFrame  | message: Str {
  leader_not_direct | "a frame's leader isn't coded directly"
  source_not_direct | "a copy's source isn't coded directly"
  impossible_copy   | "a copy's delay or gain is out of range"
}

// The fields whose sizes depend on the meeting.
pub data Layout {
  index_bits: FieldSize,
  mark_bits: MarkSize = 0,
  delay_bits: FieldSize,
  reach: FrameSize,
} where reach <= 1 << delay_bits

type FieldSize = Int where 0 <= it <= 16
type MarkSize = Int where 0 <= it <= 1

pub fn Layout.new(meeting: Meeting) -> Layout {
  claim meeting.tracks.size <= 1 << result.index_bits and result.reach == meeting.reach()

  reach = meeting.reach()
  Layout {
    index_bits: u16(meeting.tracks.size - 1).bit_width(),
    mark_bits: Int(meeting.marks_pauses),
    delay_bits: u16(reach - 1).bit_width(),
    reach,
  }
}

// What a frame takes before its first track.
pub fn Layout.head_bits(self) -> Size { @index_bits + @mark_bits }

pub fn voice_bits(width: Width, size: FrameSize) -> Size {
  1 + width_bits + scale_bits + 2 * weight_bits + 2 * sample_bits + width * size
}

pub fn Layout.echo_bits(self) -> Size { 1 + @index_bits + @delay_bits + gain_bits }

// What a frame takes if its leader has this width, and all other tracks are copies.
pub fn Layout.fewest_bits(self, tracks: Size, leader_size: FrameSize, width: Width) -> Size {
  require 1 <= tracks <= meeting.max_tracks

  @head_bits() + voice_bits(width, leader_size) + (tracks - 1) * @echo_bits()
}

pub spec fn Layout.role_bits(self, role: Role) -> Int {
  match role {
    :direct(direct) => voice_bits(direct.tuning.width, direct.codes.size)
    :copied(_) => @echo_bits()
  }
}

pub spec fn Layout.frame_bits(self, roles: [Role]) -> Int {
  @head_bits() + roles.sum(role => @role_bits(role))
}

// Every track's index fits its field. So does every delay, since it's in reach.
pub spec fn Layout.has_room_for(self, roles: [Role]) -> Bool {
  roles.size <= 1 << @index_bits and every role in roles {
    if role is :copied(copied) { copied.delay < @reach }
  }
}

spec fn Layout.has_room_for_echo(self, copied: Echo) -> Bool {
  copied.source < 1 << @index_bits and copied.delay < 1 << @delay_bits
}

pub fn Frame.new(layout: Layout, leader: Size, take roles: List<Role>) -> Frame {
  proved require is_anchored(leader, roles), layout.has_room_for(roles)

  Frame { layout, leader, roles, is_pause: false }
}

pub fn Frame.mark_as_pause(edit self) {
  require @layout.mark_bits == 1

  // A mark drops no sound.
  claim @is_pause and @roles == old @roles and @leader == old @leader and @layout == old @layout

  @is_pause = true
}

// The track that the timeline names here, which is none in a pause.
pub fn Frame.seat(self) -> Size? {
  claim (result is none) == @is_pause and if result is some(track) { track == @leader }

  if @is_pause { none } else { @leader }
}

// There's a role for each track, and a direct one has a code for each of the track's samples.
pub spec fn Frame.has_sizes(self, sizes: [FrameSize]) -> Bool {
  @roles.size == sizes.size and every track, role in @roles {
    if role is :direct(direct) { direct.codes.size == sizes[track] }
  }
}

// The leader has at least this many bits for each sample.
pub spec fn Frame.has_wide_leader(self, width: Width) -> Bool {
  @roles.get(@leader) is some(:direct(direct)) and direct.tuning.width >= width
}

// The frame's bits, as they're described at the top of this file.
pub spec fn Frame.encoding(self) -> [Int] {
  @head_encoding() + @roles.flat_map(role => role_encoding(role, @layout))
}

spec fn Frame.head_encoding(self) -> [Int] {
  binary(@leader, @layout.index_bits) + binary(Int(@is_pause), @layout.mark_bits)
}

spec fn role_encoding(role: Role, layout: Layout) -> [Int] {
  match role {
    :direct(direct) => binary(1, 1) + voice_encoding(direct)
    :copied(copied) => binary(0, 1) + echo_encoding(copied, layout)
  }
}

spec fn voice_encoding(direct: Voice) -> [Int] {
  tuning_encoding(direct.tuning)
    + signed_binary(direct.before_last, sample_bits)
    + signed_binary(direct.last, sample_bits)
    + codes_encoding(direct.codes, direct.tuning.width)
}

spec fn tuning_encoding(tuning: Tuning) -> [Int] {
  binary(tuning.width - 1, width_bits)
    + binary(tuning.scale, scale_bits)
    + signed_binary(tuning.predictor.last, weight_bits)
    + signed_binary(tuning.predictor.before_last, weight_bits)
}

spec fn codes_encoding(codes: [i16], width: Width) -> [Int] {
  codes.flat_map(code => signed_binary(code, width))
}

spec fn echo_encoding(copied: Echo, layout: Layout) -> [Int] {
  binary(copied.source, layout.index_bits)
    + binary(copied.delay, layout.delay_bits)
    + signed_binary(copied.gain, gain_bits)
}

pub fn Frame.write(self, edit out: low_bits.Writer) {
  claim written(out) == written(old out) + @encoding()
  claim out.position() == (old out).position() + @layout.frame_bits(@roles)

  field.put_unsigned(edit out, @leader, @layout.index_bits)
  field.put_unsigned(edit out, Int(@is_pause), @layout.mark_bits)
  for role in @roles { write_role(role, @layout, edit out) }
}

fn write_role(role: Role, layout: Layout, edit out: low_bits.Writer) {
  proved require if role is :copied(copied) { layout.has_room_for_echo(copied) }
  claim written(out) == written(old out) + role_encoding(role, layout)
  claim out.position() == (old out).position() + layout.role_bits(role)

  field.put_unsigned(edit out, Int(role is :direct(_)), 1)
  match role {
    :direct(direct) => write_voice(direct, edit out)
    :copied(copied) => write_echo(copied, layout, edit out)
  }
}

fn write_voice(direct: Voice, edit out: low_bits.Writer) {
  claim written(out) == written(old out) + voice_encoding(direct)
  claim 1 + out.position() - (old out).position()
    == voice_bits(direct.tuning.width, direct.codes.size)

  write_tuning(direct.tuning, edit out)
  field.put_signed(edit out, direct.before_last, sample_bits)
  field.put_signed(edit out, direct.last, sample_bits)
  for code in direct.codes { field.put_signed(edit out, code, direct.tuning.width) }
}

fn write_tuning(tuning: Tuning, edit out: low_bits.Writer) {
  claim written(out) == written(old out) + tuning_encoding(tuning)

  field.put_unsigned(edit out, tuning.width - 1, width_bits)
  field.put_unsigned(edit out, tuning.scale, scale_bits)
  field.put_signed(edit out, tuning.predictor.last, weight_bits)
  field.put_signed(edit out, tuning.predictor.before_last, weight_bits)
}

fn write_echo(copied: Echo, layout: Layout, edit out: low_bits.Writer) {
  proved require layout.has_room_for_echo(copied)
  claim written(out) == written(old out) + echo_encoding(copied, layout)

  field.put_unsigned(edit out, copied.source, layout.index_bits)
  field.put_unsigned(edit out, copied.delay, layout.delay_bits)
  field.put_signed(edit out, copied.gain, gain_bits)
}

// `sizes` says how many samples each track has in this frame.
pub fn read(edit bits: low_bits.Reader, layout: Layout, sizes: [FrameSize]) -> Frame {
  proved require sizes.size <= 1 << layout.index_bits
  claim never panics
  claim if succeeds { result.layout == layout and result.has_sizes(sizes) }

  // Any frame that was written reads back the same.
  claim every sent: Frame {
    if sent.layout == layout and sent.has_sizes(sizes) and comes_next(sent.encoding(), old bits) {
      succeeds and result == sent and was_read(sent.encoding(), old bits, bits)
    }
  }

  leader = field.unsigned(edit bits, layout.index_bits)
  is_pause = field.unsigned(edit bits, layout.mark_bits) == 1
  var roles = List<Role>()
  for track, size in sizes {
    invariant every sent: Frame {
      if sent.layout == layout and sent.has_sizes(sizes) and comes_next(sent.encoding(), old bits) {
        leader == sent.leader
          and is_pause == sent.is_pause
          and roles == sent.roles[..track]
          and was_read(
            sent.head_encoding()
              + sent.roles[..track].flat_map(role => role_encoding(role, layout)),
            old bits,
            bits,
          )
      }
    }

    roles.push(read_role(edit bits, layout, size))
  }

  if roles.get(leader) is not some(:direct(_)) { fail BadFrame.leader_not_direct }
  if roles.any(
    role => role is :copied(copied) and roles.get(copied.source) is not some(:direct(_))
  ) {
    fail BadFrame.source_not_direct
  }

  Frame { layout, leader, roles, is_pause }
}

fn read_role(edit bits: low_bits.Reader, layout: Layout, size: FrameSize) -> Role {
  claim if succeeds { suits(result, layout, size) }
  claim every sent: Role {
    if suits(sent, layout, size) and comes_next(role_encoding(sent, layout), old bits) {
      succeeds and result == sent and was_read(role_encoding(sent, layout), old bits, bits)
    }
  }

  if field.unsigned(edit bits, 1) == 1 {
    :direct(read_voice(edit bits, size))
  } else {
    :copied(read_echo(edit bits, layout))
  }
}

spec fn suits(role: Role, layout: Layout, size: FrameSize) -> Bool {
  match role {
    :direct(direct) => direct.codes.size == size
    :copied(copied) => layout.has_room_for_echo(copied) and copied.delay < layout.reach
  }
}

fn read_voice(edit bits: low_bits.Reader, size: FrameSize) -> Voice {
  claim if succeeds { result.codes.size == size }
  claim every sent: Voice {
    if sent.codes.size == size and comes_next(voice_encoding(sent), old bits) {
      succeeds and result == sent and was_read(voice_encoding(sent), old bits, bits)
    }
  }

  tuning = read_tuning(edit bits)
  before_last = i16(field.signed(edit bits, sample_bits))
  last = i16(field.signed(edit bits, sample_bits))
  Voice { tuning, before_last, last, codes: read_codes(edit bits, tuning.width, size) }
}

fn read_tuning(edit bits: low_bits.Reader) -> Tuning {
  claim every sent: Tuning {
    if comes_next(tuning_encoding(sent), old bits) {
      succeeds and result == sent and was_read(tuning_encoding(sent), old bits, bits)
    }
  }

  width = field.unsigned(edit bits, width_bits) + 1
  scale = field.unsigned(edit bits, scale_bits)
  last = field.signed(edit bits, weight_bits)
  before_last = field.signed(edit bits, weight_bits)
  Tuning { width, scale, predictor: Predictor { last, before_last } }
}

fn read_codes(edit bits: low_bits.Reader, width: Width, size: FrameSize) -> List<i16> {
  claim if succeeds { result.size == size and all_fit(result, width) }

  claim every sent: List<i16> {
    if sent.size == size
        and all_fit(sent, width)
        and comes_next(codes_encoding(sent, width), old bits) {
      succeeds and result == sent and was_read(codes_encoding(sent, width), old bits, bits)
    }
  }

  var codes = List.filled(size, i16(0))
  for i in 0..size {
    invariant every sent: List<i16> {
      if sent.size == size
          and all_fit(sent, width)
          and comes_next(codes_encoding(sent, width), old bits) {
        codes[..i] == sent[..i] and was_read(codes_encoding(sent[..i], width), old bits, bits)
      }
    }

    codes[i] = i16(field.signed(edit bits, width))
  }

  codes
}

spec fn all_fit(codes: [i16], width: Width) -> Bool {
  every code in codes { voice.fits_width(code, width) }
}

fn read_echo(edit bits: low_bits.Reader, layout: Layout) -> Echo {
  claim if succeeds {
    layout.has_room_for_echo(result) and result.delay < layout.reach
  }

  claim every sent: Echo {
    if layout.has_room_for_echo(sent)
        and sent.delay < layout.reach
        and comes_next(echo_encoding(sent, layout), old bits) {
      succeeds and result == sent and was_read(echo_encoding(sent, layout), old bits, bits)
    }
  }

  source =
    TrackIndex.of(field.unsigned(edit bits, layout.index_bits)) else fail BadFrame.source_not_direct
  delay = field.unsigned(edit bits, layout.delay_bits)
  if delay >= layout.reach { fail BadFrame.impossible_copy }
  gain = Gain.of(field.signed(edit bits, gain_bits)) else fail BadFrame.impossible_copy
  Echo { source, delay, gain }
}
