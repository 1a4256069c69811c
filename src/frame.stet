// One frame of all the tracks, and its bits. Fields are packed lowest bit first, with no padding:
//
//   the leader's index
//   for each track, either
//     1, width - 1 (4 bits), scale (7), two weights (9 each), two earlier samples (16 each),
//        and a code for each sample that the track has in this frame
//     0, the source's index, the delay, the gain (9)
//
// An index has just enough bits for the meeting's tracks, and a delay for its reach.
import cursor/low_bits
import ./echo { Echo, Gain }
import ./meeting { FrameSize, Meeting, TrackIndex }
import ./voice { Predictor, Tuning, Voice, Width }

const width_bits = 4
const scale_bits = 7
const weight_bits = 9
const sample_bits = 16
const gain_bits = 9

pub type Role = direct(Voice) | copied(Echo)

pub type Frame {
  pub readonly layout: Layout,
  pub readonly leader: Size,
  pub readonly roles: List<Role>,
}
  claim is_anchored(@leader, @roles)
  claim @layout.has_room_for(@roles)

// The leader is coded directly, and so is the source of every copy.
pub spec fn is_anchored(leader: Size, roles: [Role]) -> Bool {
  leader < roles.size and roles[leader] is :direct(_) and every role in roles {
    if role is :copied(copied) {
      copied.source < roles.size and roles[copied.source] is :direct(_)
    }
  }
}

pub table BadFrame  | message: Str {
  leader_not_direct | "a frame's leader isn't coded directly"
  source_not_direct | "a copy's source isn't coded directly"
  impossible_copy   | "a copy's delay or gain is out of range"
}

// The fields whose sizes depend on the meeting.
pub data Layout { index_bits: FieldSize, delay_bits: FieldSize, reach: FrameSize }
  where reach <= 1 << delay_bits

type FieldSize = Int where 0 <= it <= 16

pub fn Layout.new(meeting: Meeting) -> Layout {
  claim meeting.tracks.size <= 1 << result.index_bits and result.reach == meeting.reach()

  reach = meeting.reach()
  Layout {
    index_bits: u16(meeting.tracks.size - 1).bit_width(),
    delay_bits: u16(reach - 1).bit_width(),
    reach,
  }
}

pub fn voice_bits(width: Width, size: FrameSize) -> Size {
  1 + width_bits + scale_bits + 2 * weight_bits + 2 * sample_bits + width * size
}

pub fn Layout.echo_bits(self) -> Size { 1 + @index_bits + @delay_bits + gain_bits }

// What a frame takes if its leader has one bit for each sample, and all other tracks are copies.
pub fn Layout.fewest_bits(self, tracks: Size, leader_size: FrameSize) -> Size {
  require 1 <= tracks <= meeting.max_tracks

  @index_bits + voice_bits(1, leader_size) + (tracks - 1) * @echo_bits()
}

pub spec fn Layout.role_bits(self, role: Role) -> Int {
  match role {
    :direct(direct) => voice_bits(direct.tuning.width, direct.codes.size)
    :copied(_) => @echo_bits()
  }
}

pub spec fn Layout.frame_bits(self, roles: [Role]) -> Int {
  @index_bits + roles.sum(role => @role_bits(role))
}

// Every track's index fits its field, and so does every delay, since it's in reach.
pub spec fn Layout.has_room_for(self, roles: [Role]) -> Bool {
  roles.size <= 1 << @index_bits and every role in roles {
    if role is :copied(copied) { copied.delay < @reach }
  }
}

pub fn Frame.new(layout: Layout, leader: Size, take roles: List<Role>) -> Frame {
  proved require is_anchored(leader, roles), layout.has_room_for(roles)

  Frame { layout, leader, roles }
}

pub fn Frame.write(self, edit out: low_bits.Writer) {
  claim out.position() == (old out).position() + @layout.frame_bits(@roles)

  out.put(@leader, @layout.index_bits)
  for role in @roles {
    match role {
      :direct(direct) => write_voice(direct, edit out)
      :copied(copied) => write_echo(copied, @layout, edit out)
    }
  }
}

fn write_voice(direct: Voice, edit out: low_bits.Writer) {
  claim out.position() == (old out).position() + voice_bits(direct.tuning.width, direct.codes.size)

  Tuning { width, scale, predictor } = direct.tuning
  out.put(1, 1)
  out.put(width - 1, width_bits)
  out.put(scale, scale_bits)
  out.put(predictor.last, weight_bits)
  out.put(predictor.before_last, weight_bits)
  out.put(direct.before_last, sample_bits)
  out.put(direct.last, sample_bits)
  for code in direct.codes { out.put(code, width) }
}

fn write_echo(copied: Echo, layout: Layout, edit out: low_bits.Writer) {
  claim out.position() == (old out).position() + layout.echo_bits()

  out.put(0, 1)
  out.put(copied.source, layout.index_bits)
  out.put(copied.delay, layout.delay_bits)
  out.put(copied.gain, gain_bits)
}

// `sizes` says how many samples each track has in this frame.
pub fn read(edit bits: low_bits.Reader, layout: Layout, sizes: [FrameSize]) -> Frame {
  proved require sizes.size <= 1 << layout.index_bits
  claim never panics

  leader = bits.unsigned(layout.index_bits)
  var roles = List<Role>()
  for size in sizes {
    if bits.unsigned(1) == 1 {
      roles.push(:direct(read_voice(edit bits, size)))
    } else {
      roles.push(:copied(read_echo(edit bits, layout)))
    }
  }

  if roles.get(leader) is not some(:direct(_)) { fail BadFrame.leader_not_direct }
  if roles.any(
    role => role is :copied(copied) and roles.get(copied.source) is not some(:direct(_))
  ) {
    fail BadFrame.source_not_direct
  }

  Frame(layout, leader, roles)
}

fn read_voice(edit bits: low_bits.Reader, size: FrameSize) -> Voice {
  width = bits.unsigned(width_bits) + 1
  scale = bits.unsigned(scale_bits)
  predictor = Predictor { last: bits.signed(weight_bits), before_last: bits.signed(weight_bits) }
  before_last = i16(bits.signed(sample_bits))
  last = i16(bits.signed(sample_bits))
  var codes = List.filled(size, i16(0))
  for edit code in codes { code = i16(bits.signed(width)) }
  Voice { tuning: Tuning { width, scale, predictor }, before_last, last, codes }
}

fn read_echo(edit bits: low_bits.Reader, layout: Layout) -> Echo {
  source = TrackIndex.of(bits.unsigned(layout.index_bits)) else fail BadFrame.source_not_direct
  delay = bits.unsigned(layout.delay_bits)
  if delay >= layout.reach { fail BadFrame.impossible_copy }
  gain = Gain.of(bits.signed(gain_bits)) else fail BadFrame.impossible_copy
  Echo { source, delay, gain }
}
