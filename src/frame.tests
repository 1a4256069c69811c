import cursor

const three_seats = Layout { index_bits: 2, delay_bits: 8, reach: 200 }
const three_sizes: [FrameSize; 3] = [2, 2, 2]

fn speaker() -> Role {
  tuning = Tuning { width: 4, scale: 3, predictor: Predictor { last: 128, before_last: -1 } }
  :direct(Voice { tuning, before_last: 0x1234, last: -2, codes: [-8, 7] })
}

fn copy_of(source: TrackIndex, delay: FrameSize = 199) -> Role {
  :copied(Echo { source, delay, gain: -255 })
}

// Writes roles that a Frame may not be able to hold.
fn forged(leader: Size, roles: [Role]) -> List<u8> {
  var out = low_bits.Writer()
  out.put(leader, three_seats.index_bits)
  for role in roles { write_role(role, three_seats, edit out) }

  out.finish()
}

fn parsed(bytes: [u8]) -> Frame {
  var bits = low_bits.reader(bytes)
  read(edit bits, three_seats, three_sizes)
}

test "the bits, worked by hand" {
  expect forged(2, [speaker()])
    == [0b1_0011_1_10, 0b00_000001, 0b1_0100000, 0xff, 0x34, 0x12, 0xfe, 0xff, 0x78]
  expect forged(0, [copy_of(1, 9)]) == [0b001_01_0_00, 0b001_00001, 0b100000]
}

test "a frame reads back, at any tuning" (tuning: Tuning, last: i16, gain: Gain) {
  extreme = 1 << (tuning.width - 1)
  direct = Voice { tuning, before_last: 5, last, codes: [i16(-extreme), i16(extreme - 1)] }
  frame =
    Frame(three_seats, 2, [:copied(Echo { source: 1, delay: 7, gain }), :direct(direct), speaker()])
  var out = low_bits.Writer()
  frame.write(edit out)
  expect parsed(out.finish()) == frame
}

test "a pause's mark is the bit after the leader's index, and it reads back" {
  layout = Layout { ..three_seats, mark_bits: 1 }
  var frame = Frame(layout, 2, [copy_of(2), copy_of(2), speaker()]), out = low_bits.Writer()
  is_pause = each(false, true)
  if is_pause { frame.mark_as_pause() }
  frame.write(edit out)
  bytes = out.finish()
  expect (bytes[0] & 0b111) == if is_pause { 0b1_10 } else { 0b0_10 }

  var bits = low_bits.reader(bytes)
  expect read(edit bits, layout, three_sizes) == frame
}

test "a copy of a copy, of itself or of no track is refused" {
  expect parsed(forged(0, [speaker(), copy_of(0), copy_of(each(1, 2, 3))])) fails :source_not_direct
}

test "a leader that's a copy, or no track, is refused" {
  expect parsed(forged(each(1, 3), [speaker(), copy_of(0), copy_of(0)])) fails :leader_not_direct
}

test "a delay that's out of reach is refused" {
  expect parsed(forged(0, [speaker(), copy_of(0), copy_of(0, 200)])) fails :impossible_copy
}

test "a frame that's cut short is refused" {
  whole = forged(0, [speaker(), copy_of(0), speaker()])
  for size in 0..whole.size { expect parsed(whole[..size]) fails cursor.Error { .. } }
}
