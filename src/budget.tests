import ./helpers/meetings { meeting_of }
import ./meeting { Length }

test "a second at 64 kbit/s, worked by hand" {
  // Of 8,000 bytes, the signature, the header and three chunks' wrapping take 8 + 19 + 24.
  expect frame_bytes(meeting_of([16_000; 4], 16_000, ["a", "b", "c", "d"]), 64, leader_width: 1)
    == (8000 - 51) / 50
}

test "a refusal names the lowest rate that works" {
  lengths = List<Length>.filled(each(1, 8, 255), each(1, 961, 1 << 40))
  meeting = meeting_of(lengths, each(1000, 11_025, 384_000))
  width = each(1, 2, 5, 16)
  lowest = frame_bytes(meeting, 1, width) catch :needs_rate(rate) { rate }
  expect frame_bytes(meeting, u32(lowest) - 1, width) fails :needs_rate(_)
  expect 8 * frame_bytes(meeting, u32(lowest), width) > width * meeting.frame_size()
}

test "the highest rate and the longest meeting don't overflow" {
  expect frame_bytes(meeting_of([1 << 40], 1000), u32.max_value(), leader_width: 1) > 10_000_000_000
}

test "no rate fits a meeting of no length" {
  expect frame_bytes(meeting_of([0, 0], 8000), u32.max_value(), leader_width: 1) fails :no_samples
}
