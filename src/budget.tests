import ./meeting { Length, SampleRate, Track }

fn meeting_of(tracks: Size, sample_rate: SampleRate, length: Length) -> Meeting {
  Meeting { sample_rate, tracks: List.filled(tracks, Track { name: "a", length }) }
}

test "a second at 64 kbit/s, worked by hand" {
  // Of 8,000 bytes, the signature, the header and three chunks' wrapping take 8 + 19 + 24.
  expect frame_bytes(meeting_of(4, 16_000, 16_000), 64) == (8000 - 51) / 50
}

test "a refusal names the lowest rate that works" {
  meeting = meeting_of(each(1, 8, 255), each(1000, 11_025, 384_000), each(1, 961, 1 << 40))
  width = each(1, 2, 5, 16)
  lowest = frame_bytes(meeting, 1, width) catch :needs_rate(rate) { rate }
  expect frame_bytes(meeting, u32(lowest) - 1, width) fails :needs_rate(_)
  expect 8 * frame_bytes(meeting, u32(lowest), width) > width * meeting.frame_size()
}

test "the highest rate and the longest meeting don't overflow" {
  expect frame_bytes(meeting_of(1, 1000, 1 << 40), u32.max_value()) > 10_000_000_000
}

test "no rate fits a meeting of no length" {
  expect frame_bytes(meeting_of(2, 8000, 0), u32.max_value()) fails :no_samples
}
