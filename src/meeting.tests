fn meeting_with(sample_rate: SampleRate, lengths: [Length]) -> Meeting {
  Meeting { sample_rate, tracks: lengths.map(length => Track { name: "seat", length }) }
}

test "a frame lasts 20 ms, and a track may end in the middle of one" {
  meeting = meeting_with(16_000, [330, 641, 0])
  expect (meeting.frame_size(), meeting.reach(), meeting.frame_count()) == (320, 256, 3)
  expect meeting.sizes_in(0) == [320, 320, 0]
  expect meeting.sizes_in(1) == [10, 320, 0]
  expect meeting.sizes_in(2) == [0, 1, 0]
}

test "the frames hold every sample once" (sample_rate: SampleRate, first: u16, second: u16) {
  meeting = meeting_with(sample_rate, [first, second])
  sizes = List.filled_by(meeting.frame_count(), frame => meeting.sizes_in(frame))
  expect sizes.sum(row => row[0]) == first
  expect sizes.sum(row => row[1]) == second
}

test to_name {
  "anna"      => "anna"
  "Zoë B"     => "Zoë_B"
  "../a,\"\n" => ".._a___"
}

test "any text makes a name" (text: Text) { expect to_name(text.repeat(20)).size <= 100 }
