import ./helpers/meetings { meeting_of }

test "a frame lasts 20 ms, and a track may end in the middle of one" {
  meeting = meeting_of([330, 641, 0], 16_000)
  expect (meeting.frame_size(), meeting.reach(), meeting.frame_count()) == (320, 256, 3)
  expect meeting.sizes_in(0) == [320, 320, 0]
  expect meeting.sizes_in(1) == [10, 320, 0]
  expect meeting.sizes_in(2) == [0, 1, 0]
}

test "the frames hold every sample once" (sample_rate: SampleRate, first: u16, second: u16) {
  meeting = meeting_of([first, second], sample_rate)
  sizes = List.filled_by(meeting.frame_count(), frame => meeting.sizes_in(frame))
  expect sizes.sum(row => row[0]) == first
  expect sizes.sum(row => row[1]) == second
}

test to_name {
  "anna"      => "anna"
  "Zoë B"     => "Zoë_B"
  "../a,\"\n" => ".._a___"
}

test "any text makes a name" (text: Text) { expect to_name(text.repeat(20)).size <= 100 }
