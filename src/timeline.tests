import ./helpers/meetings { meeting_of }
import ./meeting { SampleRate }

fn rows_of(seats: [Size?], sample_rate: SampleRate, length: Length) -> Text {
  var timeline = Timeline()
  for seat in seats { timeline.add_frame(seat) }
  meeting = meeting_of([1, length], sample_rate, ["anna", "bo"])
  timeline.csv(meeting).trim_prefix("start,end,track,name\n")
}

test "frames with one leader make one turn, and the last ends with the recording" {
  expect rows_of([1, 1, 0, 1], 8000, 500)
    == "0.000,0.040,2,bo\n0.040,0.060,1,anna\n0.060,0.063,2,bo\n"
}

test "a pause is one row, with track 0 and no name" {
  expect rows_of([none, 1, none, none, 1], 8000, 800)
    == "0.000,0.020,0,\n0.020,0.040,2,bo\n0.040,0.080,0,\n0.080,0.100,2,bo\n"
}

test "times don't drift where a frame isn't exactly 20 ms" {
  expect rows_of(List<Size?>.filled(11_025, 0) + [1], 11_025, 220 * 11_026)
    == "0.000,220.000,1,anna\n220.000,220.020,2,bo\n"
}
