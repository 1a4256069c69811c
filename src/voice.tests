const repeat_last = Predictor { last: unit_weight, before_last: 0 }

fn played(voice: Voice) -> List<i16> {
  var out = List.filled(voice.codes.size, i16(0))
  voice.play(edit out)
  out
}

test "differences add up, worked by hand" {
  // Two bits that span 64 have the differences -42, -10, 10 and 42.
  tuning = Tuning { width: 2, scale: 48, predictor: repeat_last }
  voice = Voice { tuning, before_last: 0, last: 100, codes: [0, 1, -1, -2, -2] }
  expect played(voice) == [110, 152, 142, 100, 58]
}

test "a guess uses both earlier samples" {
  tuning = Tuning { width: 2, scale: 48, predictor: Predictor { last: 192, before_last: -64 } }
  expect played(Voice { tuning, before_last: 40, last: 100, codes: [0, -1] }) == [140, 150]
}

test "sound that overshoots clips, and doesn't wrap" {
  tuning = Tuning { width: 2, scale: max_scale, predictor: repeat_last }
  voice = Voice { tuning, before_last: 0, last: 0, codes: [1, 1, -2, -2] }
  expect played(voice) == [32767, 32767, -7553, -32768]
}

test "smaller changes get finer steps" {
  width = each(3..=10)
  compander = Tuning { width, scale: each(0, 61, 127), predictor: repeat_last }.compander()
  differences = List.filled_by(1 << (width - 1), code => compander.expand(F32(code) + 0.5))
  for i in 2..differences.size {
    expect differences[i] - differences[i - 1] > differences[i - 1] - differences[i - 2]
  }
}
