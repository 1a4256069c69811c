import ./helpers/signals

fn floats(sound: [i16]) -> List<F32> { sound.map(sample => F32(sample)) }

fn coded(sound: [i16], width: Width) -> Voice { Ladder(floats(sound)).code(floats(sound), width) }

fn round_trip(sound: [i16], width: Width) -> List<i16> {
  var out = signals.silence(sound.size - lead_in)
  coded(sound, width).play(edit out)
  out
}

// The plain version walks up the compander's curve, one sample at a time.
fn plain_codes(sound: [i16], tuning: Tuning) -> List<i16> {
  var codes = List<i16>(), decoded = floats(sound[..lead_in])
  for i, sample in sound[lead_in..] {
    guess = (
      F32(tuning.predictor.last) * decoded[i + 1] + F32(tuning.predictor.before_last) * decoded[i]
    ) / 128.0
    difference = F32(sample) - guess
    var steps = 0
    while steps + 1 < 1 << (tuning.width - 1)
        and tuning.compander().expand(F32(steps + 1)) <= difference.abs() {
      steps += 1
    }

    code = if difference < 0.0 { -steps - 1 } else { steps }
    codes.push(i16(code))
    decoded.push(voice.to_sample(guess + tuning.compander().expand(F32(code) + 0.5)))
  }

  codes
}

test "the lanes choose the codes that a plain version does" {
  sound = signals.vowel(each(1, 2, 3), 162)
  fast = coded(sound, each(1..=8))
  expect fast.codes == plain_codes(sound, fast.tuning)
}

test "each bit of width is worth about 6 dB" {
  sound = signals.vowel(each(1, 2, 3), 162)
  width = each(1..=10)
  expect signals.snr(sound[lead_in..], round_trip(sound, width)) > 2.0 + 6.0 * F64(width)
}

test "the widest codes give speech back exactly, and the narrowest give silence" {
  sound = signals.vowel(4, 162)
  expect round_trip(sound, 16) == sound[lead_in..]
  expect round_trip(signals.silence(162), 1) == signals.silence(160)
}

test "full-scale sound doesn't overflow" {
  square = List.filled_by(7682, i => if i / 7 % 2 == 0 { i16(32767) } else { -32768 })
  sound = each(square, signals.noise(1, 7682, 32767), List.filled(7682, i16(-32768)))
  expect signals.snr(sound[lead_in..], round_trip(sound, 12)) > 50.0
}

test "a voice is as good as its ladder said, and its codes fit" (
  rest: List<i16>,
  start: [i16; 2],
  width: Width,
) {
  sound = [start[0], start[1]] + rest
  promised = Ladder(floats(sound)).unexplained_at(width)

  // The ladder adds up its errors in F32.
  expect signals.squared_error(rest, round_trip(sound, width)) <= promised + promised / 10_000
  expect coded(sound, width).codes.all(code => -(1 << width) <= 2 * Int(code) < 1 << width)
}
