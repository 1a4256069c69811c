import math { tau }

test energy_of {
  []                 => 0
  [500, 500, 500]    => 0
  [503, 497]         => 18
  [-32768, 32767, 1] => 2147418114
}

// How many decibels a tone's treble is below its energy.
fn loss(hertz: F64, sample_rate: SampleRate) -> F64 {
  tone = List.filled_by(sample_rate / 50, i => {
    height = 30_000.0 * (tau * hertz * F64(i) / F64(sample_rate) + tau / 8.0).sin()
    i16(height.round().to_int() else panic("it's a number"))
  })

  measured = Sound.of(tone, sample_rate)
  10.0 * (F64(measured.energy) / F64(measured.treble)).log10()
}

test "treble leaves out the same pitches at any sample rate" {
  (hertz, decibels) = each((50.0, 36.0), (200.0, 12.0), (500.0, 0.0), (3000.0, 0.0))
  expect (loss(hertz, each(8000, 16_000, 44_100, 384_000)) - decibels).abs() < 1.0
}

test "an offset has no treble, and nor has a frame that's too short for an average" {
  expect Sound.of(List.filled(each(0, 1, 33, 320), i16(-32_768)), 16_000) == Sound {}
  expect Sound.of([9, -9], 1000) == Sound { energy: 162, treble: 0 }
  expect Sound.of([9, -9, 9], 1000) == Sound { energy: 216, treble: 144 }
}

test "the largest frame's treble doesn't overflow at full scale" {
  half_period = each(1, 260, 269, 280)  // The gain is highest near 269.
  square = List.filled_by(7680, i => i16(if i / half_period % 2 == 0 { 32_767 } else { -32_768 }))
  expect treble_of(square, 384_000) > 6000 * 32_767 * 32_767
}
