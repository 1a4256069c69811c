import random
import ./helpers/meetings { meeting_of }
import ./helpers/signals
import ./meeting { SampleRate }

// Fits the frame that follows the first `reach` samples.
fn fit_of(target: [i16], source: [i16], reach: FrameSize) -> Fit {
  size = target.size - reach
  Excerpt(target, reach, size).fit(Excerpt(source, reach, size), 0)
}

fn error_of(copied: Echo, target: [i16], source: [i16], reach: Size) -> Int {
  var out = signals.silence(target.size - reach)
  copied.play(source, reach, edit out)
  signals.squared_error(target[reach..], out)
}

test "it finds every delay that's in reach" {
  source = signals.vowel(1, 128 + 160)
  for delay in 0..128 {
    found = fit_of(signals.heard(source, delay, 0.25), source, 128)
    expect found.echo == Echo { source: 0, delay, gain: 64 }
    expect found.unexplained <= 160
  }
}

test "it finds the exact delay at 32, 44.1, 48 and 96 kHz, where it starts roughly" {
  (reach, size) = each((512, 640), (705, 882), (768, 960), (1536, 1920))
  source = each(signals.vowel(2, reach + size), signals.noise(2, reach + size, 9000))
  for delay in [0, 1, 2, 3, 100, 101, reach - 2, reach - 1] {
    found = fit_of(signals.heard(source, delay, -0.5), source, reach)
    expect found.echo == Echo { source: 0, delay, gain: -128 }
  }
}

test "at 48 kHz, it finds the delay of a sound near 3 kHz" {
  source = signals.ringing(1, 768 + 960, 3.0 / 48.0, 0.97)
  expect fit_of(signals.heard(source, 121, 0.5), source, 768).echo
    == Echo { source: 0, delay: 121, gain: 128 }
}

test "it finds the delay of a click, whichever sample that falls on" {
  var source = signals.silence(768 + 960)
  source[768 + each(0..3)] = 9000
  delay = each(120..123)
  expect fit_of(signals.heard(source, delay, 0.5), source, 768).echo
    == Echo { source: 0, delay, gain: 128 }
}

// The plain version returns the best gain at one delay, and the error that it leaves.
fn plain_fit(target: [i16], delayed: [i16]) -> (F64, F64) {
  shared = List.filled_by(target.size, i => Int(target[i]) * delayed[i]).sum()
  gain = if shared == 0 {
    0.0
  } else {
    (F64(shared) / F64(signals.energy(delayed))).clamp(-1.0, 1.0)
  }

  (gain, List.filled_by(target.size, i => (F64(target[i]) - gain * F64(delayed[i])).powi(2)).sum())
}

test "with a second speaker, it finds what a plain search does" {
  source = signals.vowel(3, 70 + 40)
  target = signals.mixed(signals.heard(source, 66, 0.4), signals.vowel(each(4, 5, 6), 110, 3000.0))
  fits = List.filled_by(70, delay => plain_fit(target[70..], source[70 - delay..][..40]))
  found = fit_of(target, source, 70)
  expect found.echo.delay == fits.find_min_by(((_, error)) => error)
  expect F64(found.echo.gain) == (256.0 * fits[found.echo.delay].0).round()
  expect found.unexplained == error_of(found.echo, target, source, 70)
}

test "at any sample rate and pitch, the delay that's found is as good as the true one" (
  seed: u64,
  any_rate: SampleRate,
) {
  sample_rate = each(32_000, 44_100, 48_000, 96_000, any_rate)
  table = meeting_of([1], sample_rate)
  (reach, full) = (table.reach(), table.frame_size())
  var rng = random.new(seed)
  size = each(full, rng.between(1, full), rng.between(1, 20))
  source = signals.ringing(seed, reach + full, 0.5 * rng.float().powi(2), 1.0 - rng.float().powi(3))
  delay = rng.below(reach)
  target = signals.heard(source[..reach + size], delay, 1.8 * rng.float() - 0.9)
  padded = target + signals.silence(full - size)
  found = Excerpt(padded, reach, size).fit(Excerpt(source, reach, full), 0).echo.delay

  // The search can't tell delays apart by less than the rounding of the samples, or of its sums.
  errors = [found, delay].map(at => plain_fit(target[reach..], source[reach - at..][..size]).1)
  expect errors[0] <= errors[1] + F64(size) + 1e-4 * F64(signals.energy(target[reach..]))
}

test "silence explains nothing, and a copy is never turned up" {
  sound = signals.vowel(7, 100)
  expect fit_of(sound, signals.silence(100), 20)
    == Fit { echo: Echo { source: 0, delay: 0, gain: 0 }, unexplained: signals.energy(sound[20..]) }
  expect fit_of(signals.silence(100), sound, 20).unexplained == 0
  expect fit_of(signals.heard(sound, 5, 3.0), sound, 20).echo.gain == 255
}

test "a track that ends inside the frame is fitted on the samples that it has" {
  source = signals.vowel(8, 128 + 160)
  target = signals.heard(source[..128 + 30], 9, 0.5) + signals.silence(130)
  found = Excerpt(target, 128, 30).fit(Excerpt(source, 128, 160), 3)
  expect found.echo == Echo { source: 3, delay: 9, gain: 128 }
}
