// Made-up signals for the tests, and ways to measure them.
import math { tau }
import random

// Like a vowel at 8 kHz: uneven pulses and some breath, through one resonance.
pub fn vowel(seed: u64, size: Size, peak: F64 = 8000.0) -> List<i16> {
  var rng = random.new(seed), last = 0.0, before_last = 0.0, next_pulse = 0
  ring = 1.9 * (tau * (0.04 + 0.05 * rng.float())).cos()
  var wave = List<F64>()
  for i in 0..size {
    var push = 0.15 * rng.normal()
    if i == next_pulse {
      push += 1.0
      next_pulse += rng.between(45, 70)
    }

    (last, before_last) = (push + ring * last - 0.9025 * before_last, last)
    wave.push(last)
  }

  scaled(wave, peak)
}

fn scaled(wave: [F64], peak: F64) -> List<i16> {
  highest = wave.map(value => value.abs()).max() else return []
  wave.map(value => clipped(value * peak / highest))
}

// Noise around one pitch, which is a share of the sample rate. It's a hiss, or a whistle if
// `sharpness` is near 1.
pub fn ringing(seed: u64, size: Size, pitch: F64, sharpness: F64) -> List<i16> {
  ring = 2.0 * sharpness * (tau * pitch).cos()
  var wave = noise(seed, size, 1000).map(sample => F64(sample))
  for _ in 0..2 {
    for i in 2..size {
      wave[i] += ring * wave[i - 1] - sharpness * sharpness * wave[i - 2]
    }
  }

  scaled(wave, 8000.0)
}

// Steady noise that falls away above one pitch, which is a share of the sample rate.
pub fn rumble(seed: u64, size: Size, pitch: F64, peak: F64) -> List<i16> {
  kept = (-tau * pitch).exp()
  var wave = noise(seed, size, 1000).map(sample => F64(sample))
  for _ in 0..2 {
    for i in 1..size { wave[i] += kept * wave[i - 1] }
  }

  scaled(wave, peak)
}

pub fn noise(seed: u64, size: Size, peak: Int) -> List<i16> {
  var rng = random.new(seed), samples = List<i16>()
  for _ in 0..size { samples.push(i16(rng.between(-peak, peak))) }
  samples
}

pub fn silence(size: Size) -> List<i16> { List.filled(size, i16(0)) }

// The sound as another microphone hears it.
pub fn heard(sound: [i16], delay: Size, gain: F64) -> List<i16> {
  List.filled_by(sound.size, i => if i < delay { 0 } else { clipped(gain * F64(sound[i - delay])) })
}

pub fn mixed(a: [i16], b: [i16]) -> List<i16> { List.filled_by(a.size, i => a[i] + b[i]) }

// The samples from `start` on, with zeros for any before the track's start or after its end.
pub fn window(track: [i16], start: Int, size: Size) -> List<i16> {
  List.filled_by(size, i => track.get(start + i) else 0)
}

pub fn energy(sound: [i16]) -> Int { sound.sum(sample => Int(sample) * sample) }

pub fn squared_error(original: [i16], decoded: [i16]) -> Int {
  require original.size == decoded.size

  List.filled_by(original.size, i => (Int(original[i]) - decoded[i]).pow(2)).sum()
}

// The ratio of signal to noise, in decibels.
pub fn snr(original: [i16], decoded: [i16]) -> F64 {
  10.0 * (F64(energy(original)) / F64(squared_error(original, decoded))).log10()
}

fn clipped(value: F64) -> i16 { i16(value.round().to_int_clamped(-32768, 32767)) }

// A frame of this size for each height. Its samples are the offset plus and minus that by turns.
pub fn buzz(heights: [Int], frame_size: Size, offset: Int = 12_352) -> List<i16> {
  heights.flat_map(
    height => List.filled_by(
      frame_size,
      i => i16(offset + if i % 2 == 0 { height } else { -height }),
    )
  )
}
