// Codes one frame of a track directly. Each code depends on the rounding of the one before, so one
// coding can't be vectorized, but 16 can run side by side. A first pass tries every width, which
// shows what more bits would buy. A second tries 16 scales at the width that was bought.
import math { dot }
import ./meeting { Energy }
import ./voice { Compander, Predictor, Scale, Tuning, Voice, Weight, Width }

const lanes = voice.max_width

type Row = [F32; lanes]

// The samples that are passed in start with this many from before the frame.
pub const lead_in = 2

// For each width from the narrowest up, a way to code the frame and the sound that it leaves
// unexplained.
pub type Ladder { tunings: List<Tuning>, errors: List<Energy> }
  claim @errors.size == lanes

// Sums of products over a frame, of each sample (x), the last one (a) and the one before that (b).
data Moments { xx: F64, xa: F64, xb: F64, aa: F64, ab: F64, bb: F64 }

pub fn Ladder.new(samples: [F32]) -> Ladder {
  require samples.size >= lead_in

  moments = moments_of(samples)
  tunings = List.filled_by(lanes, lane => estimate_tuning(samples, moments, lane + 1))
  var no_levels = List<Row>()
  errors = try_tunings(samples, tunings, edit no_levels)
  Ladder { tunings, errors }
}

pub fn Ladder.unexplained_at(self, width: Width) -> Energy { @errors[width - 1] }

// Codes the samples that the ladder was made from, at least as well as it said for that width.
pub fn Ladder.code(self, samples: [F32], width: Width) -> Voice {
  require samples.size >= lead_in
  claim result.tuning.width == width and result.codes.size == samples.size - lead_in

  Tuning { scale, predictor, .. } = @tunings[width - 1]
  lowest = (scale - lanes / 2).clamp(0, voice.max_scale + 1 - lanes)
  tunings = List.filled_by(lanes, lane => Tuning { width, scale: lowest + lane, predictor })
  var levels = List.filled(samples.size - lead_in, [F32(0); lanes])
  errors = try_tunings(samples, tunings, edit levels)
  best = errors.find_min_by(error => error) else panic("there are lanes")
  Voice {
    tuning: Tuning { width, scale: lowest + best, predictor },
    before_last: to_i16(samples[0]),
    last: to_i16(samples[1]),
    codes: levels.map(row => to_i16(row[best] - 0.5)),
  }
}

fn to_i16(whole: F32) -> i16 {
  i16(whole.to_int(-32768, 32767) else panic("it has 16 bits"))
}

// Codes the samples in each way, and returns the squared errors. It keeps the levels of as many
// samples as `levels` has room for.
simd fn try_tunings(samples: [F32], tunings: [Tuning], edit levels: [Row]) -> List<Energy> {
  require samples.size >= lead_in, tunings.size == lanes
  claim result.size == lanes

  slope = row_by(k => tunings[k].compander().slope)
  bend = row_by(k => tunings[k].compander().bend)
  top = row_by(k => F32((1 << (tunings[k].width - 1)) - 1))
  last_factor = row_by(k => voice.to_factor(tunings[k].predictor.last))
  before_last_factor = row_by(k => voice.to_factor(tunings[k].predictor.before_last))

  // The compander's inverse is sqrt(offset² + |difference| * stretch) - offset.
  offset = row_by(k => slope[k] / (2.0 * bend[k]))
  stretch = row_by(k => 1.0 / bend[k])

  var before_last = [samples[0]; lanes], last = [samples[1]; lanes], errors = [F32(0); lanes]
  for i, sample in samples[lead_in..] {
    var level = [F32(0); lanes]
    for k in 0..lanes {
      guess = last_factor[k] * last[k] + before_last_factor[k] * before_last[k]
      difference = sample - guess
      steps = ((offset[k] * offset[k] + difference.abs() * stretch[k]).sqrt() - offset[k]).trunc()
      level[k] = ((if steps < top[k] { steps } else { top[k] }) + 0.5).copysign(difference)
      before_last[k] = last[k]
      last[k] =
        voice.to_sample(guess + Compander { slope: slope[k], bend: bend[k] }.expand(level[k]))
      errors[k] += (sample - last[k]) * (sample - last[k])
    }

    if i < levels.size { levels[i] = level }
  }

  errors.map(error => error.to_int(0, 1 << 56) else panic("samples have 16 bits"))
}

inline fn row_by(value_in: fn(Size) -> F32) -> Row {
  var row = [F32(0); lanes]
  for k in 0..lanes { row[k] = value_in(k) }
  row
}

fn estimate_tuning(samples: [F32], moments: Moments, width: Width) -> Tuning {
  // Guesses are made from decoded samples, whose noise is about this share of what's left to code.
  noise_share = 2.0 / F64(1 << (2 * width))
  var predictor = moments.best_predictor(0.0), noise = 0.0
  for _ in 0..2 {
    noise = noise_share * moments.missed_by(predictor, noise)
    predictor = moments.best_predictor(noise)
  }

  // Narrow codes are best spent on typical differences, and wide ones have to reach the largest.
  typical = 2.4 * (moments.missed_by(predictor, noise) / F64(samples.size)).sqrt()
  largest = 1.15 * F64(largest_difference(samples, predictor))
  span = typical + (largest - typical) * min(F64(width - 1) / 4.0, 1.0)
  Tuning { width, scale: scale_near(span), predictor }
}

fn scale_near(span: F64) -> Scale {
  (8.0 * (span + 1.0).log2()).to_int_clamped(0, voice.max_scale)
}

// Every product and sum here is a whole number that an F64 holds exactly.
simd fn moments_of(samples: [F32]) -> Moments {
  require samples.size >= lead_in

  var wide = List.filled(samples.size, 0.0)
  for i, sample in samples { wide[i] = F64(sample) }
  (x, a, b) = (wide[2..], wide[1..wide.size - 1], wide[..wide.size - 2])
  Moments {
    xx: dot(x, x),
    xa: dot(x, a),
    xb: dot(x, b),
    aa: dot(a, a),
    ab: dot(a, b),
    bb: dot(b, b),
  }
}

// Solves for the weights that miss least, if the earlier samples carry this much noise.
fn Moments.best_predictor(self, noise: F64) -> Predictor {
  // A little more keeps the equations solvable for silence, or for a constant.
  floor = noise + 1.0 + @aa * 1e-9
  (aa, bb) = (@aa + floor, @bb + floor)
  before_last = to_weight((@xb * aa - @xa * @ab) / (aa * bb - @ab * @ab))

  // This weight makes up for the other's rounding.
  last = to_weight((@xa - F64(voice.to_factor(before_last)) * @ab) / aa)
  Predictor { last, before_last }
}

// Returns the nearest weight that the format has.
fn to_weight(factor: F64) -> Weight {
  limit = 2 * voice.unit_weight
  (factor * F64(voice.unit_weight)).round().to_int_clamped(-limit, limit - 1)
}

// The energy of the differences from this predictor's guesses.
fn Moments.missed_by(self, predictor: Predictor, noise: F64) -> F64 {
  p = F64(voice.to_factor(predictor.last))
  q = F64(voice.to_factor(predictor.before_last))
  guessed = p * p * (@aa + noise) + 2.0 * p * q * @ab + q * q * (@bb + noise)
  max(@xx - 2.0 * (p * @xa + q * @xb) + guessed, 0.0)
}

simd fn largest_difference(samples: [F32], predictor: Predictor) -> F32 {
  p = voice.to_factor(predictor.last)
  q = voice.to_factor(predictor.before_last)
  var peaks = [F32(0); lanes], at: Size = 0
  while at + lead_in + lanes <= samples.size {
    for k in 0..lanes {
      size = (samples[at + k + 2] - p * samples[at + k + 1] - q * samples[at + k]).abs()
      peaks[k] = if size > peaks[k] { size } else { peaks[k] }
    }

    at += lanes
  }

  var largest = F32(0)
  for peak in peaks { largest = max(largest, peak) }
  for i in at + lead_in..samples.size {
    largest = max(largest, (samples[i] - p * samples[i - 1] - q * samples[i - 2]).abs())
  }

  largest
}
