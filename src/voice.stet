// One frame of a track that's coded directly, as companded differences, and how it's played back.
//
// Each sample is guessed from the two before it, and a code gives the difference from that guess.
// The arithmetic is in F32, in a fixed order, so that the encoder can run the very same steps in
// vector lanes. Guesses are exact, and every sample is rounded to a whole number.
import ./meeting { max_frame_size }

pub const max_width = 16
pub const max_scale = 127

// A weight of this much stands for 1.
pub const unit_weight = 128

// The finest step, as a share of the average step. The coarsest is then three times as large.
const finest_step = F32(0.5)

// How many bits each code has.
pub type Width = Int where 1 <= it <= max_width

// Picks the largest difference that the codes span, which doubles with every eight.
pub type Scale = Int where 0 <= it <= max_scale

pub type Weight = Int where -2 * unit_weight <= it < 2 * unit_weight
pub type Codes = List<i16> where it.size <= max_frame_size

// The weights that the last two samples have in a guess.
pub data Predictor { last: Weight, before_last: Weight }

pub data Tuning { width: Width, scale: Scale, predictor: Predictor }

// It holds the two samples before its frame, so it doesn't depend on how that frame was coded.
pub data Voice { tuning: Tuning, before_last: i16, last: i16, codes: Codes }
  where every code in codes { fits_width(code, tuning.width) }

pub inline fn fits_width(code: i16, width: Width) -> Bool {
  -(1 << (width - 1)) <= code < 1 << (width - 1)
}

// The curve from codes to differences. A code's level is the code plus a half, so that levels lie
// evenly on both sides of 0, and its difference is level * (slope + bend * |level|).
pub data Compander { slope: F32, bend: F32 }

pub fn span_of(scale: Scale) -> F32 { F32((8 + scale % 8) << (scale / 8)) / 8.0 }

pub fn Tuning.compander(self) -> Compander {
  levels = F32(1 << (@width - 1))
  average_step = span_of(@scale) / levels
  Compander { slope: average_step * finest_step, bend: average_step * (1.0 - finest_step) / levels }
}

pub inline fn Compander.expand(self, level: F32) -> F32 { level * (@slope + @bend * level.abs()) }

pub fn to_factor(weight: Weight) -> F32 { F32(weight) / F32(unit_weight) }

// Rounds to a 16-bit sample. Sound that overshoots full scale is meant to clip.
pub inline fn to_sample(value: F32) -> F32 {
  whole = value.round_half_even()
  capped = if whole < 32767.0 { whole } else { 32767.0 }
  if capped > -32768.0 { capped } else { -32768.0 }
}

// The frame's sample with this index.
pub spec fn Voice.sample(self, index: Int) -> i16 {
  i16(@value(index).to_int_clamped(-32768, 32767))
}

spec fn Voice.value(self, index: Int) -> F32 {
  decreases index + 2

  code = @codes.get(index) else return F32(if index == -1 { @last } else { @before_last })
  guess = to_factor(@tuning.predictor.last) * @value(index - 1)
    + to_factor(@tuning.predictor.before_last) * @value(index - 2)
  to_sample(guess + @tuning.compander().expand(F32(code) + 0.5))
}

pub simd fn Voice.play(self, edit out: [i16]) {
  require out.size == @codes.size
  claim every i, sample in out { sample == @sample(i) }

  compander = @tuning.compander()
  last_factor = to_factor(@tuning.predictor.last)
  before_last_factor = to_factor(@tuning.predictor.before_last)
  var last = F32(@last), before_last = F32(@before_last)
  for i, code in @codes {
    invariant identical(last, @value(i - 1)) and identical(before_last, @value(i - 2))

    guess = last_factor * last + before_last_factor * before_last
    before_last = last
    last = to_sample(guess + compander.expand(F32(code) + 0.5))
    out[i] = i16(last.to_int_clamped(-32768, 32767))
  }
}
