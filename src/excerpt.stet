// One frame of one track as the encoder sees it, and the search for the delay and gain at which
// another track explains it best.
import math
import ./echo { Echo, Gain }
import ./ladder
import ./meeting { Energy, FrameSize, TrackIndex }

// How many delays are tried side by side.
const lanes = 64

// With at least twice this many delays to try, as from 32 kHz up, the search starts on a thinned
// signal. That keeps its cost from growing with the square of the sample rate.
const rough_delays = 256

pub type Excerpt {
  // The frame starts at `reach`, after the samples that a copy may look back on.
  samples: [i16],
  pub readonly reach: FrameSize,

  // How many of the frame's samples the track really has. The others are zeros.
  pub readonly size: FrameSize,
  exact: Signal,
  rough: Signal?,
}
  claim ladder.lead_in <= @reach and @exact.reach == @reach

// Samples in the form that the search needs. `energies[i]` is the energy of the first i values, and
// the values end with a row of zeros, so that the last row of delays can overhang.
type Signal { values: List<F32>, energies: List<F64>, reach: Size, size: Size }

// `explained` is how much of the target's energy the copy accounts for.
data Match { delay: Size = 0, gain: F64 = 0.0, explained: F64 = 0.0 }

pub data Fit { echo: Echo, unexplained: Energy }

pub fn Excerpt.new(samples: [i16], reach: FrameSize, size: FrameSize) -> Excerpt {
  require ladder.lead_in <= reach, reach + size <= samples.size
  claim result.size == size and result.reach == reach

  stride = reach / rough_delays
  exact = Signal(to_floats(samples), reach, size)
  rough = if stride >= 2 { exact.thinned(stride) } else { none }
  Excerpt { samples, reach, size, exact, rough }
}

// The frame's samples, after the lead-in that direct coding needs.
pub fn Excerpt.with_lead_in(self) -> [F32] {
  claim result.size == @size + ladder.lead_in

  @exact.values[@reach - ladder.lead_in..@reach + @size]
}

// The energy of what the copy misses, if it's made from the source's original samples. The noise
// that coding adds to those is the source's own unexplained sound, and isn't counted again here.
pub spec fn Excerpt.unexplained_by(self, source: Excerpt, copied: Echo) -> Int {
  opaque
  range_list(0, @size)
    .sum(at => squared_miss(@sample(at), source.sample(at - copied.delay), copied.gain))
}

// `at` counts from the frame's start.
spec fn Excerpt.sample(self, at: Int) -> i16 { @samples.get(@reach + at) else 0 }

spec fn squared_miss(target: i16, source: i16, gain: Gain) -> Int {
  missed = Int(target) - echo.quieter(source, gain)
  missed * missed
}

// Finds the best copy of this frame from the source, which is the track with that index.
pub fn Excerpt.fit(self, source: Excerpt, index: TrackIndex) -> Fit {
  require source.reach == @reach
  claim result.echo.source == index and result.echo.delay < @reach
  claim result.unexplained == @unexplained_by(source, result.echo)

  found = @search(source)
  echo = Echo { source: index, delay: found.delay, gain: to_gain(found.gain) }
  delayed = source.samples[source.reach - echo.delay..][..@size]
  Fit { echo, unexplained: squared_error(@samples[@reach..][..@size], delayed, echo.gain) }
}

fn Excerpt.search(self, source: Excerpt) -> Match {
  require source.reach == @reach
  claim result.delay < @reach

  if @rough is some(rough) and source.rough is some(rough_source) {
    stride = @reach / rough_delays
    near = rough.search_all(rough_source).delay * stride
    @exact.search_between(source.exact, max(near - stride, 0), min(near + 2 * stride, @reach))
  } else {
    @exact.search_all(source.exact)
  }
}

// Returns the nearest gain that the format has.
fn to_gain(factor: F64) -> Gain {
  (factor * F64(echo.unit_gain)).round().to_int_clamped(1 - echo.unit_gain, echo.unit_gain - 1)
}

simd fn squared_error(target: [i16], source: [i16], gain: Gain) -> Energy {
  require target.size == source.size, target.size <= meeting.max_frame_size
  claim result == range_list(0, target.size).sum(at => squared_miss(target[at], source[at], gain))

  var total = 0
  for i in 0..target.size {
    missed = Int(target[i]) - echo.quieter(source[i], gain)
    total += missed * missed
  }

  total
}

simd fn to_floats(samples: [i16]) -> List<F32> {
  var values = List<F32>()
  values.reserve(samples.size + lanes)
  for sample in samples { values.push(F32(sample)) }
  values
}

fn Signal.new(take values: List<F32>, reach: Size, size: Size) -> Signal {
  var energies = List.filled(values.size + 1, 0.0), total = 0.0
  for i, value in values {
    total += F64(value) * F64(value)
    energies[i + 1] = total
  }

  values.grow_by(lanes, 0.0)
  Signal { values, energies, reach, size }
}

// Sums each run of `stride` samples, which also weakens the high tones that thinning folds down.
fn Signal.thinned(self, stride: Size) -> Signal {
  // Zeros in front let the rough delays go as far as the longest exact one.
  reach = @reach.ceil_div(stride) + 1
  zeros = reach - @reach / stride
  runs = @values[@reach % stride..@values.size - lanes]
  var sums = List.filled(zeros + runs.size / stride, F32(0))
  for i in 0..sums.size - zeros { sums[zeros + i] = runs[i * stride..][..stride].sum() }
  Signal(sums, reach, @size / stride)
}

fn Signal.delayed(self, delay: Size, size: Size) -> [F32] { @values[@reach - delay..][..size] }

simd fn Signal.search_all(self, source: Signal) -> Match {
  claim result.delay < max(source.reach, 1)

  target = @delayed(0, @size)
  var best = Match {}

  // Going back from the latest start in the source gives a tie to the shortest delay.
  for row in reverse 0..source.reach.ceil_div(lanes) {
    first = 1 + row * lanes
    products = correlate(target, source.values[first..][..target.size + lanes])
    for k in reverse 0..min(lanes, source.reach + 1 - first) {
      best.consider(source, source.reach - first - k, target.size, products[k])
    }
  }

  best
}

simd fn Signal.search_between(self, source: Signal, low: Size, high: Size) -> Match {
  claim result.delay < max(high, 1)

  var best = Match {}
  for delay in low..high {
    best.consider(source, delay, @size, math.dot(@delayed(0, @size), source.delayed(delay, @size)))
  }

  best
}

// Returns the target's dot product with the source at each of its first starts.
inline fn correlate(target: [F32], source: [F32]) -> [F32; lanes] {
  require source.size == target.size + lanes

  var sums = [F32(0); lanes]
  for i, value in target {
    for k in 0..lanes { sums[k] = value.mul_add(source[i + k], sums[k]) }
  }

  sums
}

// Takes this delay if it explains more. `product` is the target's dot product with the source
// there.
inline fn Match.consider(edit self, source: Signal, delay: Size, size: Size, product: F32) {
  start = source.reach - delay
  energy = source.energies[start + size] - source.energies[start]
  shared = F64(product)

  // Most delays lose at any gain, which takes no division to see.
  if shared * shared <= @explained * energy { return }

  gain = (shared / energy).clamp(-1.0, 1.0)
  explained = gain * (2.0 * shared - gain * energy)
  if explained > @explained { self = Match { delay, gain, explained } }
}
