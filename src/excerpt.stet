// One frame of one track as the encoder sees it, and the search for the delay and gain at which
// another track explains it best.
import math
import ./echo { Echo, Gain }
import ./ladder
import ./meeting { Energy, FrameSize, TrackIndex }

// How many delays are tried side by side.
const lanes = 64

// With this many delays to try, as from 32 kHz up, they're first tried on just some of the frame's
// samples. That keeps the cost from growing with the square of the sample rate. Skipping delays
// instead would miss the true one, and find one that's a period away.
const many_delays = 512

// About how many samples that leaves.
const thinned_size = 160

// A frame that would be left with fewer samples than this, as its track ends, is tried on them all.
const min_thinned_size = 64

pub type Excerpt {
  // The frame starts at `reach`, after the samples that a copy may look back on.
  samples: [i16],
  pub readonly reach: FrameSize,

  // How many of the frame's samples the track really has. The others are zeros.
  pub readonly size: FrameSize,
  signal: Signal,
}
  claim ladder.lead_in <= @reach and @signal.reach == @reach

// Samples in the form that the search needs. `energies[i]` is the energy of every `stride`th value,
// going back from `i - stride`. The values end with a row of zeros, so that the last row of delays
// can overhang.
type Signal { values: List<F32>, energies: List<F64>, reach: Size, size: Size, stride: Stride }
type Stride = FrameSize where it >= 1

// `explained` is how much of the target's energy the copy accounts for.
data Match { delay: Size = 0, gain: F64 = 0.0, explained: F64 = 0.0 }

pub data Fit { echo: Echo, unexplained: Energy }

pub fn Excerpt.new(samples: [i16], reach: FrameSize, size: FrameSize) -> Excerpt {
  require ladder.lead_in <= reach, reach + size <= samples.size
  claim result.size == size and result.reach == reach

  Excerpt { samples, reach, size, signal: Signal(to_floats(samples), reach, size) }
}

// The frame's samples, after the lead-in that direct coding needs.
pub fn Excerpt.with_lead_in(self) -> [F32] {
  claim result.size == @size + ladder.lead_in

  @signal.values[@reach - ladder.lead_in..@reach + @size]
}

// The energy of what the copy misses, if it's made from the source's original samples. The noise
// that coding adds to those is the source's own unexplained sound, and isn't counted again here.
pub spec fn Excerpt.unexplained_by(self, source: Excerpt, copied: Echo) -> Int {
  opaque
  range_list(0, @size)
    .sum(at => squared_miss(@sample(at), source.sample(at - copied.delay), copied.gain))
}

// `at` counts from the frame's start.
spec fn Excerpt.sample(self, at: Int) -> i16 { @samples.get(@reach + at) else 0 }

spec fn squared_miss(target: i16, source: i16, gain: Gain) -> Int {
  missed = Int(target) - echo.quieter(source, gain)
  missed * missed
}

// Finds the best copy of this frame from the source, which is the track with that index.
pub fn Excerpt.fit(self, source: Excerpt, index: TrackIndex) -> Fit {
  require source.reach == @reach
  claim result.echo.source == index and result.echo.delay < @reach
  claim result.unexplained == @unexplained_by(source, result.echo)

  found = @signal.search(source.signal)
  echo = Echo { source: index, delay: found.delay, gain: to_gain(found.gain) }
  delayed = source.samples[source.reach - echo.delay..][..@size]
  Fit { echo, unexplained: squared_error(@samples[@reach..][..@size], delayed, echo.gain) }
}

// Returns the nearest gain that the format has.
fn to_gain(factor: F64) -> Gain {
  (factor * F64(echo.unit_gain)).round().to_int_clamped(1 - echo.unit_gain, echo.unit_gain - 1)
}

simd fn squared_error(target: [i16], source: [i16], gain: Gain) -> Energy {
  require target.size == source.size, target.size <= meeting.max_frame_size
  claim result == range_list(0, target.size).sum(at => squared_miss(target[at], source[at], gain))

  var total = 0
  for i in 0..target.size {
    missed = Int(target[i]) - echo.quieter(source[i], gain)
    total += missed * missed
  }

  total
}

simd fn to_floats(samples: [i16]) -> List<F32> {
  var values = List<F32>()
  values.reserve(samples.size + lanes)
  for sample in samples { values.push(F32(sample)) }
  values
}

fn Signal.new(take values: List<F32>, reach: FrameSize, size: Size) -> Signal {
  stride = if reach < many_delays { 1 } else { max((values.size - reach) / thinned_size, 1) }
  var energies = List.filled(values.size + stride, 0.0)
  for phase in 0..stride {
    var total = 0.0
    for i in phase..values.size by stride {
      total += F64(values[i]) * F64(values[i])
      energies[i + stride] = total
    }
  }

  values.grow_by(lanes, 0.0)
  Signal { values, energies, reach, size, stride }
}

fn Signal.delayed(self, delay: Size, size: Size) -> [F32] { @values[@reach - delay..][..size] }

// The energy of `count` values that are a stride apart.
inline fn Signal.thinned_energy(self, start: Size, count: Size) -> F64 {
  @energies[start + count * @stride] - @energies[start]
}

// The energy of every `stride`th value of `delayed(delay, size)`, from the one at `phase`.
fn Signal.phase_energy(self, delay: Size, size: Size, phase: Size) -> F64 {
  @thinned_energy(@reach - delay + phase, (size - phase).ceil_div(@stride))
}

fn Signal.search(self, source: Signal) -> Match {
  require source.stride == @stride
  claim result.delay < max(source.reach, 1)

  if @size == 0 { return Match {} }
  if @stride == 1 { return @search_thinned(source, 0) }
  if @size < min_thinned_size * @stride { return @search_between(source, 0, source.reach) }

  // A click or a high tone could fall between the samples of any other phase.
  energies = List.filled_by(@stride, phase => @phase_energy(0, @size, phase))
  loudest = energies.find_max_by(energy => energy) else panic("there is a phase")
  near = @search_thinned(source, loudest).delay
  @search_between(source, max(near - @stride / 2, 0), min(near + @stride / 2 + 1, source.reach))
}

// Tries every delay, on every `stride`th sample from the one at `phase`.
simd fn Signal.search_thinned(self, source: Signal, phase: Size) -> Match {
  claim result.delay < max(source.reach, 1)

  target = @delayed(0, @size)[phase..]
  count = target.size.ceil_div(@stride)
  var best = Match {}

  // Going back from the latest start in the source gives a tie to the shortest delay.
  for row in reverse 0..source.reach.ceil_div(lanes) {
    first = 1 + row * lanes
    products = correlate(target, source.values[first + phase..][..target.size + lanes], @stride)
    for k in reverse 0..min(lanes, source.reach + 1 - first) {
      energy = source.thinned_energy(first + k + phase, count)
      best.consider(source.reach - first - k, products[k], energy)
    }
  }

  best
}

// Tries these delays on all of the samples.
simd fn Signal.search_between(self, source: Signal, low: Size, high: Size) -> Match {
  claim result.delay < max(high, 1)

  var best = Match {}
  for delay in low..high {
    var energy = 0.0
    for phase in 0..min(@stride, @size) { energy += source.phase_energy(delay, @size, phase) }
    best.consider(delay, math.dot(@delayed(0, @size), source.delayed(delay, @size)), energy)
  }

  best
}

// Returns the dot product of the target's every `stride`th value with the source, at each of the
// source's first starts.
inline fn correlate(target: [F32], source: [F32], stride: Stride) -> [F32; lanes] {
  require source.size == target.size + lanes

  var sums = [F32(0); lanes]
  for i in 0..target.size by stride {
    for k in 0..lanes { sums[k] = target[i].mul_add(source[i + k], sums[k]) }
  }

  sums
}

// Takes this delay if it explains more. `product` is the target's dot product with the source
// there, and `energy` is the source's.
inline fn Match.consider(edit self, delay: Size, product: F32, energy: F64) {
  shared = F64(product)

  // Most delays lose at any gain, which takes no division to see.
  if shared * shared <= @explained * energy { return }

  gain = (shared / energy).clamp(-1.0, 1.0)
  explained = gain * (2.0 * shared - gain * energy)
  if explained > @explained { self = Match { delay, gain, explained } }
}
