// One frame of a track that's stored as a delayed, quieter copy of another.
import ./meeting { FrameSize, TrackIndex }

// A gain of this much would stand for 1. A negative one is for a microphone of opposite polarity.
pub const unit_gain = 256

pub type Gain = Int where -unit_gain < it < unit_gain
pub data Echo { source: TrackIndex, delay: FrameSize, gain: Gain }

pub inline fn quieter(sample: i16, gain: Gain) -> i16 {
  // A copy is never louder than its source, so it can't clip.
  claim Int(result).abs() <= Int(sample).abs()
  claim never panics

  // It's the nearest whole number to the sample times the gain.
  claim 2 * (unit_gain * Int(result) - sample * gain).abs() <= unit_gain

  i16((i32(sample) * i32(gain) + unit_gain / 2) >> 8)
}

// If a source's sample is decoded wrongly, its copy is off by the gain's share of that and less
// than one more, and never by more than the source is.
pub proof fn errors_shrink(original: i16, decoded: i16, gain: Gain) {
  spec in_source = (Int(decoded) - original).abs()
  spec in_copy = (Int(quieter(decoded, gain)) - quieter(original, gain)).abs()
  claim unit_gain * (in_copy - 1) < gain.abs() * in_source
  claim in_copy <= in_source
}

// Writes the copy for the frame that begins at `start` in its source's samples.
pub simd fn Echo.play(self, source: [i16], start: Size, edit out: [i16]) {
  require @delay <= start, start + out.size <= source.size
  claim every i, sample in out { sample == quieter(source[start + i - @delay], @gain) }

  delayed = source[start - @delay..][..out.size]
  for i in 0..out.size { out[i] = quieter(delayed[i], @gain) }
}

test quieter {
  1000, 128    => 500
  1001, -64    => -250
  3, 128       => 2
  -32768, -255 => 32640
}
