// One frame of a track that's stored as a delayed, quieter copy of another.
import ./meeting { FrameSize, TrackIndex }

// A gain of this much would stand for 1. A negative one is for a microphone of opposite polarity.
pub const unit_gain = 256

pub type Gain = Int where -unit_gain < it < unit_gain
pub data Echo { source: TrackIndex, delay: FrameSize, gain: Gain }

pub inline fn quieter(sample: i16, gain: Gain) -> i16 {
  // A copy is never louder than its source, so it can't clip.
  claim Int(result).abs() <= Int(sample).abs()
  claim never panics

  i16((i32(sample) * i32(gain) + unit_gain / 2) >> 8)
}

// Writes the copy for the frame that begins at `start` in its source's samples.
pub simd fn Echo.play(self, source: [i16], start: Size, edit out: [i16]) {
  require @delay <= start, start + out.size <= source.size
  claim every i, sample in out { sample == quieter(source[start + i - @delay], @gain) }

  delayed = source[start - @delay..][..out.size]
  for i in 0..out.size { out[i] = quieter(delayed[i], @gain) }
}

test quieter {
  1000, 128    => 500
  1001, -64    => -250
  3, 128       => 2
  -32768, -255 => 32640
}
