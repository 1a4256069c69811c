// What is measured of one track in one frame, to choose the leader.
import ./meeting { Energy, SampleRate }

// `treble` is the energy that's left without the lowest pitches. A frame holds only about one swing
// of a rumble, so even a steady one's energy varies as much as a voice's, but its treble doesn't.
pub data Sound { energy: Energy = 0, treble: Energy = 0 }

pub fn Sound.of(samples: [i16], sample_rate: SampleRate) -> Sound {
  Sound { energy: energy_of(samples), treble: treble_of(samples, sample_rate) }
}

// The energy around the average, so that a microphone with a constant offset doesn't seem loud.
pub simd fn energy_of(samples: [i16]) -> Energy {
  require samples.size <= meeting.max_frame_size

  if samples.is_empty() { return 0 }
  var sum = 0, squares = 0
  for sample in samples {
    sum += sample
    squares += i32(sample) * i32(sample)
  }

  squares - sum * sum / samples.size
}

// The energy of each sample around the average of those within a millisecond of it. That takes
// 36 dB from 50 Hz, 12 from 200 Hz and none from 500 Hz. The first and last millisecond only serve
// the averages, so that no sound spills over from a neighbouring frame.
fn treble_of(samples: [i16], sample_rate: SampleRate) -> Energy {
  require samples.size <= meeting.max_frame_size

  side = sample_rate / 1000
  width = 2 * side + 1
  var nearby = samples.first_items(width - 1).sum(sample => Int(sample)), squares = 0
  for i in side..samples.size - side {
    nearby += samples[i + side]
    above_average = width * samples[i] - nearby
    squares += above_average * above_average
    nearby -= samples[i - side]
  }

  squares / (width * width)
}
