// Runs the encoder on tracks in memory, for the other tests.
import ./budget { Rate }
import ./encoder
import ./meeting { Meeting, SampleRate, Track }

pub fn meeting_of(tracks: [List<i16>], sample_rate: SampleRate) -> Meeting {
  Meeting {
    sample_rate,
    tracks: tracks.map(samples => Track { name: "seat", length: samples.size }),
  }
}

pub fn lowest_rate(tracks: [List<i16>], sample_rate: SampleRate) -> Rate {
  _ = budget.frame_bytes(meeting_of(tracks, sample_rate), 1) catch :needs_rate(rate) {
    return u32(rate)
  }

  1
}

pub fn encoded(tracks: [List<i16>], sample_rate: SampleRate, rate: Rate) -> List<u8> {
  var file = List<u8>()
  encoder.encode(
    meeting_of(tracks, sample_rate),
    rate,
    (from, to) => tracks.map(
      samples => List.filled_by(to - from, i => samples.get(from + i) else 0)
    ),
    bytes => file.extend(bytes),
  )

  file
}
