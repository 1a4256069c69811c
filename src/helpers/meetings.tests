// Builds meetings for the tests.
import ../meeting { Length, Meeting, Name, SampleRate, Track }

// It has a track of each length. Those that aren't given a name are called "seat".
pub fn meeting_of(lengths: [Length], sample_rate: SampleRate, names: [Name] = []) -> Meeting {
  tracks =
    List.filled_by(lengths.size, i => Track { name: names.get(i) else "seat", length: lengths[i] })
  Meeting { sample_rate, tracks }
}

pub fn lengths_of(tracks: [List<i16>]) -> List<Length> { tracks.map(samples => samples.size) }
