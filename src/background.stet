// Measures each microphone against its own background, so that neither a fan nor a high gain
// passes for speech.
import ./container { Span }
import ./meeting { Energy, Length, Meeting }
import ./sound { Sound }

// A track has one background for each stretch of this many frames.
const stretch_frames = 500

// One in this many of a stretch's frames comes before its background, from the quietest up.
const quietest_share = 20

// A track is live with more than this many times its background's treble.
const live_ratio = 8

// One track in one frame.
pub data Reading { sound: Sound, background: Sound }

pub fn Reading.is_live(self) -> Bool { @sound.treble > live_ratio * @background.treble }

pub fn Reading.level(self) -> Energy { max(@sound.energy - @background.energy, 0) }

// Passes each frame's readings to `hear`, in order. `measure` returns every track's sound in each
// frame of a span. It's asked for each frame once, and at most two stretches ahead.
pub fn each_frame<E>(
  meeting: Meeting,
  measure: fn(Span) -> List<List<Sound>> fails E,
  hear: fn([Reading]),
) {
  var ahead = List<List<Sound>>(), backgrounds = List.filled(meeting.tracks.size, Sound {})
  for part in container.whole(meeting).split(stretch_frames) {
    end = min(part.first + 2 * stretch_frames, meeting.frame_count())
    ahead.append(measure(Span { first: part.first + ahead.size, end }))
    for index, track in meeting.tracks {
      size = stretch_from(part.first, track.length / meeting.frame_size()) else continue
      backgrounds[index] = background_of(ahead[..size].map(sounds => sounds[index]))
    }

    for sounds in ahead[..part.end - part.first] {
      hear(List.filled_by(sounds.size, i => Reading {
        sound: sounds[i],
        background: backgrounds[i],
      }))
    }

    ahead.remove_range(0, part.end - part.first)
  }
}

// How many of a track's full frames are in its stretch that starts at `first`. It's none if so few
// are left that they belong to the stretch before.
fn stretch_from(first: Length, full_frames: Length) -> Size? {
  left = full_frames - first
  if first > 0 and left < stretch_frames { return none }
  if left < 2 * stretch_frames { left } else { stretch_frames }
}

fn background_of(sounds: [Sound]) -> Sound {
  Sound {
    energy: nearly_lowest(sounds.map(sound => sound.energy)),
    treble: nearly_lowest(sounds.map(sound => sound.treble)),
  }
}

fn nearly_lowest(energies: [Energy]) -> Energy {
  if energies.is_empty() { 0 } else { energies.sorted()[energies.size / quietest_share] }
}
