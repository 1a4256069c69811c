// What a recording consists of, and how its time is cut into frames. All tracks start together, and
// share one sample rate, but each has its own length.

pub const frames_per_second = 50

// Sound travels 5.5 meters in this time, which is the length of a large table.
const reach_ms = 16

// These are the limits of the file format.
pub const min_sample_rate = 1000
pub const max_sample_rate = 384_000
pub const max_tracks = 255
pub const max_frame_size = max_sample_rate / frames_per_second
const max_name_bytes = 100

pub type SampleRate = Int where min_sample_rate <= it <= max_sample_rate
pub type TrackIndex = Int where 0 <= it < max_tracks

// A number of samples or of frames. It's enough for a month at the highest sample rate.
pub type Length = Int where 0 <= it <= 1 << 40

// How many samples a track has in one frame.
pub type FrameSize = Int where 0 <= it <= max_frame_size

// A sum of squared samples over one frame.
pub type Energy = Size

// A name is safe to use in a file's name, in a CSV cell and on a terminal.
pub type Name = Text where it.size <= max_name_bytes and it.chars.all(is_name_char)

pub data Track { name: Name, length: Length }
pub type Tracks = List<Track> where 1 <= it.size <= max_tracks

// If it marks pauses, each frame says whether it's part of one.
pub data Meeting { sample_rate: SampleRate, tracks: Tracks, marks_pauses: Bool = false }

fn is_name_char(c: Char) -> Bool {
  if Int(c) >= 128 { return not c.is_unsafe_to_print() }
  c is 'a'..='z' | 'A'..='Z' | '0'..='9' | '-' | '_' | '.'
}

// Shortens the text to fit a name, and replaces each character that a name can't have with _.
pub fn to_name(text: Str) -> Name {
  var name = ""
  for c in text.first_bytes(max_name_bytes).chars {
    name.push_char(if is_name_char(c) { c } else { '_' })
  }

  name
}

// The number of samples in the longest track.
pub fn Meeting.length(self) -> Length {
  claim every track in @tracks { track.length <= result }
  claim any track in @tracks { track.length == result }

  var longest = @tracks[0].length
  for track in @tracks { longest = max(longest, track.length) }
  longest
}

pub fn Meeting.frame_size(self) -> FrameSize { @sample_rate / frames_per_second }

pub fn Meeting.frame_count(self) -> Length { @length().ceil_div(@frame_size()) }

// How many samples before its frame a copy may look. Every delay is less than this.
pub fn Meeting.reach(self) -> FrameSize { @sample_rate * reach_ms / 1000 }

// How many of a track's samples come before this frame.
pub fn Meeting.samples_before(self, track: Track, frame: Length) -> Length {
  // The frames start with a track's first sample, and go on until its last.
  claim if frame == 0 { result == 0 }
  claim if frame == @frame_count() and @tracks.has(track) { result == track.length }

  min(frame * @frame_size(), track.length)
}

// How many samples each track has in this frame. A track that has ended has none.
pub fn Meeting.sizes_in(self, frame: Length) -> List<FrameSize> {
  claim result.size == @tracks.size

  // No sample falls between two frames, or is in both.
  claim every index, track in @tracks {
    if Length.of(frame + 1) is some(next) {
      @samples_before(track, frame) + result[index] == @samples_before(track, next)
    }
  }

  @tracks.map(track => min(track.length - @samples_before(track, frame), @frame_size()))
}
