// Follows whoever is speaking. The loudest microphone leads, but one that's only a little louder
// has to stay so for a while first. Otherwise the noise in every pause would pass the lead around.
import ./meeting { Energy }

// A microphone with more than this many times the leader's energy takes over at once.
const clear_lead = 3

// Any other takes over when it has been the loudest for this many frames in a row.
const patience = 5

// An energy, perhaps times a trim's factor.
pub type Level = i128

type Streak = Int where 0 <= it < patience

// A frame's leader, which is a byte so that a long meeting's leads are small.
pub data Lead { leader: u8, is_pause: Bool = false }

pub type Follower { pub readonly leader: Size? = none, challenger: Size = 0, streak: Streak = 0 }

pub fn Follower.new() -> Follower { Follower {} }

// Takes each track's loudness in the next frame, and returns that frame's leader.
pub fn Follower.next(edit self, levels: [Energy]) -> Size {
  require levels.size > 0
  claim result < levels.size

  // The lead never stays with a microphone while another is much louder.
  claim every level in levels { level <= 3 * levels[result] }

  loudest = levels.find_max_by(level => level) else panic("there is a track")
  @challenge(loudest, levels.map(level => i128(level)))
}

// Returns the leader of a frame in which only this track may take over.
pub fn Follower.challenge(edit self, challenger: Size, levels: [Level]) -> Size {
  leader = @leader else challenger
  streak = if challenger == @challenger { @streak + 1 } else { 1 }
  if levels[challenger] <= levels[leader] {
    self = Follower { leader }
    return leader
  }

  if levels[challenger] > clear_lead * levels[leader] or streak == patience {
    self = Follower { leader: challenger }
    return challenger
  }

  self = Follower { leader, challenger, streak }
  leader
}

// Notes a frame that has no challenger.
pub fn Follower.end_streak(edit self) { @streak = 0 }

// The energy around the average, so that a microphone with a constant offset doesn't seem loud.
pub simd fn loudness(samples: [i16]) -> Energy {
  require samples.size <= meeting.max_frame_size

  if samples.is_empty() { return 0 }
  var sum = 0, squares = 0
  for sample in samples {
    sum += sample
    squares += i32(sample) * i32(sample)
  }

  squares - sum * sum / samples.size
}
