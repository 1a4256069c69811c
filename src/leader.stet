// Follows whoever is speaking. The loudest microphone leads, but one that's only a little louder
// has to stay so for a while first. Otherwise the noise in every pause would pass the lead around.
import ./meeting { Energy }

// A microphone with more than this many times the leader's energy takes over at once.
const clear_lead = 3

// Any other takes over when it has been the loudest for this many frames in a row.
const patience = 5

// What tracks compete by: their energy, or with `--speech` their level times their trim's factor.
pub type Score = i128

type Streak = Int where 0 <= it < patience

// A frame's leader, which is a byte so that a long meeting's leads are small.
pub data Lead { leader: u8, is_pause: Bool = false }

pub type Follower { pub readonly leader: Size? = none, challenger: Size = 0, streak: Streak = 0 }

pub fn Follower.new() -> Follower { Follower {} }

// Takes each track's energy in the next frame, and returns that frame's leader.
pub fn Follower.next(edit self, energies: [Energy]) -> Size {
  require energies.size > 0
  claim result < energies.size

  // The lead never stays with a microphone while another is much louder.
  claim every energy in energies { energy <= 3 * energies[result] }

  loudest = energies.find_max_by(energy => energy) else panic("there is a track")
  @challenge(loudest, energies.map(energy => i128(energy)))
}

// Returns the leader of a frame in which only this track may take over.
pub fn Follower.challenge(edit self, challenger: Size, scores: [Score]) -> Size {
  leader = @leader else challenger
  streak = if challenger == @challenger { @streak + 1 } else { 1 }
  if scores[challenger] <= scores[leader] {
    self = Follower { leader }
    return leader
  }

  if scores[challenger] > clear_lead * scores[leader] or streak == patience {
    self = Follower { leader: challenger }
    return challenger
  }

  self = Follower { leader, challenger, streak }
  leader
}

// Notes a frame that has no challenger.
pub fn Follower.end_streak(edit self) { @streak = 0 }
