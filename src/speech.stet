// Follows whoever is really speaking. Only a live microphone can take the lead, and a long enough
// run of frames in which none is live is a pause.
import ./background { Reading }
import ./container { Span }
import ./leader { Follower, Lead, Score }
import ./meeting { Meeting }
import ./sound { Sound }
import ./trim { Trims }

// A run of quiet frames is a pause if it has this many, or if it begins or ends the meeting.
const min_pause_frames = 25

// Returns every frame's lead. `measure` returns every track's sound in each frame of a span.
pub fn leads<E>(
  meeting: Meeting,
  trims: Trims,
  measure: fn(Span) -> List<List<Sound>> fails E,
) -> List<Lead> {
  var listener = Listener(trims)
  background.each_frame(meeting, measure, readings => listener.hear(readings))
  listener.finish()
}

// The latest `quiet` frames have no lead yet, since they may turn out to be a pause.
type Listener {
  trims: Trims,
  follower: Follower,
  leads: List<Lead> = [],
  quiet: Size = 0,
  heard: ProofOnly<List<List<Reading>>> = proof_only([]),
}
  claim @heard.size == @leads.size + @quiet and follow_speech(@leads, @heard)
  claim every frame in @leads.size..@heard.size { is_quiet(@heard[frame]) }
  claim if @leads.last() is some(last) {
    not last.is_pause and @follower.leader == Int(last.leader)
  }

// Nobody is live in a pause. Where a seat's row begins, which is where its lead differs from the
// frame before, its microphone is live.
spec fn follow_speech(leads: [Lead], heard: [List<Reading>]) -> Bool {
  leads.size <= heard.size and every frame, lead in leads {
    if lead.is_pause {
      is_quiet(heard[frame])
    } else if frame == 0 or leads[frame - 1] != lead {
      is_live(lead.leader, heard[frame])
    }
  }
}

spec fn is_live(track: Int, readings: [Reading]) -> Bool {
  readings.get(track) is some(reading) and reading.sound.treble > 8 * reading.background.treble
}

spec fn is_quiet(readings: [Reading]) -> Bool {
  every track in 0..readings.size { not is_live(track, readings) }
}

fn Listener.new(take trims: Trims) -> Listener { Listener { trims, follower: Follower() } }

fn Listener.hear(edit self, readings: [Reading]) {
  claim @heard == old @heard + [readings]

  @heard = proof_only(@heard + [readings])
  scores = List.filled_by(readings.size, track => @trims.apply(track, readings[track].level()))
  challenger = challenger_among(readings, scores) else {
    @follower.end_streak()
    @quiet += 1
    return
  }

  is_pause = @leads.is_empty() or @quiet >= min_pause_frames
  @leads.grow_by(@quiet, quiet_lead(@leads, is_pause))
  @quiet = 0

  // A new follower has no leader, so the challenger leads at once.
  if is_pause { @follower = Follower() }
  @leads.push(Lead { leader: u8(@follower.challenge(challenger, scores)) })
}

fn Listener.finish(self) -> List<Lead> {
  claim result.size == @heard.size and follow_speech(result, @heard)

  @leads + List.filled(@quiet, quiet_lead(@leads, is_pause: true))
}

// A quiet frame keeps the leader, who is the first track until any is live.
fn quiet_lead(earlier: [Lead], is_pause: Bool) -> Lead {
  Lead { leader: earlier.last()?.leader else 0, is_pause }
}

// The live track with the highest score, and the earlier on a tie.
fn challenger_among(readings: [Reading], scores: [Score]) -> Size? {
  require scores.size == readings.size
  claim (result is none) == is_quiet(readings)
  claim if result is some(found) {
    is_live(found, readings) and every track, score in scores {
      if is_live(track, readings) {
        score < scores[found] or (score == scores[found] and found <= track)
      }
    }
  }

  var best: Size? = none
  for track, reading in readings {
    if not reading.is_live() { continue }
    if best is some(rival) and scores[rival] >= scores[track] { continue }
    best = track
  }

  best
}
