// Who led when, as CSV with a row for each turn.
import ./meeting { Length, Meeting }

pub type Timeline { turns: List<Turn> = [] }

// One track's lead, which lasts from the end of the turn before up to this frame.
data Turn { leader: Size, end: Length }

pub fn Timeline.new() -> Timeline { Timeline {} }

pub fn Timeline.add_frame(edit self, leader: Size) {
  last = @turns.last() else Turn { leader, end: 0 }
  if last.leader == leader { _ = @turns.pop() }
  @turns.push(Turn { leader, end: last.end + 1 })
}

pub fn Timeline.csv(self, meeting: Meeting) -> Text {
  var text = "start,end,track,name\n", start: Length = 0
  for turn in @turns {
    text.add("{seconds_at(start, meeting)},{seconds_at(turn.end, meeting)},")
    text.add("{turn.leader + 1},{meeting.tracks[turn.leader].name}\n")
    start = turn.end
  }

  text
}

// When a frame starts, rounded up to a millisecond. The last frame ends with the longest track.
pub fn seconds_at(frame: Length, meeting: Meeting) -> Text {
  ms = (1000 * min(frame * meeting.frame_size(), meeting.length())).ceil_div(meeting.sample_rate)
  "{ms / 1000}.{(ms % 1000).zero_pad(3)}"
}
