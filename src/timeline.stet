// Who led when, as a row for each pause and for each run of other frames that have one leader.
import ./meeting { Length, Meeting }

pub type Timeline { runs: List<Run> = [] }

// It lasts from the end of the run before up to this frame. A pause has no seat.
data Run { seat: Size?, end: Length }

pub type Milliseconds = Size

// A run, with its times as they're printed.
pub data Row { seat: Size?, start: Milliseconds, end: Milliseconds } where start <= end

pub fn Row.length(self) -> Milliseconds { @end - @start }

pub fn Timeline.new() -> Timeline { Timeline {} }

pub fn Timeline.add_frame(edit self, seat: Size?) {
  last = @runs.last() else Run { seat, end: 0 }
  if last.seat == seat { _ = @runs.pop() }
  @runs.push(Run { seat, end: last.end + 1 })
}

pub fn Timeline.rows(self, meeting: Meeting) -> List<Row> {
  var rows = List<Row>(), start: Milliseconds = 0
  for run in @runs {
    end = time_at(run.end, meeting)
    rows.push(Row { seat: run.seat, start, end })
    start = end
  }

  rows
}

pub fn Timeline.csv(self, meeting: Meeting) -> Text {
  var text = "start,end,track,name\n"
  for row in @rows(meeting) {
    text.add("{seconds(row.start)},{seconds(row.end)},{seat_cells(row.seat, meeting)}\n")
  }

  text
}

// The cells under `track,name`.
pub fn seat_cells(seat: Size?, meeting: Meeting) -> Text {
  track = seat else return "0,"
  "{track + 1},{meeting.tracks[track].name}"
}

// When a frame starts, rounded up to a millisecond. The last frame ends with the longest track.
pub fn time_at(frame: Length, meeting: Meeting) -> Milliseconds {
  (1000 * min(frame * meeting.frame_size(), meeting.length())).ceil_div(meeting.sample_rate)
}

pub fn seconds(time: Milliseconds) -> Text { "{time / 1000}.{(time % 1000).zero_pad(3)}" }
