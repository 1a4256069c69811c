// Who led when, as a row for each pause and for each run of other frames that have one leader.
import ./block { Block }
import ./meeting { Length, Meeting }

pub type Timeline {
  runs: List<Run> = [],

  // Each frame's seat so far.
  pub readonly seats: ProofOnly<List<Size?>> = proof_only([]),
}
  claim start_of(@runs.size, @runs) == @seats.size
  claim every i, run in @runs {
    start_of(i, @runs) < run.end <= @seats.size
      and (i == 0 or @runs[i - 1].seat != run.seat)
      and every frame in start_of(i, @runs)..run.end { @seats[frame] == run.seat }
  }

// It lasts from the end of the run before up to this frame. A pause has no seat.
data Run { seat: Size?, end: Length }

spec fn start_of(index: Int, runs: [Run]) -> Int { runs.get(index - 1)?.end else 0 }

pub type Milliseconds = Size

// A run, with its times as they're printed.
pub data Row { seat: Size?, start: Milliseconds, end: Milliseconds } where start <= end

pub fn Row.length(self) -> Milliseconds { @end - @start }

pub fn Timeline.new() -> Timeline {
  claim result.seats.size == 0

  Timeline {}
}

pub fn Timeline.add_block(edit self, block: Block) {
  claim @seats == old @seats + block.frames.map(frame => frame.seat())

  for frame in block.frames { @add_frame(frame.seat()) }
}

fn Timeline.add_frame(edit self, seat: Size?) {
  claim @seats == old @seats + [seat]

  last = @runs.last() else Run { seat, end: 0 }
  if last.seat == seat { _ = @runs.pop() }
  @runs.push(Run { seat, end: last.end + 1 })
  @seats = proof_only(@seats + [seat])
}

pub fn Timeline.rows(self, meeting: Meeting) -> List<Row> {
  proved require @seats.size == meeting.frame_count()

  // The rows take up the meeting's whole length, rounded up to a millisecond.
  claim result.sum(row => row.length()) == (1000 * meeting.length()).ceil_div(meeting.sample_rate)
  claim result.size == @runs.size and every i, row in result {
    row.seat == @runs[i].seat
      and row.start == (result.get(i - 1)?.end else 0)
      and row.end == time_at(@runs[i].end, meeting)
  }

  var rows = List<Row>(), start: Milliseconds = 0
  for run in @runs {
    end = time_at(run.end, meeting)
    rows.push(Row { seat: run.seat, start, end })
    start = end
  }

  rows
}

pub fn Timeline.csv(self, meeting: Meeting) -> Text {
  proved require @seats.size == meeting.frame_count()

  var text = "start,end,track,name\n"
  for row in @rows(meeting) {
    text.add("{seconds(row.start)},{seconds(row.end)},{seat_cells(row.seat, meeting)}\n")
  }

  text
}

// The cells under `track,name`.
pub fn seat_cells(seat: Size?, meeting: Meeting) -> Text {
  track = seat else return "0,"
  "{track + 1},{meeting.tracks[track].name}"
}

// When a frame starts, rounded up to a millisecond. The last frame ends with the longest track.
pub fn time_at(frame: Length, meeting: Meeting) -> Milliseconds {
  (1000 * min(frame * meeting.frame_size(), meeting.length())).ceil_div(meeting.sample_rate)
}

pub fn seconds(time: Milliseconds) -> Text { "{time / 1000}.{(time % 1000).zero_pad(3)}" }
