// How long each seat spoke, and in how many turns, as CSV. It only sees the timeline's rows.
import ./meeting { Meeting }
import ./timeline { Milliseconds, Row, seat_cells, seconds }

// A shorter row is neither a turn nor the end of someone else's.
const min_turn_row = 300

// A seat that's heard again after this long has begun another turn.
const turn_gap = 3000

data Totals { seats: List<Milliseconds>, pauses: Milliseconds }

pub fn csv(rows: [Row], meeting: Meeting) -> Text {
  totals = totals_of(rows, meeting.tracks.size)
  spoken = totals.seats.sum()
  turns = turns_in(rows)
  var text = "track,name,seconds,percent,turns,longest\n"
  for track, total in totals.seats {
    lengths = turns.filter(turn => turn.seat == track).map(turn => turn.length())
    text.add("{seat_cells(track, meeting)},{seconds(total)},{percent(total, spoken)},")
    text.add("{lengths.size},{seconds(lengths.max() else 0)}\n")
  }

  text + "{seat_cells(none, meeting)},{seconds(totals.pauses)},,,\n"
}

fn totals_of(rows: [Row], tracks: Size) -> Totals {
  claim result.seats.size == tracks and every track, total in result.seats {
    total == rows.sum(row => if row.seat == track { row.length() } else { 0 })
  }

  // No time is lost or counted twice, so the pauses have the rest.
  claim result.seats.sum() + result.pauses == rows.sum(row => row.length())

  var totals = Totals { seats: List.filled(tracks, 0), pauses: 0 }
  for row in rows {
    if row.seat is some(track) {
      totals.seats[track] += row.length()
    } else {
      totals.pauses += row.length()
    }
  }

  totals
}

// To the nearest whole number, with halves going up.
fn percent(part: Milliseconds, whole: Milliseconds) -> Size {
  if whole == 0 { 0 } else { (200 * part + whole) / (2 * whole) }
}

fn turns_in(rows: [Row]) -> List<Row> {
  var turns = List<Row>()
  for row in rows {
    if row.seat is none or row.length() < min_turn_row { continue }
    if edit turns.last() is some(turn)
        and turn.seat == row.seat
        and row.start - turn.end < turn_gap {
      turn.end = row.end
    } else {
      turns.push(row)
    }
  }

  turns
}
