// Shows where the bits went, as CSV with a row for each track in each frame.
import ./block { Block }
import ./echo
import ./frame { Role }
import ./meeting { Meeting }
import ./timeline

pub const heading = "start,track,role,bits,source,delay,gain\n"

pub fn rows_of(block: Block, meeting: Meeting) -> Text {
  var rows = ""
  for offset, frame in block.frames {
    start = timeline.seconds(timeline.time_at(block.span.first + offset, meeting))
    for track, role in frame.roles {
      rows.add("{start},{track + 1},{cells_of(role, track == frame.leader)}\n")
    }
  }

  rows
}

fn cells_of(role: Role, is_leader: Bool) -> Text {
  match role {
    :direct(voice) if is_leader => "leader,{voice.tuning.width},,,"
    :direct(voice) => "direct,{voice.tuning.width},,,"
    :copied(copied) => {
      gain = F64(copied.gain) / F64(echo.unit_gain)
      "copy,0,{copied.source + 1},{copied.delay},{gain.to_fixed(3)}"
    }
  }
}
