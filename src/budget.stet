// Turns the chosen rate into bytes for each frame. The rate covers the whole file, so the header
// and the checksums are paid for first, and the frames share the rest evenly.
import ./container
import ./frame { Layout }
import ./meeting { Meeting }
import ./voice { Width }

// In kilobits (1,000 bits) a second, for all the tracks together.
pub type Rate = u32 where it >= 1, "has to be at least 1"

pub type Unaffordable = no_samples | needs_rate(Int)

Unaffordable is Shown {
  fn text(self) -> Text {
    match self {
      :no_samples => "the tracks have no samples"
      :needs_rate(lowest) => "the rate is too low: these tracks need at least {lowest} kbit/s"
    }
  }
}

// Whether a file of this size, played over the length of the meeting, stays within the rate.
pub spec fn fits(bytes: Int, meeting: Meeting, rate: Int) -> Bool {
  8 * bytes * meeting.sample_rate <= 1000 * rate * meeting.length()
}

// Each frame has to pay for at least `leader_width` bits for each of its leader's samples.
pub fn frame_bytes(meeting: Meeting, rate: Rate, leader_width: Width) -> Size {
  // If no frame takes more than this, the file fits the rate. With a byte more for each, it
  // wouldn't.
  claim if succeeds {
    fits(container.overhead(meeting) + meeting.frame_count() * result, meeting, rate)
  }

  claim if succeeds {
    not fits(container.overhead(meeting) + meeting.frame_count() * (result + 1), meeting, rate)
  }

  // A rate is only refused if it can't pay for a leader in every frame, counting the last as full.
  spec fewest =
    Layout(meeting).fewest_bits(meeting.tracks.size, meeting.frame_size(), leader_width).ceil_div(8)
  spec smallest_file = container.overhead(meeting) + meeting.frame_count() * fewest
  claim succeeds == fits(smallest_file, meeting, rate)
  claim if succeeds { result >= fewest }

  length = i128(meeting.length())
  if length == 0 { fail Unaffordable.no_samples }

  frames = i128(meeting.frame_count())
  overhead = i128(container.overhead(meeting))
  allowed = 125 * i128(rate) * length / meeting.sample_rate
  fewest_bits = Layout(meeting).fewest_bits(meeting.tracks.size, meeting.frame_size(), leader_width)
  needed = overhead + frames * fewest_bits.ceil_div(8)
  if allowed < needed {
    fail Unaffordable.needs_rate(Int((needed * meeting.sample_rate - 1) / (125 * length) + 1))
  }

  Int((allowed - overhead) / frames)
}
