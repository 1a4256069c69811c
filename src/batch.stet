// The part of a meeting's samples that the encoder has in memory.
import parallel
import ./container { Span }
import ./excerpt { Excerpt }
import ./meeting { Length, Meeting }

// Each track's samples for a span of frames, after the samples that its first frame can reach.
pub type Batch { pub readonly span: Span, tracks: List<List<i16>> }

// `read` is as for `encoder.encode`.
pub fn read_batch<E>(
  span: Span,
  meeting: Meeting,
  read: fn(Int, Int) -> List<List<i16>> fails E,
) -> Batch {
  size = meeting.frame_size()
  Batch { span, tracks: read(span.first * size - meeting.reach(), span.end * size) }
}

// What `meter` finds for every track in each frame. The zeros after a track's end are left out,
// since the drop to them from an offset would seem loud.
pub fn Batch.measure<T: Plain>(
  self,
  meeting: Meeting,
  meter: pure fn([i16]) -> T,
) -> List<List<T>> {
  parallel.filled_by(@span.end - @span.first, offset => {
    start = meeting.reach() + offset * meeting.frame_size()
    sizes = meeting.sizes_in(@span.first + offset)
    List.filled_by(sizes.size, track => meter(@tracks[track][start..][..sizes[track]]))
  })
}

// What each track has in the frame with this number.
pub fn Batch.excerpts(self, meeting: Meeting, number: Length) -> List<Excerpt> {
  claim result.map(track => track.size) == meeting.sizes_in(number)
  claim every track in result { track.reach == meeting.reach() }

  (reach, size) = (meeting.reach(), meeting.frame_size())
  start = (number - @span.first) * size
  var excerpts = List<Excerpt>()
  for track, heard in meeting.sizes_in(number) {
    excerpts.push(Excerpt(@tracks[track][start..][..reach + size], reach, heard))
  }

  excerpts
}
