// A run of frames that's coded by itself, and its bytes: the frames' bits, padded to a whole byte.
import ./container { BadFile, Span }
import ./field { bits_of }
import ./frame { Frame, Layout }
import ./meeting { Meeting }

pub data Block { span: Span, frames: List<Frame> }

// It has a frame for each number in its span, with the samples that the tracks have there.
pub spec fn Block.is_part_of(self, meeting: Meeting) -> Bool {
  @frames.size == @span.end - @span.first and every offset, frame in @frames {
    frame.layout == Layout(meeting) and frame.has_sizes(meeting.sizes_in(@span.first + offset))
  }
}

pub spec fn encoding_of(frames: [Frame]) -> [Int] { frames.flat_map(frame => frame.encoding()) }

pub spec fn is_body_of(body: [u8], frames: [Frame]) -> Bool {
  encoding_of(frames).is_prefix_of(bits_of(body)) and 8 * body.size < encoding_of(frames).size + 8
}

pub fn parse(body: [u8], meeting: Meeting, span: Span) -> Block {
  claim never panics
  claim if succeeds { result.span == span and result.is_part_of(meeting) }

  // Any block that was written reads back the same.
  claim every sent: Block {
    if sent.span == span and sent.is_part_of(meeting) and is_body_of(body, sent.frames) {
      succeeds and result == sent
    }
  }

  layout = Layout(meeting)
  var bits = field.reader(body), frames = List<Frame>()
  for number in span.first..span.end {
    invariant frames.size == number - span.first
    invariant every sent: Block {
      if sent.span == span and sent.is_part_of(meeting) and is_body_of(body, sent.frames) {
        frames == sent.frames[..frames.size]
          and bits_of(body) == encoding_of(sent.frames[..frames.size]) + field.unread(bits)
      }
    }

    frames.push(frame.read(edit bits, layout, meeting.sizes_in(number)))
  }

  if bits.remaining() >= 8 { fail BadFile.bad_block }
  Block { span, frames }
}
