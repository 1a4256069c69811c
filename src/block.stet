// A run of frames that's coded by itself, and its bytes: the frames' bits, padded to a whole byte.
import cursor/low_bits
import ./container { BadFile, Span }
import ./field { bits_of }
import ./frame { Frame, Layout }
import ./meeting { Meeting }

pub data Block { span: Span, frames: List<Frame> }

// It has a frame for each number in its span, with the samples that the tracks have there.
pub spec fn Block.is_part_of(self, meeting: Meeting) -> Bool {
  @frames.size == @span.end - @span.first and every offset, frame in @frames {
    frame.layout == Layout(meeting) and frame.has_sizes(meeting.sizes_in(@span.first + offset))
  }
}

// A block that's written reads back the same.
pub proof fn reads_back(block: Block, meeting: Meeting) {
  require block.is_part_of(meeting)
  claim parse(block.to_bytes(), meeting, block.span) == block
}

spec fn encoding_of(frames: [Frame]) -> [Int] { frames.flat_map(frame => frame.encoding()) }

spec fn is_body_of(body: [u8], frames: [Frame]) -> Bool {
  encoding_of(frames).is_prefix_of(bits_of(body)) and 8 * body.size < encoding_of(frames).size + 8
}

pub spec fn bits_in(frames: [Frame]) -> Int {
  frames.sum(frame => frame.layout.frame_bits(frame.roles))
}

pub fn Block.to_bytes(self) -> List<u8> {
  claim is_body_of(result, @frames)
  claim result.size == (bits_in(@frames) + 7) / 8

  var out = low_bits.Writer()
  for done, frame in @frames {
    invariant field.written(out) == encoding_of(@frames[..done])
    invariant out.position() == bits_in(@frames[..done])

    frame.write(edit out)
  }

  field.finish(out)
}

pub fn parse(body: [u8], meeting: Meeting, span: Span) -> Block {
  claim never panics
  claim if succeeds { result.span == span and result.is_part_of(meeting) }
  claim every sent: Block {
    if sent.span == span and sent.is_part_of(meeting) and is_body_of(body, sent.frames) {
      succeeds and result == sent
    }
  }

  layout = Layout(meeting)
  var bits = field.reader(body), frames = List<Frame>()
  for number in span.first..span.end {
    invariant frames.size == number - span.first
    invariant every sent: Block {
      if sent.span == span and sent.is_part_of(meeting) and is_body_of(body, sent.frames) {
        frames == sent.frames[..frames.size]
          and bits_of(body) == encoding_of(sent.frames[..frames.size]) + field.unread(bits)
      }
    }

    frames.push(frame.read(edit bits, layout, meeting.sizes_in(number)))
  }

  if bits.remaining() >= 8 { fail BadFile.bad_block }
  Block { span, frames }
}
