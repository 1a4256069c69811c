// Compresses a meeting, a batch of blocks at a time, so that memory hardly grows with its length.
import parallel
import cursor/low_bits
import ./allocation { LeaderBits, least_leader_width }
import ./batch { Batch, read_batch }
import ./block { Block }
import ./budget { Rate }
import ./chooser { Chooser, LeadRule }
import ./container { Chain, Span, block_frames }
import ./field
import ./frame { Frame, Layout }
import ./leader { Lead }
import ./meeting { Meeting }

// A batch has at least this many blocks, to keep a few cores busy.
const min_batch_blocks = 4

data CodedBlock { span: Span, body: List<u8>, frames: ProofOnly<List<Frame>> }

// `read(from, to)` returns those samples of each track, with zeros for any that are before its
// start or after its end. The file's bytes are passed to `add`. A rate is refused if it can't pay
// for a leader in every frame, with any `leader_bits` that are asked for.
pub fn encode<E>(
  meeting: Meeting,
  rate: Rate,
  leader_bits: LeaderBits?,
  rule: LeadRule,
  read: fn(Int, Int) -> List<List<i16>> fails E,
  add: fn([u8]) fails E,
  batch_samples: Size = 1 << 23,
) {
  proved require if rule.finds_pauses() { meeting.marks_pauses }

  // The blocks cover each of the meeting's frames once, and in order.
  claim before add_block(coded, _, _) { coded.span.is_block(add_block.calls.size, meeting) }
  claim if succeeds { add_block.calls.size == container.block_count(meeting) }

  // All the bytes that are handed over fit the rate.
  claim if succeeds { budget.fits(bytes_handed_over(), meeting, rate) }

  // As the decoder reads them, no leader has fewer bits than were asked for.
  claim before add_block(coded, _, _) {
    have_wide_leaders(block.parse(coded.body, meeting, coded.span).frames, leader_bits)
  }

  frame_bytes = budget.frame_bytes(meeting, rate, least_leader_width(leader_bits))
  frame_size = meeting.frame_size()
  blocks = max(batch_samples / (meeting.tracks.size * block_frames * frame_size), min_batch_blocks)
  var leaders = Chooser(rule, meeting, blocks * block_frames, read), chain = Chain()
  _ = hand_over(chain.wrap_header(meeting), add)
  for batches, span in container.whole(meeting).split(blocks * block_frames) {
    invariant add_block.calls.size == min(batches * blocks, container.block_count(meeting))
    invariant is_on_budget(meeting, frame_bytes)

    batch = read_batch(span, meeting, read)
    leads = leaders.next(batch, meeting)
    coded = parallel.map(span.split(block_frames), part => {
      encode_block(
        batch,
        meeting,
        part,
        leads[part.first - span.first..part.end - span.first],
        leader_bits,
        frame_bytes,
      )
    })

    // Whichever core coded a block, it's in its place and within its share.
    prove every i, block in coded {
      block.span.is_block(batches * blocks + i, meeting)
        and block.body.size <= (block.span.end - block.span.first) * frame_bytes
    }

    for done, block in coded {
      invariant add_block.calls.size == batches * blocks + done
      invariant is_on_budget(meeting, frame_bytes)

      add_block(block, edit chain, add)
    }
  }
}

fn add_block<E>(block: CodedBlock, edit chain: Chain, add: fn([u8]) fails E) {
  _ = hand_over(chain.wrap(block.body), add)
}

// A claim can't see the calls of `add`, so all of them have to be made here, where they're counted.
fn hand_over<E>(bytes: [u8], add: fn([u8]) fails E) -> Size {
  add(bytes)
  bytes.size
}

spec fn bytes_handed_over() -> Int { hand_over.calls.sum(call => call.result else 0) }

spec fn is_on_budget(meeting: Meeting, frame_bytes: Size) -> Bool {
  blocks = add_block.calls.size
  bytes_handed_over()
    <= container.header_bytes(meeting)
      + blocks * container.chunk_overhead
      + container.frames_in(blocks, meeting) * frame_bytes
}

// Bits that a frame can't use go to the next one in its block.
fn encode_block(
  batch: Batch,
  meeting: Meeting,
  span: Span,
  leads: [Lead],
  leader_bits: LeaderBits?,
  frame_bytes: Size,
) -> CodedBlock {
  proved require 8 * frame_bytes >= Layout(meeting)
    .fewest_bits(meeting.tracks.size, meeting.frame_size(), least_leader_width(leader_bits))
  require leads.size == span.end - span.first
  claim result.span == span

  // The decoder reads back the very frames that were made.
  claim block.parse(result.body, meeting, span).frames == result.frames

  claim result.frames.size == leads.size and have_leads(result.frames, leads)
  claim have_wide_leaders(result.frames, leader_bits)

  // A block never takes more than its frames' share.
  claim result.body.size <= (span.end - span.first) * frame_bytes

  layout = Layout(meeting)
  var out = low_bits.Writer(), spare: Size = 0
  spec var frames = List<Frame>()
  for number in span.first..span.end {
    invariant field.written(out) == block.encoding_of(frames)
    invariant out.position() + spare == 8 * (number - span.first) * frame_bytes
    invariant frames.size == number - span.first and every offset, frame in frames {
      frame.layout == layout and frame.has_sizes(meeting.sizes_in(span.first + offset))
    }

    invariant have_leads(frames, leads) and have_wide_leaders(frames, leader_bits)

    lead = leads[number - span.first]
    bits = spare + 8 * frame_bytes
    var allocated =
      allocation.allocate(batch.excerpts(meeting, number), lead.leader, layout, bits, leader_bits)
    if lead.is_pause { allocated.frame.mark_as_pause() }
    allocated.frame.write(edit out)
    spec frames += [allocated.frame]
    spare = allocated.spare
  }

  body = field.finish(out)

  // This is what `block.parse` needs to know of the block that was sent.
  spec sent = Block { span, frames }
  prove sent.is_part_of(meeting) and block.is_body_of(body, sent.frames)
  CodedBlock { span, body, frames: proof_only(frames) }
}

spec fn have_leads(frames: [Frame], leads: [Lead]) -> Bool {
  frames.size <= leads.size and every i, frame in frames {
    frame.leader == leads[i].leader and frame.is_pause == leads[i].is_pause
  }
}

spec fn have_wide_leaders(frames: [Frame], leader_bits: LeaderBits?) -> Bool {
  every frame in frames {
    if leader_bits is some(asked) { frame.has_wide_leader(asked) }
  }
}
