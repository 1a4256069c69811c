// Reads a .huddle file back, a block at a time.
import cursor
import ./block { Block }
import ./container { BadFile, Chain, Span, block_count, block_frames }
import ./meeting { Length, Meeting }

pub type Decoder {
  pub readonly meeting: Meeting,
  chain: Chain,
  pub readonly blocks_read: Length = 0,
}
  claim @blocks_read <= block_count(@meeting)

// `next(n)` returns the file's next n bytes, or fewer at its end.
pub fn open<E>(next: fn(Size) -> List<u8> fails E) -> Decoder {
  claim if succeeds { result.blocks_read == 0 }

  var chain = Chain()
  meeting = chain.read_header(next)
  Decoder { meeting, chain }
}

// Returns none once the whole file has been read and checked.
pub fn Decoder.next_block<E>(edit self, next: fn(Size) -> List<u8> fails E) -> Block? {
  claim @meeting == old @meeting
  claim if succeeds { is_next(result, old self, self) }

  if @blocks_read == block_count(@meeting) {
    if not next(1).is_empty() { fail BadFile.trailing_bytes }
    return none
  }

  first = @blocks_read * block_frames
  span = Span { first, end: min(first + block_frames, @meeting.frame_count()) }
  @blocks_read += 1
  body = @chain.read(next)
  block.parse(body, @meeting, span) catch cursor.Error(_) { fail BadFile.bad_block }
}

// The blocks cover each of the meeting's frames once, and in order.
pub spec fn is_next(found: Block?, before: Decoder, after: Decoder) -> Bool {
  if found is some(block) {
    after.blocks_read == before.blocks_read + 1
      and block.span.is_block(before.blocks_read, before.meeting)
      and block.is_part_of(before.meeting)
  } else {
    before.blocks_read == block_count(before.meeting)
  }
}
