// Reads a .huddle file back, a block at a time, and plays its frames.
import cursor
import ./block { Block }
import ./container { BadFile, Chain, Span, block_count, block_frames }
import ./frame { Frame }
import ./meeting { Length, Meeting }

pub type Decoder {
  pub readonly meeting: Meeting,
  chain: Chain,
  pub readonly blocks_read: Length = 0,
}
  claim @blocks_read <= block_count(@meeting)

// `next(n)` returns the file's next n bytes, or fewer at its end.
pub fn open<E>(next: fn(Size) -> List<u8> fails E) -> Decoder {
  claim if succeeds { result.blocks_read == 0 }

  var chain = Chain()
  meeting = chain.read_header(next)
  Decoder { meeting, chain }
}

// Returns none once the whole file has been read and checked.
pub fn Decoder.next_block<E>(edit self, next: fn(Size) -> List<u8> fails E) -> Block? {
  claim @meeting == old @meeting
  claim if succeeds { is_next(result, old self, self) }

  if @blocks_read == block_count(@meeting) {
    if not next(1).is_empty() { fail BadFile.trailing_bytes }
    return none
  }

  first = @blocks_read * block_frames
  span = Span { first, end: min(first + block_frames, @meeting.frame_count()) }
  @blocks_read += 1
  body = @chain.read(next)
  block.parse(body, @meeting, span) catch cursor.Error(_) { fail BadFile.bad_block }
}

// The blocks cover each of the meeting's frames once, and in order.
pub spec fn is_next(found: Block?, before: Decoder, after: Decoder) -> Bool {
  if found is some(block) {
    after.blocks_read == before.blocks_read + 1
      and block.span.is_block(before.blocks_read, before.meeting)
      and block.is_part_of(before.meeting)
  } else {
    before.blocks_read == block_count(before.meeting)
  }
}

// Turns blocks into samples. Each track's tape holds the end of the block before, which a delayed
// copy looks back on, and then the current block.
pub type Player { pub readonly meeting: Meeting, tapes: List<List<i16>> }

pub fn Player.new(meeting: Meeting) -> Player {
  tape = List.filled(meeting.reach() + block_frames * meeting.frame_size(), i16(0))
  Player { meeting, tapes: List.filled(meeting.tracks.size, tape) }
}

// Takes the file's next block, and returns each track's samples in it.
pub fn Player.play(edit self, block: Block) -> List<List<i16>> {
  claim @meeting == old @meeting

  // Each track gets exactly the samples that it has in the block's frames.
  claim result.size == @meeting.tracks.size and every index, track in @meeting.tracks {
    @meeting.samples_before(track, block.span.first) + result[index].size
      == @meeting.samples_before(track, block.span.end)
  }

  reach = @meeting.reach()
  for edit tape in @tapes {
    tape.copy_items(tape.size - reach, 0, reach)
    tape[reach..].fill(0)
  }

  for offset, frame in block.frames {
    start = reach + offset * @meeting.frame_size()
    play_frame(frame, @meeting.sizes_in(block.span.first + offset), start, edit @tapes)
  }

  List.filled_by(@meeting.tracks.size, index => {
    track = @meeting.tracks[index]
    size = @meeting.samples_before(track, block.span.end)
      - @meeting.samples_before(track, block.span.first)
    copy @tapes[index][reach..][..size]
  })
}

// The direct tracks go first, since the copies are made from them.
fn play_frame(frame: Frame, sizes: [meeting.FrameSize], start: Size, edit tapes: [List<i16>]) {
  for track, role in frame.roles {
    if role is :direct(voice) { voice.play(edit tapes[track][start..start + sizes[track]]) }
  }

  for track, role in frame.roles {
    :copied(echo) = role else continue
    tapes.edit_two(echo.source, track, (edit source, edit tape) => {
      echo.play(source, start, edit tape[start..start + sizes[track]])
    })
  }
}
