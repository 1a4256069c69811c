// Turns blocks into samples. Each track's tape holds the end of the block before, which a delayed
// copy looks back on, and then the current block.
import ./block { Block }
import ./container { Span, block_frames }
import ./echo { quieter }
import ./frame { Frame, Role }
import ./meeting { FrameSize, Length, Meeting }

pub type Player {
  pub readonly meeting: Meeting,
  tapes: List<List<i16>>,
  pub readonly blocks_played: Length = 0,

  // Each track's samples that `play` has returned so far.
  pub readonly played: ProofOnly<List<List<i16>>>,
}
  claim @tapes.size == @played.size == @meeting.tracks.size
  claim every index, tape in @tapes {
    end = @blocks_played * block_size(@meeting)
    @played[index].size == min(end, @meeting.tracks[index].length)
      and tape.size == tape_size(@meeting)
      and shows(tape, @played[index], end - tape.size)
  }

fn block_size(meeting: Meeting) -> Size { block_frames * meeting.frame_size() }

fn tape_size(meeting: Meeting) -> Size { meeting.reach() + block_size(meeting) }

// A track is silent before its start and after its end.
spec fn sample_at(track: [i16], at: Int) -> i16 { track.get(at) else 0 }

spec fn shows(tape: [i16], track: [i16], origin: Int) -> Bool {
  every at, sample in tape { sample == sample_at(track, origin + at) }
}

// Whether the tracks have what the block's frames say that they do, from sample `start` on.
spec fn is_played(block: Block, meeting: Meeting, start: Int, tracks: [List<i16>]) -> Bool {
  every offset in 0..block.frames.size { has_frame_of(block, offset, meeting, start, tracks) }
}

spec fn has_frame_of(
  block: Block,
  offset: Int,
  meeting: Meeting,
  start: Int,
  tracks: [List<i16>],
) -> Bool {
  number = Length.of(block.span.first + offset) else return false
  frame = block.frames.get(offset) else return false
  has_frame(frame, meeting.sizes_in(number), start + offset * meeting.frame_size(), tracks)
}

spec fn has_frame(frame: Frame, sizes: [FrameSize], start: Int, tracks: [List<i16>]) -> Bool {
  frame.roles.size == sizes.size == tracks.size and every track, role in frame.roles {
    has_role(tracks[track], role, start, start + sizes[track], tracks)
  }
}

spec fn has_role(track: [i16], role: Role, start: Int, end: Int, tracks: [List<i16>]) -> Bool {
  match role {
    :direct(voice) => every at in start..end { sample_at(track, at) == voice.sample(at - start) }
    :copied(echo) => echo.source < tracks.size and every at in start..end {
      sample_at(track, at) == quieter(sample_at(tracks[echo.source], at - echo.delay), echo.gain)
    }
  }
}

pub fn Player.new(meeting: Meeting) -> Player {
  claim result.meeting == meeting and result.blocks_played == 0

  tape = List.filled(tape_size(meeting), i16(0))
  Player {
    meeting,
    tapes: List.filled(meeting.tracks.size, tape),
    played: proof_only(meeting.tracks.map(_ => List<i16>())),
  }
}

// Takes the file's next block, and returns each track's samples in it.
pub fn Player.play(edit self, block: Block) -> List<List<i16>> {
  proved require block.span.is_block(@blocks_played, @meeting) and block.is_part_of(@meeting)
  claim @meeting == old @meeting and @blocks_played == old @blocks_played + 1

  // Each track gets exactly the samples that it has in the block's frames.
  claim result.size == @meeting.tracks.size and every index, track in @meeting.tracks {
    @meeting.samples_before(track, block.span.first) + result[index].size
      == @meeting.samples_before(track, block.span.end)
  }

  claim every index, samples in result { @played[index] == (old @played)[index] + samples }

  // Each frame is at the same place in every track, and a copy's sample is its source's from
  // exactly `delay` before, even if that was in an earlier block.
  claim is_played(block, @meeting, block.span.first * @meeting.frame_size(), @played)

  reach = @meeting.reach()
  sizes = sizes_in(block.span, @meeting)
  spec origin = @blocks_played * block_size(@meeting) - reach
  wind_on(edit @tapes, reach)
  play_frames(block, @meeting, edit @tapes)
  tracks = List.filled_by(sizes.size, index => copy @tapes[index][reach..][..sizes[index]])
  @blocks_played += 1
  @played = proof_only(range_list(0, tracks.size).map(index => @played[index] + tracks[index]))

  // Each tape is now a window on its whole track.
  prove every index, tape in @tapes { shows(tape, @played[index], origin) }
  proof tapes_are_enough(block, @meeting, @tapes, @played, origin)
  tracks
}

// How many samples each track has in these frames.
fn sizes_in(span: Span, meeting: Meeting) -> List<Int> {
  meeting.tracks.map(
    track => meeting.samples_before(track, span.end) - meeting.samples_before(track, span.first)
  )
}

// Moves the end of each tape to its start, and silences the rest.
fn wind_on(edit tapes: [List<i16>], reach: Size) {
  claim every index, tape in tapes {
    tape.size == (old tapes)[index].size and shows(tape, (old tapes)[index], tape.size - reach)
  }

  for edit tape in tapes {
    tape.copy_items(tape.size - reach, 0, reach)
    tape[reach..].fill(0)
  }
}

fn play_frames(block: Block, meeting: Meeting, edit tapes: [List<i16>]) {
  proved require block.is_part_of(meeting) and tapes.size == meeting.tracks.size
  claim only_differ_in(sizes_in(block.span, meeting), meeting.reach(), old tapes, tapes)
  claim is_played(block, meeting, meeting.reach(), tapes)

  for offset, frame in block.frames {
    invariant only_differ_in(sizes_in(block.span, meeting), meeting.reach(), old tapes, tapes)
    invariant every done in 0..offset { has_frame_of(block, done, meeting, meeting.reach(), tapes) }

    start = meeting.reach() + offset * meeting.frame_size()
    play_frame(frame, meeting.sizes_in(block.span.first + offset), start, edit tapes)
  }
}

// The direct tracks go first, since the copies are made from them.
fn play_frame(frame: Frame, sizes: [FrameSize], start: Size, edit tapes: [List<i16>]) {
  proved require frame.roles.size == sizes.size == tapes.size
  claim has_frame(frame, sizes, start, tapes)
  claim only_differ_in(sizes, start, old tapes, tapes)

  for track, role in frame.roles {
    invariant every done in 0..track {
      if frame.roles[done] is :direct(_) {
        has_role(tapes[done], frame.roles[done], start, start + sizes[done], tapes)
      }
    }

    if role is :direct(voice) { voice.play(edit tapes[track][start..start + sizes[track]]) }
  }

  for track, role in frame.roles {
    invariant every done, played in frame.roles {
      if done < track or played is :direct(_) {
        has_role(tapes[done], played, start, start + sizes[done], tapes)
      }
    }

    :copied(echo) = role else continue
    tapes.edit_two(echo.source, track, (edit source, edit tape) => {
      echo.play(source, start, edit tape[start..start + sizes[track]])
    })
  }
}

spec fn only_differ_in(sizes: [Int], start: Int, before: [List<i16>], after: [List<i16>]) -> Bool {
  sizes.size == before.size == after.size and every track, tape in after {
    tape.size == before[track].size and every at, sample in tape {
      start <= at < start + sizes[track] or sample == before[track][at]
    }
  }
}

// No copy looks further back than the tapes go, so what's true of them is true of the whole tracks.
proof fn tapes_are_enough(
  block: Block,
  meeting: Meeting,
  tapes: [List<i16>],
  tracks: [List<i16>],
  origin: Int,
) {
  require block.is_part_of(meeting), block.frames.size <= block_frames, tracks.size == tapes.size
  require is_played(block, meeting, meeting.reach(), tapes)
  require every index, tape in tapes {
    tape.size == tape_size(meeting) and shows(tape, tracks[index], origin)
  }

  claim is_played(block, meeting, origin + meeting.reach(), tracks)

  prove every offset in 0..block.frames.size {
    has_frame_of(block, offset, meeting, origin + meeting.reach(), tracks)
  } by {
    start = meeting.reach() + offset * meeting.frame_size()
    sizes = meeting.sizes_in(block.span.first + offset)
    prove meeting.reach() <= start and start + meeting.frame_size() <= tape_size(meeting)
    prove has_frame(block.frames[offset], sizes, start, tapes)
  }
}
