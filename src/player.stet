// Turns blocks into samples. Each track's tape holds the end of the block before, which a delayed
// copy looks back on, and then the current block.
import ./block { Block }
import ./container { block_frames }
import ./echo { quieter }
import ./frame { Frame, Role }
import ./meeting { FrameSize, Length, Meeting }

pub type Player {
  pub readonly meeting: Meeting,
  tapes: List<List<i16>>,
  pub readonly blocks_played: Length = 0,
}
  claim @tapes.size == @meeting.tracks.size

// A track is silent before its start and after its end.
pub spec fn sample_at(track: [i16], at: Int) -> i16 { track.get(at) else 0 }

// Whether the tracks have what the frame says that they do, from sample `start` on.
pub spec fn is_played(frame: Frame, sizes: [FrameSize], start: Int, tracks: [List<i16>]) -> Bool {
  frame.roles.size == sizes.size == tracks.size and every track, role in frame.roles {
    has_role(tracks[track], role, start, start + sizes[track], tracks)
  }
}

spec fn has_role(track: [i16], role: Role, start: Int, end: Int, tracks: [List<i16>]) -> Bool {
  match role {
    :direct(voice) => every at in start..end { sample_at(track, at) == voice.sample(at - start) }
    :copied(echo) => echo.source < tracks.size and every at in start..end {
      sample_at(track, at) == quieter(sample_at(tracks[echo.source], at - echo.delay), echo.gain)
    }
  }
}

pub fn Player.new(meeting: Meeting) -> Player {
  tape = List.filled(meeting.reach() + block_frames * meeting.frame_size(), i16(0))
  Player { meeting, tapes: List.filled(meeting.tracks.size, tape) }
}

// Takes the file's next block, and returns each track's samples in it.
pub fn Player.play(edit self, block: Block) -> List<List<i16>> {
  proved require block.span.is_block(@blocks_played, @meeting) and block.is_part_of(@meeting)
  claim @meeting == old @meeting and @blocks_played == old @blocks_played + 1

  // Each track gets exactly the samples that it has in the block's frames.
  claim result.size == @meeting.tracks.size and every index, track in @meeting.tracks {
    @meeting.samples_before(track, block.span.first) + result[index].size
      == @meeting.samples_before(track, block.span.end)
  }

  reach = @meeting.reach()
  for edit tape in @tapes {
    tape.copy_items(tape.size - reach, 0, reach)
    tape[reach..].fill(0)
  }

  for offset, frame in block.frames {
    start = reach + offset * @meeting.frame_size()
    play_frame(frame, @meeting.sizes_in(block.span.first + offset), start, edit @tapes)
  }

  @blocks_played += 1
  List.filled_by(@meeting.tracks.size, index => {
    track = @meeting.tracks[index]
    size = @meeting.samples_before(track, block.span.end)
      - @meeting.samples_before(track, block.span.first)
    copy @tapes[index][reach..][..size]
  })
}

// The direct tracks go first, since the copies are made from them.
fn play_frame(frame: Frame, sizes: [FrameSize], start: Size, edit tapes: [List<i16>]) {
  proved require frame.roles.size == sizes.size == tapes.size
  claim is_played(frame, sizes, start, tapes)
  claim only_differ_in(sizes, start, old tapes, tapes)

  for track, role in frame.roles {
    invariant only_differ_in(sizes, start, old tapes, tapes)
    invariant every done in 0..track {
      if frame.roles[done] is :direct(_) {
        has_role(tapes[done], frame.roles[done], start, start + sizes[done], tapes)
      }
    }

    if role is :direct(voice) { voice.play(edit tapes[track][start..start + sizes[track]]) }
  }

  for track, role in frame.roles {
    invariant only_differ_in(sizes, start, old tapes, tapes)
    invariant every done, played in frame.roles {
      if done < track or played is :direct(_) {
        has_role(tapes[done], played, start, start + sizes[done], tapes)
      }
    }

    :copied(echo) = role else continue
    tapes.edit_two(echo.source, track, (edit source, edit tape) => {
      echo.play(source, start, edit tape[start..start + sizes[track]])
    })
  }
}

spec fn only_differ_in(
  sizes: [FrameSize],
  start: Int,
  before: [List<i16>],
  after: [List<i16>],
) -> Bool {
  sizes.size == before.size == after.size and every track, tape in after {
    tape.size == before[track].size and every at, sample in tape {
      start <= at < start + sizes[track] or sample == before[track][at]
    }
  }
}
