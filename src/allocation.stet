// Shares one frame's bits among its tracks. At first the leader has the bits for each sample that
// were asked for, or else one or two, and every other track is a copy of it. Then, a step at a
// time, the track with the most unexplained sound gets the fewest bits that halve it, until none
// can afford a step.
part fairness

import ./echo { Echo }
import ./excerpt { Excerpt }
import ./frame { Frame, Layout, Role }
import ./ladder { Ladder }
import ./meeting { Energy, FrameSize, TrackIndex }
import ./voice { Width }

// Only a frame's first few direct tracks are tried as sources. That's more people than ever talk at
// once, and trying every pair among hundreds of tracks would be slower than playback.
const max_sources = 8

// The bits a sample that `--leader-bits` asks for.
pub type LeaderBits = Int where 2 <= it <= voice.max_width

// How a track will be stored, unless it gets more bits.
type Choice = direct(Width, FrameSize) | copied(Echo)

// What's known of a track. Its ladder is costly, and is only made once the track is first in line.
data Seat { unexplained: Energy, ladder: Ladder? = none }

// A track's next step: it would be coded directly at this width, for `cost` more bits.
data Bid { unexplained: Energy, width: Width, cost: Int }

// `spare` is what's left of the bits, for the next frame. `history` has the choices at the start
// and after each step.
pub data Allocated { frame: Frame, spare: Size, history: ProofOnly<List<List<Choice>>> }

// The width that a frame's bits have to cover for its leader.
pub fn least_leader_width(leader_bits: LeaderBits?) -> Width { leader_bits else 1 }

// The leader gets any `leader_bits` that are asked for, even if fewer would do as well.
pub fn allocate(
  tracks: [Excerpt],
  leader: Size,
  layout: Layout,
  bits: Size,
  leader_bits: LeaderBits?,
) -> Allocated {
  require leader < tracks.size <= meeting.max_tracks
  proved require if tracks.get(leader) is some(leading) {
    bits >= layout.fewest_bits(tracks.size, leading.size, least_leader_width(leader_bits))
  }

  proved require tracks.size <= 1 << layout.index_bits
  proved require every track in tracks { track.reach == layout.reach }
  claim result.frame.layout == layout and not result.frame.is_pause
  claim layout.frame_bits(result.frame.roles) + result.spare == bits
  claim result.frame.leader == leader and result.frame.has_sizes(tracks.map(track => track.size))
  claim if leader_bits is some(asked) { result.frame.has_wide_leader(asked) }

  // The frame is reached by fair steps alone, and bits are left over only if no track can use them.
  claim result.history.first() is some(first) and is_start(first, leader, leader_bits)
  claim is_fair(result.history, tracks, layout, bits)
  claim result.history.last() is some(last) and last == choices_in(result.frame.roles)
  claim is_finished(choices_in(result.frame.roles), tracks, layout, result.spare)

  has_second_bit = bits >= layout.fewest_bits(tracks.size, tracks[leader].size, 2)
  var (choices, seats) = start_with(leader, leader_bits, tracks, has_second_bit)
  var spare: Size = bits - layout.head_bits() - choices.sum(choice => choice.bits(layout))
  spec var history = [choices][..]
  loop {
    // The seats' figures stay true, so the best bid is a fair step.
    invariant are_up_to_date(seats, choices, tracks) and is_fair(history, tracks, layout, bits)
    invariant history.size > 0
      and is_start(history[0], leader, leader_bits)
      and history[history.size - 1] == choices
    invariant choices[leader] is :direct(width, _) and width >= least_leader_width(leader_bits)
    invariant bits_of(choices, layout) + spare == bits

    (winner, bid) = next_in_line(choices, seats, tracks, layout, spare) else break
    if seats[winner].ladder is none {
      seats[winner].ladder = ladder_of(winner, tracks)
      continue
    }

    widen(winner, bid.width, tracks, edit choices, edit seats)
    spec history += [choices]
    spare -= bid.cost
  }

  Allocated {
    frame: Frame(layout, leader, coded(choices, seats, tracks, layout)),
    spare,
    history: proof_only(history),
  }
}

// Returns the track that gets the next bits, and its bid, which is only a guess until it has a
// ladder.
fn next_in_line(
  choices: [Choice],
  seats: [Seat],
  tracks: [Excerpt],
  layout: Layout,
  spare: Size,
) -> (Size, Bid)? {
  proved require are_up_to_date(seats, choices, tracks)
  claim if result is none { is_finished(choices, tracks, layout, spare) }
  claim if result is some((winner, bid)) {
    winner < tracks.size
      and is_first_in_line(winner, choices, tracks, layout, spare)
      and bid.cost
        == frame.voice_bits(bid.width, tracks[winner].size) - choices[winner].bits(layout)
      and bid.cost <= spare
      and (seats[winner].ladder is none
        or is_next_width(bid.width, winner, choices[winner], tracks))
  }

  neediest(List.filled_by(tracks.size, i => seats[i].bid(i, choices[i], tracks, layout)), spare)
}

// Codes the winner directly at this width. If it was a copy, the other copies may move over to it.
fn widen(
  winner: TrackIndex,
  width: Width,
  tracks: [Excerpt],
  edit choices: [Choice],
  edit seats: [Seat],
) {
  proved require are_up_to_date(seats, choices, tracks)
  proved require winner < tracks.size and is_next_width(width, winner, choices[winner], tracks)
  claim are_up_to_date(seats, choices, tracks) and is_step_for(winner, old choices, choices, tracks)
  claim every layout: Layout {
    bits_of(choices, layout) - bits_of(old choices, layout)
      == frame.voice_bits(width, tracks[winner].size) - (old choices)[winner].bits(layout)
  }

  ladder = seats[winner].ladder else panic("a track has a ladder before it gets bits")
  was_copied = choices[winner] is :copied(_)
  seats[winner].unexplained = ladder.unexplained_at(width)
  choices[winner] = :direct(width, tracks[winner].size)
  if was_copied and choices.count(choice => choice is :direct(_, _)) <= max_sources {
    offer_source(winner, tracks, edit choices, edit seats)
  }
}

fn ladder_of(track: Size, tracks: [Excerpt]) -> Ladder {
  claim is_ladder_of(result, track, tracks)

  Ladder(tracks[track].with_lead_in())
}

// Returns the track with the winning bid, and that bid.
fn neediest(bids: [Bid?], spare: Size) -> (Size, Bid)? {
  // Bits are left over only if no track can use them.
  claim if result is none {
    every other in bids {
      if other is some(bid) { bid.cost > spare }
    }
  }

  // The winner can be paid, and no other track that can be paid has more unexplained sound. A tie
  // goes to the earlier track.
  claim if result is some((track, won)) {
    track < bids.size and bids[track] == won and won.cost <= spare and every i, other in bids {
      if other is some(bid) and bid.cost <= spare {
        bid.unexplained < won.unexplained or (bid.unexplained == won.unexplained and track <= i)
      }
    }
  }

  var best: (Size, Bid)? = none
  for track, offered in bids {
    bid = offered else continue
    if bid.cost > spare { continue }
    if best is some((_, rival)) and rival.unexplained >= bid.unexplained { continue }
    best = (track, bid)
  }

  best
}

fn Choice.width(self) -> Size {
  if self is :direct(width, _) { width } else { 0 }
}

fn Choice.bits(self, layout: Layout) -> Size {
  match self {
    :direct(width, size) => frame.voice_bits(width, size)
    :copied(_) => layout.echo_bits()
  }
}

fn start_with(
  leader: TrackIndex,
  leader_bits: LeaderBits?,
  tracks: [Excerpt],
  has_second_bit: Bool,
) -> (List<Choice>, List<Seat>) {
  require leader < tracks.size
  claim are_up_to_date(result.1, result.0, tracks) and is_start(result.0, leader, leader_bits)

  var choices = List<Choice>(), seats = List<Seat>()
  for i, track in tracks {
    invariant choices.size == seats.size == i and is_start(choices, leader, leader_bits)
    invariant every j, seat in seats { seat.is_up_to_date(j, choices[j], tracks) }

    if i == leader {
      ladder = ladder_of(i, tracks)
      width = leader_bits else unasked_width(ladder, has_second_bit)
      choices.push(:direct(width, track.size))
      seats.push(Seat { unexplained: ladder.unexplained_at(width), ladder })
    } else {
      fit = track.fit(tracks[leader], leader)
      choices.push(:copied(fit.echo))
      seats.push(Seat { unexplained: fit.unexplained })
    }
  }

  (choices, seats)
}

// The leader's first width if none was asked for. One bit has only one size of step, so it gets a
// second before any bits count as spare.
fn unasked_width(ladder: Ladder, has_second_bit: Bool) -> Width {
  if has_second_bit and ladder.unexplained_at(2) < ladder.unexplained_at(1) { 2 } else { 1 }
}

// A track that has no ladder yet bids as little as it possibly could, so it never loses its turn.
fn Seat.bid(self, track: Size, choice: Choice, tracks: [Excerpt], layout: Layout) -> Bid? {
  proved require @is_up_to_date(track, choice, tracks)
  claim every width in 1..=voice.max_width {
    if halves(width, track, choice, tracks) { result is some(bid) and bid.width <= width }
  }

  claim if result is some(bid) {
    bid.unexplained == @unexplained
      and bid.cost == frame.voice_bits(bid.width, tracks[track].size) - choice.bits(layout)
      and (@ladder is none or halves(bid.width, track, choice, tracks))
  }

  if @unexplained == 0 { return none }

  for width in choice.width() + 1..=voice.max_width {
    if @ladder is some(ladder) and ladder.unexplained_at(width) > @unexplained / 2 { continue }
    cost = frame.voice_bits(width, tracks[track].size) - choice.bits(layout)
    return Bid { unexplained: @unexplained, width, cost }
  }

  none
}

// Moves each copy over to this source, if that explains it better than the one that it has.
fn offer_source(source: TrackIndex, tracks: [Excerpt], edit choices: [Choice], edit seats: [Seat]) {
  proved require are_up_to_date(seats, choices, tracks)
    and choices.get(source) is some(:direct(_, _))
  claim are_up_to_date(seats, choices, tracks)
  claim every i, choice in choices { is_same_or_closer(i, (old choices)[i], choice, tracks) }
  claim every layout: Layout { bits_of(choices, layout) == bits_of(old choices, layout) }

  for i, track in tracks {
    if choices[i] is :direct(_, _) { continue }
    fit = track.fit(tracks[source], source)
    if fit.unexplained < seats[i].unexplained {
      choices[i] = :copied(fit.echo)
      seats[i].unexplained = fit.unexplained
    }
  }
}

fn coded(choices: [Choice], seats: [Seat], tracks: [Excerpt], layout: Layout) -> List<Role> {
  proved require are_up_to_date(seats, choices, tracks)
  claim result.sum(role => layout.role_bits(role)) == choices.sum(choice => choice.bits(layout))
  claim choices_in(result) == choices

  var roles = List<Role>()
  for i, choice in choices {
    match choice {
      :direct(width, _) => {
        ladder = seats[i].ladder else panic("a track has a ladder before it gets bits")
        roles.push(:direct(ladder.code(tracks[i].with_lead_in(), width)))
      }
      :copied(copied) => roles.push(:copied(copied))
    }
  }

  roles
}

// Each seat has its track's true figures, and the source of every copy is coded directly.
spec fn are_up_to_date(seats: [Seat], choices: [Choice], tracks: [Excerpt]) -> Bool {
  seats.size == choices.size == tracks.size and every i, choice in choices {
    seats[i].is_up_to_date(i, choice, tracks)
      and if choice is :copied(copied) { choices.get(copied.source) is some(:direct(_, _)) }
  }
}

spec fn Seat.is_up_to_date(self, track: Int, choice: Choice, tracks: [Excerpt]) -> Bool {
  0 <= track < tracks.size
    and @unexplained == unexplained(track, choice, tracks)
    and if @ladder is some(ladder) { is_ladder_of(ladder, track, tracks) }
    and match choice {
      :direct(_, size) => size == tracks[track].size
      :copied(copied) => copied.delay < tracks[track].reach
    }
}

spec fn is_ladder_of(ladder: Ladder, track: Int, tracks: [Excerpt]) -> Bool {
  every width in 1..=voice.max_width {
    ladder.unexplained_at(width) == unexplained_at(width, track, tracks)
  }
}
