// Shares one frame's bits among its tracks. At first the leader has two bits for each sample, or
// one if that's all there is, and every other track is a copy of it. Then, a step at a time, the
// track with the most unexplained sound gets the fewest bits that halve it, until none can afford a
// step.
import ./echo { Echo }
import ./excerpt { Excerpt }
import ./frame { Frame, Layout, Role }
import ./ladder { Ladder }
import ./meeting { Energy, FrameSize, TrackIndex }
import ./voice { Width }

// Only a frame's first few direct tracks are tried as sources. That's more people than ever talk at
// once, and trying every pair among hundreds of tracks would be slower than playback.
const max_sources = 8

// How a track will be stored, unless it gets more bits.
type Choice = direct(Width, FrameSize) | copied(Echo)

// What's known of a track. Its ladder is costly, and is only made once the track is first in line.
data Seat { unexplained: Energy, ladder: Ladder? = none }

// A track's next step: it would be coded directly at this width, for `cost` more bits.
data Bid { unexplained: Energy, width: Width, cost: Int }

// `spare` is what's left of the bits, for the next frame.
pub data Allocated { frame: Frame, spare: Size }

pub fn allocate(tracks: [Excerpt], leader: Size, layout: Layout, bits: Size) -> Allocated {
  require leader < tracks.size <= meeting.max_tracks
  require bits >= layout.fewest_bits(tracks.size, tracks[leader].size)
  proved require tracks.size <= 1 << layout.index_bits
  proved require every track in tracks { track.reach == layout.reach }
  claim result.frame.layout == layout
  claim layout.frame_bits(result.frame.roles) + result.spare == bits
  claim result.frame.leader == leader and result.frame.has_sizes(tracks.map(track => track.size))

  has_second_bit =
    bits >= layout.fewest_bits(tracks.size, tracks[leader].size) + tracks[leader].size
  var (choices, seats) = start_with(leader, tracks, has_second_bit)
  var spare: Size = bits - layout.index_bits - choices.sum(choice => choice.bits(layout))
  loop {
    invariant covers(choices, tracks) and is_anchored(leader, choices)
    invariant layout.index_bits + choices.sum(choice => choice.bits(layout)) + spare == bits
    invariant every choice in choices {
      if choice is :copied(copied) { copied.delay < layout.reach }
    }

    bids = List.filled_by(tracks.size, i => seats[i].bid(choices[i], tracks[i].size, layout))
    (winner, bid) = neediest(bids, spare) else break
    ladder = seats[winner].ladder else {
      seats[winner].ladder = Ladder(tracks[winner].with_lead_in())
      continue
    }

    seats[winner].unexplained = ladder.unexplained_at(bid.width)
    before = choices[winner]
    choices[winner] = :direct(bid.width, tracks[winner].size)
    spare -= choices[winner].bits(layout) - before.bits(layout)
    if before is :copied(_) and choices.count(choice => choice is :direct(_, _)) <= max_sources {
      offer_source(winner, tracks, edit choices, edit seats)
    }
  }

  Allocated { frame: Frame(layout, leader, coded(choices, seats, tracks, layout)), spare }
}

spec fn is_anchored(leader: Size, choices: [Choice]) -> Bool {
  leader < choices.size and choices[leader] is :direct(_, _) and every choice in choices {
    if choice is :copied(copied) {
      copied.source < choices.size and choices[copied.source] is :direct(_, _)
    }
  }
}

// There's a choice for each track, and a direct one pays for all of its samples.
spec fn covers(choices: [Choice], tracks: [Excerpt]) -> Bool {
  choices.size == tracks.size and every i, choice in choices {
    if choice is :direct(_, size) { size == tracks[i].size }
  }
}

// Returns the track that gets the next bits, and its bid.
fn neediest(bids: [Bid?], spare: Size) -> (Size, Bid)? {
  // Bits are left over only if no track can use them.
  claim if result is none {
    every other in bids {
      if other is some(bid) { bid.cost > spare }
    }
  }

  // The winner can be paid, and no other track that can be paid has more unexplained sound.
  claim if result is some((track, won)) {
    track < bids.size and bids[track] == won and won.cost <= spare and every other in bids {
      if other is some(bid) and bid.cost <= spare { bid.unexplained <= won.unexplained }
    }
  }

  var best: (Size, Bid)? = none
  for track, offered in bids {
    bid = offered else continue
    if bid.cost > spare { continue }
    if best is some((_, rival)) and rival.unexplained >= bid.unexplained { continue }
    best = (track, bid)
  }

  best
}

fn Choice.bits(self, layout: Layout) -> Size {
  match self {
    :direct(width, size) => frame.voice_bits(width, size)
    :copied(_) => layout.echo_bits()
  }
}

// One bit has only one size of step, so the leader gets a second before any bits count as spare.
fn start_with(
  leader: TrackIndex,
  tracks: [Excerpt],
  has_second_bit: Bool,
) -> (List<Choice>, List<Seat>) {
  require leader < tracks.size
  claim covers(result.0, tracks) and is_anchored(leader, result.0)

  var choices = List<Choice>(), seats = List<Seat>()
  for i, track in tracks {
    invariant choices.size == i and every j, choice in choices {
      match choice {
        :direct(_, size) => size == tracks[j].size
        :copied(copied) => j != leader and copied.source == leader
      }
    }

    if i == leader {
      ladder = Ladder(track.with_lead_in())
      width = if has_second_bit and ladder.unexplained_at(2) < ladder.unexplained_at(1) {
        2
      } else {
        1
      }

      choices.push(:direct(width, track.size))
      seats.push(Seat { unexplained: ladder.unexplained_at(width), ladder })
    } else {
      fit = track.fit(tracks[leader], leader)
      choices.push(:copied(fit.echo))
      seats.push(Seat { unexplained: fit.unexplained })
    }
  }

  (choices, seats)
}

// A track that has no ladder yet bids as little as it possibly could, so it never loses its turn.
fn Seat.bid(self, choice: Choice, size: FrameSize, layout: Layout) -> Bid? {
  if @unexplained == 0 { return none }

  narrowest = if choice is :direct(width, _) { width + 1 } else { 1 }
  for width in narrowest..=voice.max_width {
    if @ladder is some(ladder) and ladder.unexplained_at(width) > @unexplained / 2 { continue }
    cost = frame.voice_bits(width, size) - choice.bits(layout)
    return Bid { unexplained: @unexplained, width, cost }
  }

  none
}

// Moves each copy over to this source, if that explains it better than the one that it has.
fn offer_source(source: TrackIndex, tracks: [Excerpt], edit choices: [Choice], edit seats: [Seat]) {
  claim every i, choice in choices { is_same_or_moved((old choices)[i], choice, source) }
  claim every layout: Layout {
    choices.sum(choice => choice.bits(layout)) == (old choices).sum(choice => choice.bits(layout))
  }

  for i, track in tracks {
    if choices[i] is :direct(_, _) { continue }
    fit = track.fit(tracks[source], source)
    if fit.unexplained < seats[i].unexplained {
      choices[i] = :copied(fit.echo)
      seats[i].unexplained = fit.unexplained
    }
  }
}

spec fn is_same_or_moved(before: Choice, after: Choice, source: TrackIndex) -> Bool {
  after == before or (before is :copied(_) and after is :copied(copied) and copied.source == source)
}

fn coded(choices: [Choice], seats: [Seat], tracks: [Excerpt], layout: Layout) -> List<Role> {
  proved require covers(choices, tracks)
  claim result.sum(role => layout.role_bits(role)) == choices.sum(choice => choice.bits(layout))
  claim result.size == choices.size and every i, role in result {
    match role {
      :direct(direct) => choices[i] == :direct(direct.tuning.width, direct.codes.size)
      :copied(copied) => choices[i] == :copied(copied)
    }
  }

  var roles = List<Role>()
  for i, choice in choices {
    match choice {
      :direct(width, _) => {
        ladder = seats[i].ladder else panic("a track has a ladder before it gets bits")
        roles.push(:direct(ladder.code(tracks[i].with_lead_in(), width)))
      }
      :copied(copied) => roles.push(:copied(copied))
    }
  }

  roles
}
