// The rule for spare bits, in the words that `allocate` claims it in. It works each track's needs
// out from its samples, and knows nothing of seats, bids or which ladders have been made.
part of allocation

// The leader has just the width that was asked for, or else one or two bits. Every other track is a
// copy of it.
spec fn is_start(choices: [Choice], leader: Int, leader_bits: LeaderBits?) -> Bool {
  every i, choice in choices {
    match choice {
      :direct(width, _) => i == leader
        and if leader_bits is some(asked) { width == asked } else { 1 <= width <= 2 }
      :copied(copied) => i != leader and copied.source == leader
    }
  }
}

spec fn is_fair(history: [List<Choice>], tracks: [Excerpt], layout: Layout, bits: Int) -> Bool {
  every step in 1..history.size {
    spare = bits - bits_of(history[step - 1], layout)
    is_fair_step(history[step - 1], history[step], tracks, layout, spare)
  }
}

spec fn is_fair_step(
  before: [Choice],
  after: [Choice],
  tracks: [Excerpt],
  layout: Layout,
  spare: Int,
) -> Bool {
  opaque
  before.size == after.size and any winner in 0..before.size {
    is_first_in_line(winner, before, tracks, layout, spare)
      and is_step_for(winner, before, after, tracks)
  }
}

// Any other track that could use the spare bits has less unexplained sound, or ties and is later.
spec fn is_first_in_line(
  winner: Int,
  choices: [Choice],
  tracks: [Excerpt],
  layout: Layout,
  spare: Int,
) -> Bool {
  require 0 <= winner < choices.size

  most = unexplained(winner, choices[winner], tracks)
  every i, choice in choices {
    if can_use(spare, i, choice, tracks, layout) {
      unexplained(i, choice, tracks) < most
        or (unexplained(i, choice, tracks) == most and winner <= i)
    }
  }
}

// The winner gets the fewest bits that halve its unexplained sound. No other track gets any, though
// a copy may move to a better source.
spec fn is_step_for(winner: Int, before: [Choice], after: [Choice], tracks: [Excerpt]) -> Bool {
  require 0 <= winner < before.size, after.size == before.size

  after[winner] is :direct(width, _)
    and is_next_width(width, winner, before[winner], tracks)
    and every i in 0..before.size {
      i == winner or is_same_or_closer(i, before[i], after[i], tracks)
    }
}

spec fn is_same_or_closer(track: Int, before: Choice, after: Choice, tracks: [Excerpt]) -> Bool {
  after == before
    or (before is :copied(_)
      and after is :copied(_)
      and unexplained(track, after, tracks) < unexplained(track, before, tracks))
}

spec fn is_finished(choices: [Choice], tracks: [Excerpt], layout: Layout, spare: Int) -> Bool {
  every i, choice in choices { not can_use(spare, i, choice, tracks, layout) }
}

spec fn can_use(spare: Int, track: Int, choice: Choice, tracks: [Excerpt], layout: Layout) -> Bool {
  0 <= track < tracks.size and any width in 1..=voice.max_width {
    halves(width, track, choice, tracks)
      and frame.voice_bits(width, tracks[track].size) - choice.bits(layout) <= spare
  }
}

spec fn is_next_width(width: Width, track: Int, choice: Choice, tracks: [Excerpt]) -> Bool {
  halves(width, track, choice, tracks)
    and every narrower in 1..width { not halves(narrower, track, choice, tracks) }
}

spec fn halves(width: Width, track: Int, choice: Choice, tracks: [Excerpt]) -> Bool {
  now = unexplained(track, choice, tracks)
  width > choice.width() and now > 0 and 2 * unexplained_at(width, track, tracks) <= now
}

// The sound that's left unexplained if the track is stored in this way.
spec fn unexplained(track: Int, choice: Choice, tracks: [Excerpt]) -> Int {
  match choice {
    :direct(width, _) => unexplained_at(width, track, tracks)
    :copied(copied) => if 0 <= track < tracks.size and copied.source < tracks.size {
      tracks[track].unexplained_by(tracks[copied.source], copied)
    } else {
      0
    }
  }
}

spec fn unexplained_at(width: Width, track: Int, tracks: [Excerpt]) -> Int {
  opaque
  if 0 <= track < tracks.size { ladder_figure(tracks[track], width) else 0 } else { 0 }
}

// To a proof, this is none if making the ladder would panic, which floats make hard to rule out.
fn ladder_figure(track: Excerpt, width: Width) -> Energy? {
  Ladder(track.with_lead_in()).unexplained_at(width)
}

spec fn bits_of(choices: [Choice], layout: Layout) -> Int {
  layout.head_bits() + choices.sum(choice => choice.bits(layout))
}

spec fn choices_in(roles: [Role]) -> [Choice] {
  roles.map(role => match role {
    :direct(direct) => Choice.direct(direct.tuning.width, direct.codes.size)
    :copied(copied) => Choice.copied(copied)
  })
}
