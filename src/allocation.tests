import random
import cursor/low_bits
import ./helpers/signals { heard, mixed, vowel }
import ./plain_allocation as plain { Microphone, Stored }

const reach = 20
const size = 100
const layout = Layout { index_bits: 2, delay_bits: 5, reach }
const fewest = layout.fewest_bits(4, size, 1)

// Seat 1 is beside the first speaker at seat 0, and seat 3 beside the second at seat 2.
fn table_with(second_peak: F64, seed: u64 = 1) -> List<List<i16>> {
  first = vowel(seed, reach + size)
  second = vowel(seed ^ 3, reach + size, second_peak)
  [
    mixed(first, heard(second, 15, 0.05)),
    mixed(heard(first, 4, 0.5), heard(second, 18, 0.03)),
    mixed(heard(first, 15, 0.05), second),
    mixed(heard(first, 18, 0.03), heard(second, 6, 0.5)),
  ]
}

fn excerpts(microphones: [List<i16>]) -> List<Excerpt> {
  microphones.map(samples => Excerpt(samples, reach, size))
}

// Each track's width, which is 0 for a copy.
fn widths(roles: [Role]) -> List<Int> {
  roles.map(role => if role is :direct(direct) { direct.tuning.width } else { 0 })
}

test "with one speaker, the leader gets all the bits" {
  roles = allocate(excerpts(table_with(0.0)), 0, layout, fewest + 4 * size, none).frame.roles
  expect widths(roles) == [5, 0, 0, 0]
  expect roles[1] == :copied(Echo { source: 0, delay: 4, gain: 128 })
}

test "a second speaker earns bits, and the seat beside them copies them" {
  microphones = table_with(7000.0)
  tracks = excerpts(microphones)
  roles = allocate(tracks, 0, layout, fewest + 4 * size, none).frame.roles

  // The first voice is the harder one to guess, so it gets the fourth bit.
  ladders = tracks.map(track => Ladder(track.with_lead_in()))
  expect ladders[0].unexplained_at(2) > ladders[2].unexplained_at(1)
  expect widths(roles) == [3, 0, 1, 0]
  expect roles[1] is :copied(Echo { source: 0, delay: 4, .. })
  expect roles[3] is :copied(Echo { source: 2, delay: 6, .. })
}

test "a murmur earns bits only after the leader is well explained" {
  microphones = table_with(100.0)
  expect widths(allocate(excerpts(microphones), 0, layout, fewest + 4 * size, none).frame.roles)[2]
    == 0
  expect widths(allocate(excerpts(microphones), 0, layout, fewest + 9 * size, none).frame.roles)[2]
    > 0
}

test "the leader's second bit comes before a second speaker's first" {
  microphones = table_with(7000.0)
  expect widths(allocate(excerpts(microphones), 0, layout, fewest + 99, none).frame.roles)
    == [1, 0, 0, 0]
  expect widths(allocate(excerpts(microphones), 0, layout, fewest + 199, none).frame.roles)
    == [2, 0, 0, 0]
}

test "silence takes no spare bits" {
  microphones = List.filled(4, signals.silence(reach + size))
  expect allocate(excerpts(microphones), 3, layout, fewest + 5000, none).spare == 5000
}

test "the width that's asked for the leader comes first, so a second speaker may stay a copy" {
  microphones = table_with(7000.0)
  tracks = excerpts(microphones)
  expect widths(allocate(tracks, 0, layout, fewest + 4 * size, leader_bits: 5).frame.roles)
    == [5, 0, 0, 0]
  expect widths(allocate(tracks, 0, layout, fewest + 6 * size, leader_bits: 5).frame.roles)
    == [5, 0, 1, 0]
}

test "the leader may earn more than the width that's asked for" {
  microphones = table_with(0.0)
  allocated = allocate(excerpts(microphones), 0, layout, fewest + 6 * size, leader_bits: 5)
  expect widths(allocated.frame.roles) == [7, 0, 0, 0]
}

test "even a silent leader has the width that's asked for" {
  microphones = List.filled(4, signals.silence(reach + size))
  width = each(2..=16)
  allocated = allocate(excerpts(microphones), 3, layout, fewest + 5000, width)
  expect widths(allocated.frame.roles) == [0, 0, 0, width]
  expect allocated.spare == 5000 - (width - 1) * size
}

test "the neediest track that can be paid wins, and the first of a tie" {
  cheap = Bid { unexplained: 5, width: 1, cost: 10 }
  dear = Bid { unexplained: 9, width: 3, cost: 30 }
  bids: List<Bid?> = [none, cheap, dear, cheap]
  expect neediest(bids, 30) == (2, dear)
  expect neediest(bids, 29) == (1, cheap)
  expect neediest(bids, 9) is none
}

// This model checks the order of the steps on loud sounds and longer frames. There the encoder's
// sums in F32 are rounded, so plain_allocation.tests, which measures exactly, can't be compared
// with it. This one trusts the encoder's figures but none of its shortcuts: it makes every ladder
// first, and works out everything else again at each step.
fn model_widths(tracks: [Excerpt], leader: Size, bits: Size) -> List<Int> {
  ladders = tracks.map(track => Ladder(track.with_lead_in()))
  var chosen = List.filled_by(4, i => Int(i == leader))
  helps = ladders[leader].unexplained_at(2) < ladders[leader].unexplained_at(1)
  if helps and bits >= fewest + size { chosen[leader] = 2 }
  loop {
    var most = 0, next = copy chosen
    for i, track in tracks {
      var unexplained = Int.max_value()
      for source in 0..4 {
        if chosen[source] > 0 {
          unexplained = min(unexplained, track.fit(tracks[source], source).unexplained)
        }
      }

      if chosen[i] > 0 { unexplained = ladders[i].unexplained_at(chosen[i]) }
      var wider = copy chosen
      wider[i] += 1
      while wider[i] <= 16 and 2 * ladders[i].unexplained_at(wider[i]) > unexplained {
        wider[i] += 1
      }

      total = 2 + wider.sum(width => if width == 0 { 17 } else { 62 + width * size })
      if wider[i] <= 16 and total <= bits and unexplained > most {
        (most, next) = (unexplained, wider)
      }
    }

    if most == 0 { return chosen }
    chosen = next
  }
}

type Spare = Int where 0 <= it <= 7000
type Peak = Int where 0 <= it <= 16_000
type SeatIndex = Int where 0 <= it < 4

test "it matches a plain model, and writes the bits that it counted" (
  seed: u64,
  peak: Peak,
  spare: Spare,
  leader: SeatIndex,
) {
  microphones = table_with(F64(peak), seed)
  allocated = allocate(excerpts(microphones), leader, layout, fewest + spare, none)
  expect widths(allocated.frame.roles)
    == model_widths(excerpts(microphones), leader, fewest + spare)

  var out = low_bits.Writer()
  allocated.frame.write(edit out)
  expect 8 * out.out.size + out.pending + allocated.spare == fewest + spare
}

const small_layout = Layout { index_bits: 4, delay_bits: 4, reach: plain.reach }
const small_window = plain.reach + plain.frame_size

// The sounds have to be quiet, so that the encoder's sums in F32 are as exact as the model's.
fn stored_as_modeled(
  tracks: [Microphone],
  leader: Size,
  spare: Size,
  leader_bits: LeaderBits? = none,
) -> List<Stored> {
  width = leader_bits else 1
  bits = plain.bits_of(List.filled_by(tracks.size, i => width * Int(i == leader)), tracks) + spare
  allocated =
    allocate(tracks.map(track => track.excerpt()), leader, small_layout, bits, leader_bits)
  stored = allocated.frame.roles.map(role => match role {
    :direct(direct) => Stored.direct(direct.tuning.width)
    :copied(copied) => Stored.copied(copied)
  })

  expect (stored, allocated.spare) == plain.allocate(tracks, leader, bits, leader_bits)
  stored
}

fn ending_after(length: Size, sound: [i16]) -> Microphone {
  samples = sound[..plain.reach + length] + signals.silence(plain.frame_size - length)
  Microphone { samples, size: length }
}

test "any table matches a model that measures for itself" (seed: u64) {
  var rng = random.new(seed), tracks = List<Microphone>()
  seats = rng.between(1, 16)
  for _ in 0..seats {
    // Seats often hear the same speaker, and sometimes in just the same way.
    speaker = vowel(seed ^ u64(rng.below(seats)), small_window, 400.0)
    sound = heard(speaker, 5 * rng.below(4), [1.0, 1.0, 0.5, -0.2, 0.0][rng.below(5)])
    tracks.push(ending_after([0, 1, rng.below(20), 20, 20, 20][rng.below(6)], sound))
  }

  for most in [40, 100 * seats, 300 * seats] {
    _ = stored_as_modeled(tracks, rng.below(seats), rng.below(most))
    _ = stored_as_modeled(tracks, rng.below(seats), rng.below(most), rng.between(2, 16))
  }
}

test "a track that has ended gets no spare bits, even if it leads" {
  sound = vowel(1, small_window, 400.0)
  tracks = [
    ending_after(0, sound),
    ending_after(0, sound),
    ending_after(7, signals.noise(1, small_window, 400)),
  ]
  expect stored_as_modeled(tracks, 0, 44 + 2 * 7)
    is [:direct(1), :copied(Echo { source: 0, gain: 0, .. }), :direct(2)]
}

test "the eighth direct track is copied, but the ninth isn't" {
  // Each of nine seats has a click to itself, and no delay moves a louder one onto a quieter one.
  var clicks = List.filled(9, signals.silence(small_window))
  for i in 0..9 { clicks[i][small_window - 1 - i] = i16(900 - 50 * i) }
  tracks = (clicks + [heard(clicks[7], 0, 0.25), heard(clicks[8], 0, 0.25)]).map(
    sound => ending_after(20, sound)
  )
  stored = stored_as_modeled(tracks, 0, 5000)
  expect stored[..9].all(role => role is :direct(_))
  expect stored[9..] is [:copied(Echo { source: 7, delay: 0, .. }), :direct(_)]
}
