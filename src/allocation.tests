import cursor/low_bits
import ./sounds { heard, mixed, speech }

const reach = 20
const size = 100
const layout = Layout { index_bits: 2, delay_bits: 5, reach }
const fewest = layout.fewest_bits(4, size)

// Seat 1 is beside the first speaker at seat 0, and seat 3 beside the second at seat 2.
fn table_with(second_peak: F64, seed: u64 = 1) -> List<List<i16>> {
  first = speech(seed, reach + size)
  second = speech(seed ^ 3, reach + size, second_peak)
  [
    mixed(first, heard(second, 15, 0.05)),
    mixed(heard(first, 4, 0.5), heard(second, 18, 0.03)),
    mixed(heard(first, 15, 0.05), second),
    mixed(heard(first, 18, 0.03), heard(second, 6, 0.5)),
  ]
}

fn excerpts(microphones: [List<i16>]) -> List<Excerpt> {
  microphones.map(samples => Excerpt(samples, reach, size))
}

// Each track's width, which is 0 for a copy.
fn widths(roles: [Role]) -> List<Int> {
  roles.map(role => if role is :direct(direct) { direct.tuning.width } else { 0 })
}

test "with one speaker, the leader gets all the bits" {
  roles = allocate(excerpts(table_with(0.0)), 0, layout, fewest + 4 * size).frame.roles
  expect widths(roles) == [5, 0, 0, 0]
  expect roles[1] == :copied(Echo { source: 0, delay: 4, gain: 128 })
}

test "a second speaker earns bits, and the seat beside them copies them" {
  microphones = table_with(7000.0)
  tracks = excerpts(microphones)
  roles = allocate(tracks, 0, layout, fewest + 4 * size).frame.roles

  // The first voice is the harder one to guess, so it gets the fourth bit.
  ladders = tracks.map(track => Ladder(track.with_lead_in()))
  expect ladders[0].unexplained_at(2) > ladders[2].unexplained_at(1)
  expect widths(roles) == [3, 0, 1, 0]
  expect roles[1] is :copied(Echo { source: 0, delay: 4, .. })
  expect roles[3] is :copied(Echo { source: 2, delay: 6, .. })
}

test "a murmur earns bits only after the leader is well explained" {
  microphones = table_with(100.0)
  expect widths(allocate(excerpts(microphones), 0, layout, fewest + 4 * size).frame.roles)[2] == 0
  expect widths(allocate(excerpts(microphones), 0, layout, fewest + 9 * size).frame.roles)[2] > 0
}

test "the leader's second bit comes before a second speaker's first" {
  microphones = table_with(7000.0)
  expect widths(allocate(excerpts(microphones), 0, layout, fewest + 99).frame.roles) == [1, 0, 0, 0]
  expect widths(allocate(excerpts(microphones), 0, layout, fewest + 199).frame.roles)
    == [2, 0, 0, 0]
}

test "silence takes no spare bits" {
  microphones = List.filled(4, sounds.silence(reach + size))
  expect allocate(excerpts(microphones), 3, layout, fewest + 5000).spare == 5000
}

test "the neediest track that can be paid wins, and the first of a tie" {
  cheap = Bid { unexplained: 5, width: 1, cost: 10 }
  dear = Bid { unexplained: 9, width: 3, cost: 30 }
  bids: List<Bid?> = [none, cheap, dear, cheap]
  expect neediest(bids, 30) == (2, dear)
  expect neediest(bids, 29) == (1, cheap)
  expect neediest(bids, 9) is none
}

// The model makes every ladder first, and works out everything else again at each step.
fn model_widths(tracks: [Excerpt], leader: Size, bits: Size) -> List<Int> {
  ladders = tracks.map(track => Ladder(track.with_lead_in()))
  var chosen = List.filled_by(4, i => Int(i == leader))
  helps = ladders[leader].unexplained_at(2) < ladders[leader].unexplained_at(1)
  if helps and bits >= fewest + size { chosen[leader] = 2 }
  loop {
    var most = 0, next = copy chosen
    for i, track in tracks {
      var unexplained = Int.max_value()
      for source in 0..4 {
        if chosen[source] > 0 {
          unexplained = min(unexplained, track.fit(tracks[source], source).unexplained)
        }
      }

      if chosen[i] > 0 { unexplained = ladders[i].unexplained_at(chosen[i]) }
      var wider = copy chosen
      wider[i] += 1
      while wider[i] <= 16 and 2 * ladders[i].unexplained_at(wider[i]) > unexplained {
        wider[i] += 1
      }

      total = 2 + wider.sum(width => if width == 0 { 17 } else { 62 + width * size })
      if wider[i] <= 16 and total <= bits and unexplained > most {
        (most, next) = (unexplained, wider)
      }
    }

    if most == 0 { return chosen }
    chosen = next
  }
}

type Spare = Int where 0 <= it <= 7000
type Peak = Int where 0 <= it <= 16_000
type SeatIndex = Int where 0 <= it < 4

test "it matches a plain model, and writes the bits that it counted" (
  seed: u64,
  peak: Peak,
  spare: Spare,
  leader: SeatIndex,
) {
  microphones = table_with(F64(peak), seed)
  allocated = allocate(excerpts(microphones), leader, layout, fewest + spare)
  expect widths(allocated.frame.roles)
    == model_widths(excerpts(microphones), leader, fewest + spare)

  var out = low_bits.Writer()
  allocated.frame.write(edit out)
  expect 8 * out.out.size + out.pending + allocated.spare == fewest + spare
}
