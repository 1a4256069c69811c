import ./helpers/in_memory { next_of }
import ./helpers/meetings { meeting_of }

fn pair() -> Meeting { meeting_of([300, 0], 16_000, ["a", ""]) }

// Reads the header and this many blocks.
fn read_back(file: [u8], blocks: Size) -> (Meeting, List<List<u8>>) {
  var chain = Chain(), at: Size = 0, bodies = List<List<u8>>()
  meeting = chain.read_header(size => next_of(file, edit at, size))
  for _ in 0..blocks {
    bodies.push(chain.read(size => next_of(file, edit at, size)))
  }

  (meeting, bodies)
}

test "the header, worked by hand" {
  expect header_of(pair()) == [0x80, 0x7d, 2, 0xac, 0x02, 1, 'a', 0, 0]
  expect header_of(Meeting { ..pair(), marks_pauses: true }) == header_of(pair()) + [1]
  expect overhead(pair()) == 8 + 9 + 2 * 8
}

test "chunks read back" (meeting: Meeting, bodies: List<List<u8>>) {
  var chain = Chain()
  var file = chain.wrap_header(meeting)
  for body in bodies { file.append(chain.wrap(body)) }
  expect read_back(file, bodies.size) == (meeting, bodies)
}

test "a flipped bit, a cut or a swap is refused" {
  var chain = Chain()
  (header, first, second) = (chain.wrap_header(pair()), chain.wrap("one"), chain.wrap("two"))
  expect read_back(header + second + first, 2) fails :bad_chunk

  file = header + first + second
  for at in 0..file.size {
    expect read_back(file[..at], 2) fails :cut_short | :not_huddle
    var flipped = copy file
    flipped[at] ^= 1
    expect read_back(flipped, 2) fails :bad_chunk | :cut_short | :not_huddle
  }
}

test "a forged header is refused" {
  body: List<u8> = each(
    [0x80, 0x7d, 0],              // no tracks
    [0, 1, 5, 0],                 // a sample rate of 0
    [0x80, 0x7d, 1, 5, 1, '/'],   // a name that leaves the folder
    [0x80, 0x7d, 2, 5, 0],        // a missing track
    [0x80, 0x7d, 1, 5, 0, 0],     // a byte too many
    [0x80, 0x7d, 1, 5, 0, 2],     // an unknown flag
    [0x80, 0x7d, 1, 5, 0, 1, 1],  // a byte after the flag
  )

  var chain = Chain()
  expect read_back(concat([signature, chain.wrap(body)]), 0) fails :bad_header
}

test "a forged length or name that its type can't hold is refused" {
  too_long = [u8(0x81), 0x80, 0x80, 0x80, 0x80, 0x20]  // 2^40 + 1
  track = each(concat([too_long, [0]]), [5, 1, 0xff])
  expect parse_header(concat([[0x80, 0x7d, 1], track])) fails :bad_header
}

test "a chunk that's too large is refused before it's read" {
  expect read_back(concat([signature, [1, 0, 0, 8]]), 0) fails :bad_chunk
}

test "a span splits into whole parts and a rest" {
  expect Span { first: 10, end: 17 }.split(5)
    == [Span { first: 10, end: 15 }, Span { first: 15, end: 17 }]
  expect Span { first: 4, end: 4 }.split(5) == []
}
