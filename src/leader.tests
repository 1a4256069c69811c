fn leaders(frames: [[Energy; 3]]) -> List<Size> {
  var follower = Follower(), chosen = List<Size>()
  for energies in frames { chosen.push(follower.next(energies)) }
  chosen
}

test "the loudest leads first, and keeps the lead through ties and silence" {
  expect leaders([[5, 6, 4], [6, 6, 6], [0, 0, 0]]) == [1, 1, 1]
}

test "a new speaker takes over in their first frame" {
  expect leaders([[100, 9, 9], [10, 9, 31], [9, 100, 9]]) == [0, 2, 1]
}

test "a slightly louder microphone takes over in its fifth frame" {
  close: [Energy; 3] = [10, 30, 0]
  expect leaders([[9, 0, 0], close, close, close, close, close]) == [0, 0, 0, 0, 0, 1]
}

test "a streak that's broken starts again" {
  close: [Energy; 3] = [10, 11, 0]
  other: [Energy; 3] = each([12, 11, 0], [10, 11, 12])
  expect leaders([[9, 0, 0], close, close, close, close, other, close]) == [0, 0, 0, 0, 0, 0, 0]
}
