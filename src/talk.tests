import ./helpers/meetings { meeting_of }

// Takes each row's seat and length, and returns the lines after the heading.
fn report(parts: [(Size?, Milliseconds)]) -> List<Text> {
  var rows = List<Row>(), start = 0
  for (seat, length) in parts {
    rows.push(Row { seat, start, end: start + length })
    start += length
  }

  meeting = meeting_of([start, 0], 1000, ["anna", "bo"])
  csv(rows, meeting).lines()[1..].map(line => "{line}")
}

test "a row under 0.3 seconds counts as talk, but doesn't end another seat's turn" {
  expect report([(0, 1000), (1, 299), (0, 500)])
    == ["1,anna,1.500,83,1,1.799", "2,bo,0.299,17,0,0.000", "0,,0.000,,,"]
  expect report([(0, 1000), (1, 300), (0, 500)])
    == ["1,anna,1.500,83,2,1.000", "2,bo,0.300,17,1,0.300", "0,,0.000,,,"]
}

test "a seat's own short rows neither start a turn nor lengthen one" {
  expect report([(0, 299), (1, 20), (0, 300), (1, 20), (0, 299)])[0] == "1,anna,0.898,96,1,0.300"
}

test "a turn goes on across a gap of under 3 seconds, whatever was dropped from it" {
  expect report([(0, 400), (none, 2899), (1, 100), (0, 500)])[0] == "1,anna,0.900,90,1,3.899"
  expect report([(0, 400), (none, 2900), (1, 100), (0, 500)])[0] == "1,anna,0.900,90,2,0.500"
}

test "if nobody spoke, nobody has a share" {
  expect report([(none, 61_005)])
    == ["1,anna,0.000,0,0,0.000", "2,bo,0.000,0,0,0.000", "0,,61.005,,,"]
}

test percent {
  0, 0     => 0
  1, 200   => 1
  1, 201   => 0
  1, 8     => 13
  199, 200 => 100
  7, 7     => 100
}
