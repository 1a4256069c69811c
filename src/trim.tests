test "a list is read in any order, and several are one" {
  expect parse(["5=+3,02=-40", "1=40"]).by_number == Map.of_pairs([(1, 40), (2, -40), (5, 3)])
}

test "a wrong list is refused" {
  for list in [
    "", "2", "2=", "=3", "2=3,", ",2=3", "2=1.5", "2=3dB", "2= 3", "2=3=4", "-2=3", "bo=3", "2=--3",
  ] {
    expect parse([list]) fails :malformed
  }

  for list in ["2=41", "2=-41"] { expect parse([list]) fails :out_of_range }
  expect parse(["2=0,1=1,02=0"]) fails :repeated
  expect parse(["2=1", "2=1"]) fails :repeated
}

test "tracks are numbered from 1" {
  parse(["1=0,3=0"]).check_tracks(3)
  expect parse([each("0=0", "4=0")]).check_tracks(3) fails :no_such_track
}

test "a trim multiplies just its own track's level by 10^(dB/10)" {
  for decibels in -40..=40 {
    trims = parse(["2={decibels}"])
    (untouched, trimmed) = (trims.apply(0, 1), trims.apply(1, 1))
    ratio = F64(trimmed) / F64(untouched)
    expect (ratio / F64(10).pow(F64(decibels) / 10.0) - 1.0).abs() < 2e-15
  }
}

test "levels that should tie do" (level: u32) {
  for decibels in -40..=30 {
    trims = parse(["1={decibels},2={decibels + 10}"])
    expect trims.apply(0, 10 * Int(level)) == trims.apply(1, level)
  }
}
