import ./meeting { Track }

// The background in each frame of each track, where frames have 20 samples and the energy falls
// from 2,000 by 1 a frame. So a background shows where its stretch ends, and how long that is.
fn backgrounds(lengths: [Length]) -> List<List<Energy>> {
  meeting = Meeting {
    sample_rate: 1000,
    tracks: lengths.map(length => Track { name: "seat", length }),
  }

  var found = List.filled(lengths.size, List<Energy>())
  each_frame(
    meeting,
    span => List.filled_by(
      span.end - span.first,
      offset => List<Energy>.filled(lengths.size, 2000 - span.first - offset),
    ),
    readings => for track, reading in readings { found[track].push(reading.background) },
  )

  found
}

// Each background, and how many frames in a row have it.
fn runs_of(values: [Energy]) -> List<(Energy, Size)> {
  values.chunks_by(value => value).map(run => (run[0], run.size))
}

test "a remainder and a partial frame belong to the stretch before" {
  expect runs_of(backgrounds([20 * 999 + 19])[0]) == [(1002 + 49, 1000)]
  expect runs_of(backgrounds([20 * 1000])[0]) == [(1501 + 25, 500), (1001 + 25, 500)]
  expect runs_of(backgrounds([20 * 1000 + 1])[0]) == [(1501 + 25, 500), (1001 + 25, 501)]
  expect runs_of(backgrounds([20 * 1499])[0]) == [(1501 + 25, 500), (502 + 49, 999)]
}

test "each track is cut by its own length, and one with no full frame has no background" {
  expect backgrounds([20 * 1000, 20 * 600, 20 * 40 + 5, 19, 0]).map(track => runs_of(track)) == [
    [(1501 + 25, 500), (1001 + 25, 500)],
    [(1401 + 30, 1000)],
    [(1961 + 2, 1000)],
    [(0, 1000)],
    [(0, 1000)],
  ]
}

test "the background is the quietest of 19 frames, and the second quietest of 20" {
  expect background_of(List<Energy>.filled(18, 9) + [4]) == 4
  expect background_of(List<Energy>.filled(19, 9) + [4]) == 9
}

test "a track is live above eight times its background, and has a level either way" {
  readings = [3, 10, 80, 81].map(energy => Reading { energy, background: 10 })
  expect readings.map(reading => reading.is_live()) == [false, false, false, true]
  expect readings.map(reading => reading.level()) == [0, 0, 70, 71]
  expect not Reading { energy: 0, background: 0 }.is_live()
}
