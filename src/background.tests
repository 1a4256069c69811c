import ./helpers/meetings { meeting_of }

// The background in each frame of each track, where frames have 20 samples and the energy falls
// from 2,000 by 1 a frame. So a background shows where its stretch ends, and how long that is.
fn backgrounds(lengths: [Length]) -> List<List<Energy>> {
  var found = List.filled(lengths.size, List<Energy>())
  each_frame(
    meeting_of(lengths, 1000),
    span => List.filled_by(span.end - span.first, offset => List.filled(lengths.size, Sound {
      energy: 2000 - span.first - offset,
    })),
    readings => for track, reading in readings { found[track].push(reading.background.energy) },
  )

  found
}

// Each background, and how many frames in a row have it.
fn runs_of(values: [Energy]) -> List<(Energy, Size)> {
  values.chunks_by(value => value).map(run => (run[0], run.size))
}

test "a remainder and a partial frame belong to the stretch before" {
  expect runs_of(backgrounds([20 * 999 + 19])[0]) == [(1002 + 49, 1000)]
  expect runs_of(backgrounds([20 * 1000])[0]) == [(1501 + 25, 500), (1001 + 25, 500)]
  expect runs_of(backgrounds([20 * 1000 + 1])[0]) == [(1501 + 25, 500), (1001 + 25, 501)]
  expect runs_of(backgrounds([20 * 1499])[0]) == [(1501 + 25, 500), (502 + 49, 999)]
}

test "each track is cut by its own length, and one with no full frame has no background" {
  expect backgrounds([20 * 1000, 20 * 600, 20 * 40 + 5, 19, 0]).map(track => runs_of(track)) == [
    [(1501 + 25, 500), (1001 + 25, 500)],
    [(1401 + 30, 1000)],
    [(1961 + 2, 1000)],
    [(0, 1000)],
    [(0, 1000)],
  ]
}

test "the background is the quietest of 19 frames, and the second quietest of 20" {
  (usual, least) = (Sound { energy: 9, treble: 5 }, Sound { energy: 4, treble: 3 })
  expect background_of(List.filled(18, usual) + [least]) == least
  expect background_of(List.filled(19, usual) + [least]) == usual
}

test "a background's energy and treble needn't come from one frame" {
  expect background_of([Sound { energy: 9, treble: 2 }, Sound { energy: 4, treble: 3 }])
    == Sound { energy: 4, treble: 2 }
}

test "a track is live above eight times its background's treble, and has a level either way" {
  readings = [(3, 17), (10, 0), (80, 17), (81, 16)].map(((energy, treble)) => Reading {
    sound: Sound { energy, treble },
    background: Sound { energy: 10, treble: 2 },
  })

  expect readings.map(reading => reading.is_live()) == [true, false, true, false]
  expect readings.map(reading => reading.level()) == [0, 0, 70, 71]
  expect not Reading { sound: Sound {}, background: Sound {} }.is_live()
}
