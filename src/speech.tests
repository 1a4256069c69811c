import ./meeting { Energy }

// Three tracks, of which the last has a fan's background. A pause's frames are in brackets.
fn runs_of_leads(script: [(Size, [Energy; 3])], trims: [Text] = []) -> Text {
  backgrounds = [10, 10, 1000]
  var listener = Listener(trim.parse(trims))
  for (frames, energies) in script {
    readings = List.filled_by(3, i => Reading {
      sound: all_treble(energies[i]),
      background: all_treble(backgrounds[i]),
    })

    for _ in 0..frames { listener.hear(readings) }
  }

  listener.finish()
    .chunks_by(lead => lead)
    .map(run => {
      text = "{run.size}x{run[0].leader + 1}"
      if run[0].is_pause { "[{text}]" } else { text }
    })
    .join(" ")
}

fn all_treble(energy: Energy) -> Sound { Sound { energy, treble: energy } }

const quiet: [Energy; 3] = [10, 80, 8000]
const first: [Energy; 3] = [110, 10, 1000]

// The second track's level is three times the first's.
const second: [Energy; 3] = [110, 310, 1000]

test "quiet at either end is a pause however short, and track 1 leads until any is live" {
  expect runs_of_leads([(1, quiet), (2, second), (1, quiet)]) == "[1x1] 2x2 [1x2]"
  expect runs_of_leads([(3, quiet)]) == "[3x1]"
}

test "25 quiet frames are a pause, after which the challenger leads at once" {
  expect runs_of_leads([(1, first), (25, quiet), (5, second)]) == "1x1 [25x1] 5x2"
  expect runs_of_leads([(1, first), (24, quiet), (5, second)]) == "29x1 1x2"
}

test "a challenger with over three times the leader's level leads at once" {
  expect runs_of_leads([(1, first), (1, [110, 311, 1000])]) == "1x1 1x2"
}

test "a quiet frame, a tie or another challenger ends a streak" {
  other: [Energy; 3] = each(quiet, [110, 110, 1000], [4000, 310, 9000])
  expect runs_of_leads([(1, first), (4, second), (1, other), (5, second)]) == "10x1 1x2"
}

test "a leader that isn't live keeps the lead from a challenger with no higher a level" {
  speaking: [Energy; 3] = [10, 10, 9000]
  expect runs_of_leads([(1, speaking), (9, [110, 10, 1100])]) == "10x3"
  expect runs_of_leads([(1, speaking), (9, [111, 10, 1100])]) == "5x3 5x1"
}

test "the challenger is live, and the earlier on a tie" {
  expect runs_of_leads([(1, [81, 81, 8000])]) == "1x1"
}

test "a trim counts for the challenger and for the leader, and can make a tie" {
  expect runs_of_leads([(1, [110, 1010, 0])], ["2=-10"]) == "1x1"
  expect runs_of_leads([(1, [110, 1011, 0])], ["2=-10"]) == "1x2"
  expect runs_of_leads([(1, first), (1, [110, 3010, 0])], ["1=10"]) == "2x1"
  expect runs_of_leads([(1, first), (1, [110, 3011, 0])], ["1=10"]) == "1x1 1x2"
}

test "a trim doesn't change who is live" {
  expect runs_of_leads([(1, quiet), (1, first)], ["1=-40,2=40,3=40"]) == "[1x1] 1x1"
}
