import ./helpers/meetings { lengths_of, meeting_of }
import ./helpers/signals { heard, mixed, silence, vowel, window }

type RumbleHertz = Int where 10 <= it <= 150
type RumblePeak = Int where 30 <= it <= 10_000

test "a rumble on any seats leaves the pauses, and each speaker's time" (
  seed: u64,
  hertz: RumbleHertz,
  peak: RumblePeak,
  rumbles: [Bool; 3],
  hiss: Bool,
) {
  sample_rate = [8000, 16_000, 44_100, 48_000, 96_000][Int(seed % 5)]

  // The first and last seats speak for 15 frames each, only twice as loudly as the rumble.
  turn = vowel(seed, 2400, F64(2 * peak))
  tracks = List.filled_by(3, seat => {
    voices = silence(4800)
      + heard(turn, 0, [1.0, 0.1, 0.05][seat])
      + silence(4800)
      + heard(turn, 0, [0.05, 0.1, 1.0][seat])
      + silence(1600)
    size = 2 * sample_rate
    own = seed ^ u64(seat)
    rumble = signals.rumble(
      own,
      size,
      F64(hertz) / F64(sample_rate),
      if rumbles[seat] { F64(peak) } else { 0.0 },
    )
    room = mixed(rumble, signals.noise(~own, size, if hiss { 1 } else { 0 }))
    mixed(List.filled_by(size, i => voices[i * 8000 / sample_rate]), room)
  })

  leads = speech_leads(
    meeting_of(lengths_of(tracks), sample_rate),
    Trims(),
    100,
    (from, to) => tracks.map(track => window(track, from, to - from)),
  )

  expect leads.chunks_by(lead => lead.is_pause).map(run => (run[0].is_pause, run.size))
    == [(true, 30), (false, 15), (true, 30), (false, 15), (true, 10)]

  // Where a voice dips below the rumble on a seat that overhears it, that seat may lead briefly.
  expect leads[30..45].count(lead => lead.leader != 0) <= 5
  expect leads[75..90].count(lead => lead.leader != 2) <= 5
}
