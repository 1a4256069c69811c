import ./echo { Echo }
import ./helpers/in_memory { FewTracks, blocks_of, decoded, encoded, lowest_rate }
import ./helpers/signals { heard, mixed, silence, squared_error, vowel, window }
import ./trim { Trims }
import ./excerpt { Excerpt }

const untrimmed_speech = LeadRule.by_speech(Trims())
const rules: List<LeadRule> = [:by_energy, untrimmed_speech]

test "the file never exceeds the rate" (tracks: FewTracks, extra: u8) {
  length = tracks.map(track => track.size).max() else panic("there is a track")
  if length == 0 {
    expect encoded(tracks, 1000, 64) fails :no_samples
    return
  }

  for rule in rules {
    rate = lowest_rate(tracks, 1000, rule) + extra / 8
    expect 8 * encoded(tracks, 1000, rate, rule: rule).size <= rate * length
  }
}

fn frames_of(file: [u8]) -> List<Frame> { blocks_of(file).1.flat_map(block => block.frames) }

fn leads_of(file: [u8]) -> List<Lead> {
  frames_of(file).map(frame => Lead { leader: u8(frame.leader), is_pause: frame.is_pause })
}

test "wider leaders are the same leaders, and still fit the rate" (
  tracks: FewTracks,
  leader_bits: LeaderBits?,
  extra: u8,
) {
  length = tracks.map(track => track.size).max() else panic("there is a track")
  if length == 0 {
    expect encoded(tracks, 1000, 64, leader_bits: leader_bits) fails :no_samples
    return
  }

  rule = each(rules)
  lowest = lowest_rate(tracks, 1000, rule, leader_bits)
  for rate in [lowest, lowest + extra] {
    file = encoded(tracks, 1000, rate, rule: rule, leader_bits: leader_bits)
    expect 8 * file.size <= rate * length
    expect leads_of(file) == leads_of(encoded(tracks, 1000, rate, rule: rule))
    for frame in frames_of(file) {
      expect frame.roles[frame.leader] is :direct(direct)
        and direct.tuning.width >= (leader_bits else 1)
    }
  }
}

test "silence comes back silent, however wide its leader is" {
  tracks = [silence(each(0, 7, 50)), silence(50)]
  expect decoded(encoded(tracks, 1000, 64, leader_bits: each(2..=16))) == tracks
}

test "sound that could use more bits gets nearly all of the rate, and no more" {
  tracks = [signals.noise(1, 8000, 9000), signals.noise(2, 8000, 5000), signals.vowel(3, 8000)]
  rate = each(lowest_rate(tracks, 8000), 21, 64, 200)

  // Each frame's share is rounded down to a byte, and each block may end with less than one step.
  unusable = 50 * 8 + 2 * (62 + 160)
  expect 1000 * rate - unusable <= 8 * encoded(tracks, 8000, rate).size <= 1000 * rate
}

test "silence takes no more at a high rate than at the lowest" {
  tracks = [signals.silence(4000), signals.silence(4000)]
  expect encoded(tracks, 8000, 1000) == encoded(tracks, 8000, lowest_rate(tracks, 8000))
}

test "the size of a batch doesn't change the file" {
  voice = signals.vowel(1, 4700)
  tracks = [voice, signals.heard(voice, 15, 0.5), signals.vowel(2, 4100)]
  rule = each(rules)
  expect encoded(tracks, 1000, 16, batch_samples: 1, rule: rule)
    == encoded(tracks, 1000, 16, rule: rule)
}

test "a pause is coded like any other frame, even if its leader is empty" {
  hum = signals.noise(1, 1210, 300)
  tracks = [each(hum, []), heard(hum, 3, 0.5), signals.noise(2, 900, 100)]
  file = encoded(tracks, 1000, 1000, rule: untrimmed_speech)
  expect blocks_of(file).1
    .all(block => block.frames.all(frame => frame.is_pause and frame.leader == 0))
  expect decoded(file) == tracks
}

// Two people at 2 kHz, who overlap in the middle, and a listener who leaves early.
fn dry_room(seed: u64) -> List<List<i16>> {
  first = vowel(seed, 800, 4000.0) + silence(400)
  second = silence(500) + vowel(seed ^ 3, 700, 4000.0)
  [
    mixed(first, heard(second, 31, 0.1)),
    mixed(heard(first, 6, 0.7), heard(second, 25, 0.03)),
    mixed(heard(first, 31, 0.1), second),
    mixed(heard(first, 20, -0.03), heard(second, 9, -0.4))[..1111],
  ]
}

// One copy in a file: the encoder's figure for it, and the errors in what the decoder plays.
data Measured { echo: Echo, size: Size, figure: Int, error: Int, source_error: Int }

fn measure_copies(tracks: [List<i16>], rate: Rate) -> List<Measured> {
  file = encoded(tracks, 2000, rate)
  (meeting, blocks) = blocks_of(file)
  played = decoded(file)
  var copies = List<Measured>()
  for number, frame in blocks.flat_map(block => block.frames) {
    (start, sizes) = (40 * number, meeting.sizes_in(number))
    windows = tracks.map(track => window(track, start - 32, 32 + 40))
    for track, role in frame.roles {
      :copied(echo) = role else continue
      (size, source, earlier) = (sizes[track], echo.source, start - echo.delay)
      fit = Excerpt(windows[track], 32, size)
        .fit(Excerpt(windows[source], 32, sizes[source]), source)
      expect fit.echo == echo
      copies.push(Measured {
        echo,
        size,
        figure: fit.unexplained,
        error: error_in(tracks[track], played[track], start, size),
        source_error: error_in(tracks[source], played[source], earlier, size),
      })
    }
  }

  copies
}

fn error_in(original: [i16], played: [i16], start: Int, size: Size) -> Int {
  squared_error(window(original, start, size), window(played, start, size))
}

test "a played copy's error is its figure, apart from its source's noise" (seed: u64, extra: u8) {
  tracks = dry_room(seed)
  copies = measure_copies(tracks, lowest_rate(tracks, 2000) + extra / 4)
  for Measured { echo, size, figure, error, source_error } in copies {
    // As lengths of vectors, two errors differ by at most what was added. Each sample is rounded.
    noise = F64(source_error).sqrt()
    passed_on = min(noise, noise * F64(echo.gain.abs()) / 256.0 + F64(size).sqrt())
    expect (F64(error).sqrt() - F64(figure).sqrt()).abs() <= passed_on + 1e-9
  }
}

test "a copy of a source that came back exactly has just the error of its figure" {
  // The hiss is too faint to be worth more bits than the voice is, until that's exact.
  voice = vowel(1, 1200, 300.0)
  tracks = [voice, mixed(heard(voice, 31, 0.3), signals.noise(2, 1200, 1)), heard(voice, 7, 0.6)]
  exact = measure_copies(tracks, 44).filter(measured => measured.source_error == 0)
  expect exact.any(measured => measured.figure > 0)
  expect exact.all(measured => measured.error == measured.figure)
}

test "a silent microphone with an offset doesn't take the lead by ending inside a frame" {
  tracks = [signals.noise(1, 210, 300), List.filled(each(50, 210), i16(1000))]
  expect leads_of(encoded(tracks, 1000, 20)) == List.filled(11, Lead { leader: 0 })
}
