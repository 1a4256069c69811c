import ./helpers/in_memory { FewTracks, blocks_of, decoded, encoded, lowest_rate }
import ./helpers/meetings { lengths_of, meeting_of }
import ./helpers/signals { heard, mixed, silence, snr, vowel }

test "every track keeps its length" (others: FewTracks, extra: u8) {
  tracks = others + [signals.noise(1, 3, 100)]
  file = encoded(tracks, 1000, lowest_rate(tracks, 1000) + extra)
  expect lengths_of(decoded(file)) == lengths_of(tracks)
}

test "with bits to spare, tracks that end at the edges of frames and blocks come back exactly" {
  longest = each(999, 1000, 1001)
  tracks = [longest, 0, 1, 19, 20, 21, 499, 500, 501].map(size => vowel(u64(size), size, 4000.0))
  expect decoded(encoded(tracks, 1000, 1000)) == tracks
}

test "copies stay in step across frames and blocks" {
  voice = vowel(1, 8100)
  tracks = [heard(voice, 127, 0.25), voice, heard(voice, 31, -0.5)]
  file = encoded(tracks, 8000, 48)
  expect blocks_of(file).1
    .all(block => block.frames.all(frame => frame.roles is [:copied(_), :direct(_), :copied(_)]))

  played = decoded(file)
  for i, track in tracks { expect snr(track, played[i]) > 34.0 }
  for at in 0..8100 - 127 { expect played[0][at + 127] == (played[1][at] + 2) >> 2 }
}

test "when two people talk at once, every track stays close to its original" {
  first = vowel(1, 3200) + silence(1600)
  second = silence(1600) + vowel(2, 3200)
  tracks = [
    mixed(first, heard(second, 40, 0.1)),
    mixed(heard(first, 12, 0.5), heard(second, 50, 0.03)),
    mixed(heard(first, 40, 0.1), second),
  ]

  played = decoded(encoded(tracks, 8000, 64))
  for i, track in tracks { expect snr(track[1600..3200], played[i][1600..3200]) > 18.0 }
}

test "a file with a block too few, or a byte too many, is refused" {
  file = encoded([vowel(1, 600)], 1000, 20)
  for size in 0..file.size { expect decoded(file[..size]) fails :cut_short | :not_huddle }
  expect decoded(file + [0]) fails :trailing_bytes
}

// A checksum stops chance damage, but anyone can work out a new one.
test "a forged block is refused, or plays at the right length" (changes: List<(u8, u8)>) {
  tracks = [vowel(1, 50), heard(vowel(1, 45), 3, 0.5), vowel(2, 30)]
  file = encoded(tracks, 1000, 24)
  var chain = Chain()
  header = chain.wrap_header(meeting_of(lengths_of(tracks), 1000))
  var body = copy file[header.size + 4..file.size - 4]
  for (at, byte) in changes { body[Int(at) % body.size] = byte }
  played = decoded(header + chain.wrap(body)) catch _ {
    expect not changes.is_empty()
    return
  }

  expect lengths_of(played) == [50, 45, 30]
}

test "at any sample rate, the lowest rate that's accepted keeps every length" (
  sample_rate: meeting.SampleRate,
  short: u8,
) {
  size = sample_rate / 50 + 1
  tracks = [signals.noise(1, size, 32767), List.filled(short, i16(-32768)), silence(size - 2)]
  file = encoded(tracks, sample_rate, lowest_rate(tracks, sample_rate))
  expect lengths_of(decoded(file)) == lengths_of(tracks)
}
