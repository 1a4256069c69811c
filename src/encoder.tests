import ./recordings { encoded, lowest_rate }
import ./sounds

type Tracks = List<List<i16>> where 1 <= it.size <= 5

test "the file never exceeds the rate" (tracks: Tracks, extra: u8) {
  length = tracks.map(track => track.size).max() else panic("there is a track")
  if length == 0 {
    expect encoded(tracks, 1000, 64) fails :no_samples
    return
  }

  rate = lowest_rate(tracks, 1000) + extra / 8
  expect 8 * encoded(tracks, 1000, rate).size <= rate * length
}

test "sound that could use more bits gets nearly all of the rate, and no more" {
  tracks = [sounds.noise(1, 8000, 9000), sounds.noise(2, 8000, 5000), sounds.speech(3, 8000)]
  rate = each(lowest_rate(tracks, 8000), 21, 64, 200)

  // Each frame's share is rounded down to a byte, and each block may end with less than one step.
  unusable = 50 * 8 + 2 * (62 + 160)
  expect 1000 * rate - unusable <= 8 * encoded(tracks, 8000, rate).size <= 1000 * rate
}

test "silence takes no more at a high rate than at the lowest" {
  tracks = [sounds.silence(4000), sounds.silence(4000)]
  expect encoded(tracks, 8000, 1000) == encoded(tracks, 8000, lowest_rate(tracks, 8000))
}

test "the size of a batch doesn't change the file" {
  voice = sounds.speech(1, 4700)
  tracks = [voice, sounds.heard(voice, 15, 0.5), sounds.speech(2, 4100)]
  expect encoded(tracks, 1000, 16, batch_samples: 1) == encoded(tracks, 1000, 16)
}
