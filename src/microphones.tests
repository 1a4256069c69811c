import system { FakeDisk }
import ./helpers/wavs { fields, file_of, mono_file }

const recorded: List<List<i16>> = [[1, 2, 3], [-1, -2, -3], [], [4, 5, 6, 7, 8, 9]]

fn disk_with_recordings() -> FakeDisk {
  var disk = FakeDisk.new()
  disk.files["pair.wav"] = file_of(fields(1, 2, 16), wav.to_bytes([1, -1, 2, -2, 3, -3]))
  disk.files["empty.wav"] = mono_file(recorded[2])
  disk.files["long.wav"] = mono_file(recorded[3])
  disk
}

with Fs, Disk, FileInfo, FileControl = disk_with_recordings()

test "any stretch has every track in step, with zeros before its start and after its end" {
  table = open(["pair.wav", "empty.wav", "long.wav"])
  expect table.meeting.tracks.map(track => track.length) == [3, 3, 0, 6]
  for from in -3..8 {
    for to in max(from, 0)..10 {
      expect table.read(from, to)
        == recorded.map(track => List.filled_by(to - from, i => track.get(from + i) else 0))
    }
  }
}

test "a recording that's overwritten by one as long isn't read on" {
  table = open(["long.wav"])
  expect table.read(0, 3) == [[4, 5, 6]]
  _ = tasks.sleep(1s)
  io.open_to_write("long.wav").write_at(44, wav.to_bytes([1, 1, 1, 1, 1, 1]))
  expect table.read(3, 6) fails io.Error { reason: :changed, .. }
}

test "a recording is read whole, though another is moved into its place" {
  table = open(["long.wav"])
  expect table.read(0, 3) == [[4, 5, 6]]
  _ = tasks.sleep(1s)
  if each(false, true) { io.rename("long.wav", "aside.wav") }
  io.rename("pair.wav", "long.wav")
  expect table.read(3, 6) == [[7, 8, 9]]
}
