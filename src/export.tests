import system { FakeDisk }
import ./helpers/in_memory
import ./helpers/signals

with Fs, Disk, FileInfo, FileControl = FakeDisk.new()

fn store_meeting(tracks: Size) {
  io.save("m", in_memory.encoded(List.filled(tracks, signals.vowel(1, 30)), 1000, 1000))
}

fn syncs_so_far() -> Int { Disk.sync.calls.size + Disk.sync_yielding.calls.size }

fn syncs_to_export(tracks: Size) -> Int {
  store_meeting(tracks)
  earlier = syncs_so_far()
  save(archive.open("m"), "out-{tracks}")
  syncs_so_far() - earlier
}

test "255 tracks don't wait for the disk a thousand times" { expect syncs_to_export(255) < 300 }

test "each track waits for the disk once" {
  tracks = each(2..10)
  expect syncs_to_export(tracks) - syncs_to_export(1) == tracks - 1
}

test "after a power cut, any track that's in place is whole, and a timeline has every track" {
  store_meeting(2)
  save(archive.open("m"), "whole")
  Disk.power_loss_after = each(0..40)
  has_succeeded = {
    save(archive.open("m"), "out")
    true
  } catch _ {
    false
  }

  Disk.restart(each(0..10))

  has_timeline = io.exists("out/timeline.csv")
  expect has_timeline or not has_succeeded
  for name in ["1-seat.wav", "2-seat.wav", "timeline.csv"] {
    if has_timeline or io.exists("out/{name}") {
      expect io.read("out/{name}") == io.read("whole/{name}")
    }
  }
}

test "a file that differs in one byte isn't taken for the exported one" {
  var bytes = List.filled(compared_bytes + 2, u8(7))
  for name in ["ours", "same"] { io.save("./{name}", bytes) }
  bytes[each(0, compared_bytes - 1, compared_bytes, compared_bytes + 1)] = 8
  io.save("other", bytes)
  expect has_same_bytes(io.open("ours"), "same") and not has_same_bytes(io.open("ours"), "other")
}
