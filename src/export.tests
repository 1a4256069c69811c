import system { FakeDisk }
import ./recordings
import ./sounds

with Fs, Disk, FileInfo, FileControl = FakeDisk.new()

fn store_meeting(tracks: Size) {
  io.save("m", recordings.encoded(List.filled(tracks, sounds.speech(1, 30)), 1000, 1000))
}

fn syncs_so_far() -> Int { Disk.sync.calls.size + Disk.sync_yielding.calls.size }

fn syncs_to_export(tracks: Size) -> Int {
  store_meeting(tracks)
  earlier = syncs_so_far()
  save(archive.open("m"), "out-{tracks}")
  syncs_so_far() - earlier
}

test "255 tracks don't wait for the disk a thousand times" { expect syncs_to_export(255) < 300 }
