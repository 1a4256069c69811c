// Decodes a file into a folder, as a WAV file for each track and a timeline. They're written in a
// staging folder, and only moved into place once the whole input has been checked.
import io
import ./archive { Archive }
import ./container { frames_in }
import ./meeting { Length, Meeting, SampleRate }
import ./player { Player }
import ./timeline { Timeline }
import ./wav

const staging_name = "huddle-unfinished"
const timeline_name = "timeline.csv"
const compared_bytes = 1 << 20

// A file's name ends with this until it's moved into place.
const unfinished = ".unfinished"

pub fn save(take archive: Archive, folder: Path) {
  proved require archive.decoder.blocks_read == 0

  // Nothing appears in the folder until all of the input has been decoded.
  claim before io.rename_new(_, _, _) { write_files returned _ }

  // It only writes to files that it has made, and only `remove_unfinished` removes any.
  claim never uses files except [
    files.read,
    io.make_folders,
    io.lock,
    io.create_new,
    io.File.add,
    io.File.sync,
    io.rename_new,
    io.sync,
    io.remove_folder_if_empty,
    remove_unfinished,
  ]

  io.make_folders(folder)
  _lock = io.lock("{folder}/")
  staging: Path = "{folder}/{staging_name}"
  io.make_folders(staging)
  {
    remove_unfinished(staging)  // A run that was killed may have left some.
    write_files(edit archive, staging)

    // The timeline goes last, so a folder that has it is complete.
    publish(track_files(archive.meeting()) + [timeline_name], staging, folder)
  } catch e {
    as_cleanup(() => clear_away(staging))
    fail e
  }

  clear_away(staging)
}

fn staged(name: Str, staging: Path) -> Path {
  file_name = "{name}{unfinished}"
  "{staging}/{file_name}"
}

fn clear_away(staging: Path) {
  remove_unfinished(staging)
  _ = io.remove_folder_if_empty(staging)
}

// Any other file there is someone else's.
fn remove_unfinished(staging: Path) {
  for name in io.list_names(staging) {
    if name.ends_with(unfinished) { io.remove("{staging}/{name}", durable: false) }
  }
}

// It replaces nothing, but accepts a file that's already right, so that a second run can finish the
// work of one that was killed here.
fn publish(names: [Text], staging: Path, folder: Path) {
  var missing = List<Str>()
  for name in names {
    if not io.exists("{folder}/{name}") {
      missing.push(name)
    } else if not has_same_bytes(io.open(staged(name, staging)), "{folder}/{name}") {
      fail io.error("{folder}/{name}", :exists)
    }
  }

  // The files' bytes are synced already. Their names are synced together, the tracks' first.
  for name in missing {
    if name == timeline_name { io.sync(folder) }
    io.rename_new(staged(name, staging), "{folder}/{name}", durable: false)
  }

  io.sync(folder)
}

fn has_same_bytes(file: io.File, path: Path) -> Bool {
  size = file.size()
  if io.stat(path)?.size != size { return false }

  other = io.open(path)
  for at in 0..size by compared_bytes {
    count = min(compared_bytes, size - at)
    if file.read_exact(at, count) != other.read_exact(at, count) { return false }
  }

  true
}

// The numbers keep the tracks in order, and apart if they have the same name.
fn track_files(meeting: Meeting) -> List<Text> {
  digits = "{meeting.tracks.size}".size
  List.filled_by(
    meeting.tracks.size,
    i => "{(i + 1).zero_pad(digits)}-{meeting.tracks[i].name}.wav",
  )
}

fn write_files(edit archive: Archive, staging: Path) {
  proved require archive.decoder.blocks_read == 0
  claim if succeeds { TrackFile.finish.calls.size == archive.meeting().tracks.size }

  meeting = archive.meeting()
  var files = List<TrackFile>()
  for i, name in track_files(meeting) {
    files.push(TrackFile(staged(name, staging), meeting.sample_rate, meeting.tracks[i].length))
  }

  var player = Player(meeting), timeline = Timeline()
  while archive.next_block() is some(block) {
    invariant archive.meeting() == meeting and player.meeting == meeting
    invariant player.blocks_played == archive.decoder.blocks_read
    invariant timeline.seats.size == frames_in(archive.decoder.blocks_read, meeting)
    invariant files.size == meeting.tracks.size and every i, track in meeting.tracks {
      files[i].missing
        == track.length
          - meeting.samples_before(track, frames_in(archive.decoder.blocks_read, meeting))
    }

    add_samples(player.play(block), edit files)
    timeline.add_block(block)
  }

  for file in files { file.finish() }
  write_text(staged(timeline_name, staging), timeline.csv(meeting))
}

// If it's killed, `io.save` leaves a file whose name `remove_unfinished` wouldn't know.
fn write_text(path: Path, text: Str) {
  file = io.create_new(path, replacing: none)
  file.add(text)
  file.sync()
}

fn add_samples(tracks: [List<i16>], edit files: [TrackFile]) {
  require tracks.size == files.size
  claim if succeeds {
    every i, file in files { file.missing == (old files)[i].missing - tracks[i].size }
  }

  for i, samples in tracks { files[i].add(samples) }
}

// A WAV file that's being written, and how many more samples its header promises.
type TrackFile { file: io.File, missing: Int }

fn TrackFile.new(path: Path, sample_rate: SampleRate, length: Length) -> TrackFile {
  claim if succeeds { result.missing == length }

  file = io.create_new(path, replacing: none)
  file.add(wav.header(sample_rate, length))
  TrackFile { file, missing: length }
}

fn TrackFile.add(edit self, samples: [i16]) {
  @file.add(wav.to_bytes(samples))
  @missing -= samples.size
}

fn TrackFile.finish(self) {
  // Every track is exported at exactly its length.
  proved require @missing == 0

  @file.sync()
}
