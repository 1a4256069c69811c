// `huddle encode`: what it writes, and what it leaves alone.
import crc
import sim
import server/scenarios {
  CommandResult, check_all_or_nothing, check_concurrent, read_file, read_file_bytes, run_command,
  write_file,
}
import ../container
import ../helpers/in_memory
import ../helpers/signals { vowel }
import ../helpers/tables { conversation, trial }
import ../helpers/wavs { mono_file }
import ../main { expect_encoded, refusal, run_encode, with_table }

with scenarios

test "encode writes a file that fits the rate" {
  with_table(conversation(), table => {
    file = expect_encoded(table, "-r 12")
    expect 8 * file.size <= 12 * 610
    expect in_memory.blocks_of(file).0.tracks.map(track => "{track.name} {track.length}")
      == ["anna 555", "bo 610"]
    for i, track in in_memory.decoded(file) { expect signals.snr(table.tracks[i], track) > 25.0 }
  })
}

// The sizes and checksums are of the files that the build before `--speech` wrote.
test "a plain encoding has the bytes that it always had" {
  with_table(trial(), table => {
    (rate, size, checksum) =
      each((9, 9170, 0x6e2e_3f8e), (24, 24_301, 0xccad_03a4), (60, 27_645, 0x5355_212e))
    file = expect_encoded(table, "--rate {rate}")
    expect file.size == size and crc.crc32(0, file) == checksum
  })
}

test "encode says what's wrong, and writes nothing" {
  with_table(conversation(), table => {
    write_file("fast.wav", mono_file([1], 8000))
    write_file("empty.wav", mono_file([], 1000))
    write_file("notes.txt", "the minutes of the meeting")
    expect run_command("encode x.wav -r 12 -o m") == refusal(`"x.wav": no such file or folder`)
    expect run_command("encode notes.txt -r 12 -o m") == refusal(`"notes.txt": it isn't a WAV file`)
    expect run_command("encode empty.wav -r 12 -o m") == refusal("the tracks have no samples")
    expect run_command("encode bo.wav fast.wav -r 12 -o m")
      == refusal(`"fast.wav": its sample rate is 8000 Hz, but the first file's is 1000`)
    expect run_encode(table, "-r 5")
      == refusal("the rate is too low: these tracks need at least 6 kbit/s")
    expect run_command("encode {"bo.wav ".repeat(256)}-r 999 -o m")
      == refusal("there are 256 tracks, but a file holds at most 255")
    expect run_command("encode bo.wav -r 0 -o m").exit_code == 2
    expect read_file_bytes("m") is none
  })
}

test "encode replaces its own kind of file, but never a recording" {
  with_table(conversation(), table => {
    for _ in 0..2 {
      expect run_command("encode bo.wav -r 12 -o m") == CommandResult {}
    }

    expect run_command("encode {each("anna.wav", "bo.wav")} -r 12 -o bo.wav")
      == refusal(`"bo.wav": it exists, and isn't a huddle file, so it was left alone`)
    expect read_file_bytes("bo.wav") == table.recording(1)
  })
}

test "encode replaces an empty file, but no other file that's too short to be its own" {
  with_table(conversation(), _ => {
    start = container.signature[..each(0..container.signature.size)]
    write_file("m", start)
    expect run_command("encode bo.wav -r 12 -o m").exit_code == if start == "" { 0 } else { 1 }
    expect (read_file_bytes("m") == start.bytes) == (start != "")
  })
}

test "whatever fails, encode leaves a whole file or none" {
  with_table(conversation(), _ => check_all_or_nothing("encode anna.wav bo.wav -r 12 -o m"))
}

test "of two encodes to one file, one wins" {
  with_table(
    conversation(),
    _ => check_concurrent("encode anna.wav -r 12 -o m", "encode bo.wav -r 9 -o m"),
  )
}

// Another program acts just before the command's file operation with this number. It returns how
// the command ended, or none if it had finished by then.
fn disturbed_at(operation: Size, command: Str, act: concurrent fn()) -> CommandResult? {
  (ended, acted) =
    sim.pause_at_file_operation(operation, 1m, () => run_command(command), _ => act())
  if acted is none { none } else { ended }
}

// Another program saves a recording as encode's output at that operation. It returns whether the
// recording is kept, or none if encode had finished by then.
fn keeps_recording_saved_at(operation: Size) -> Bool? {
  (path, recording) = ("m-{operation}", mono_file([1, 2, 3], 1000))
  command = "encode anna.wav bo.wav -r 12 -o {path}"
  _ = try disturbed_at(operation, command, () => write_file(path, recording))
  read_file_bytes(path) == recording
}

test "encode keeps a recording that's saved as its output while it works" {
  with_table(conversation(), _ => {
    expect keeps_recording_saved_at(18) == true  // It's reading the samples then.
  })
}

test "only the last steps of a save can replace a recording that has just arrived" {
  with_table(conversation(), _ => {
    var kept = List<Bool>()
    while keeps_recording_saved_at(kept.size + 1) is some(is_kept) { kept.push(is_kept) }

    // Those are the write of its buffer, its sync and its rename, which can't check what it
    // replaces.
    expect kept.count(is_kept => not is_kept) <= 3
  })
}

fn success_with(anna: [u8], command: Str) -> (CommandResult, List<u8>?) {
  write_file("anna.wav", anna)
  expect run_command(command) == CommandResult {}
  (CommandResult {}, read_file_bytes("m"))
}

test "whenever an input is overwritten, encode saves one recording whole or nothing" {
  with_table(conversation(), table => {
    command = "encode {each("bo.wav anna.wav --speech", "anna.wav bo.wav")} -r 12 -o m"
    other = mono_file(vowel(3, each(555, 600)), 1000)
    whole = [success_with(table.recording(0), command), success_with(other, command)]
    var operation: Size = 1
    loop {
      write_file("anna.wav", table.recording(0))
      write_file("m", "HUDDLE1\nearlier")
      scenarios.wait(1s)
      ended = disturbed_at(operation, command, () => write_file("anna.wav", other)) else break
      if not whole.has((ended, read_file_bytes("m"))) {
        expect ended == refusal(`"anna.wav": it has changed since it was read`)
        expect read_file("m") == "HUDDLE1\nearlier"
      }

      operation += 1
    }
  })
}
