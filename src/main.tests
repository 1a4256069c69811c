// These tests run the real main on a simulated machine.
import crc
import sim
import server/scenarios {
  CommandResult, check_all_or_nothing, check_concurrent, main_host, read_file, read_file_bytes,
  run_command, start_command, write_file,
}
import ./container
import ./helpers/in_memory
import ./helpers/meetings { lengths_of, meeting_of }
import ./helpers/signals { heard, mixed, silence, vowel }
import ./helpers/tables { Table, conversation, sale, trial }
import ./helpers/tags { hello_list, hello_tag }
import ./helpers/wavs { mono_file }
import ./wav

with scenarios

fn with_machine(scene: fn()) { scenarios.run(main, autostart: false, scene) }

// The machine starts with a WAV file for each seat, such as anna.wav.
fn with_table(table: Table, scene: fn(Table)) {
  with_machine(() => {
    for seat, name in table.names { write_file("{name}.wav", table.recording(seat)) }
    scene(table)
  })
}

// Encodes all of the table's files as the file "m".
fn run_encode(table: Table, options: Str) -> CommandResult {
  files = table.names.map(name => "{name}.wav").join(" ")
  run_command("encode {files} {options} --out m")
}

// The same, where it has to succeed. It returns the bytes of "m".
fn encoded(table: Table, options: Str) -> List<u8> {
  expect run_encode(table, options) == CommandResult {}
  read_file_bytes("m") else panic("it was written")
}

fn refusal(message: Str) -> CommandResult {
  CommandResult { exit_code: 1, stderr: "huddle: {message}\n" }
}

test "encode writes a file that fits the rate" {
  with_table(conversation(), table => {
    file = encoded(table, "-r 12")
    expect 8 * file.size <= 12 * 610
    expect in_memory.blocks_of(file).0.tracks.map(track => "{track.name} {track.length}")
      == ["anna 555", "bo 610"]
    for i, track in in_memory.decoded(file) { expect signals.snr(table.tracks[i], track) > 25.0 }
  })
}

test "encode says what's wrong, and writes nothing" {
  with_table(conversation(), table => {
    write_file("fast.wav", mono_file([1], 8000))
    write_file("empty.wav", mono_file([], 1000))
    write_file("notes.txt", "the minutes of the meeting")
    expect run_command("encode x.wav -r 12 -o m") == refusal(`"x.wav": no such file or folder`)
    expect run_command("encode notes.txt -r 12 -o m") == refusal(`"notes.txt": it isn't a WAV file`)
    expect run_command("encode empty.wav -r 12 -o m") == refusal("the tracks have no samples")
    expect run_command("encode bo.wav fast.wav -r 12 -o m")
      == refusal(`"fast.wav": its sample rate is 8000 Hz, but the first file's is 1000`)
    expect run_encode(table, "-r 5")
      == refusal("the rate is too low: these tracks need at least 6 kbit/s")
    expect run_command("encode {"bo.wav ".repeat(256)}-r 999 -o m")
      == refusal("there are 256 tracks, but a file holds at most 255")
    expect run_command("encode bo.wav -r 0 -o m").exit_code == 2
    expect read_file_bytes("m") is none
  })
}

test "encode replaces its own kind of file, but never a recording" {
  with_table(conversation(), table => {
    for _ in 0..2 {
      expect run_command("encode bo.wav -r 12 -o m") == CommandResult {}
    }

    expect run_command("encode {each("anna.wav", "bo.wav")} -r 12 -o bo.wav")
      == refusal(`"bo.wav": it exists, and isn't a huddle file, so it was left alone`)
    expect read_file_bytes("bo.wav") == table.recording(1)
  })
}

test "encode replaces an empty file, but no other file that's too short to be its own" {
  with_table(conversation(), _ => {
    start = container.signature[..each(0..container.signature.size)]
    write_file("m", start)
    expect run_command("encode bo.wav -r 12 -o m").exit_code == if start == "" { 0 } else { 1 }
    expect (read_file_bytes("m") == start.bytes) == (start != "")
  })
}

// Another program saves a recording as encode's output at that operation. It returns whether the
// recording is kept, or none if encode had finished by then.
fn keeps_recording_saved_at(operation: Size) -> Bool? {
  (path, recording) = ("m-{operation}", mono_file([1, 2, 3], 1000))
  command = "encode anna.wav bo.wav -r 12 -o {path}"
  _ = try disturbed_at(operation, command, () => write_file(path, recording))
  read_file_bytes(path) == recording
}

test "encode keeps a recording that's saved as its output while it works" {
  with_table(conversation(), _ => {
    expect keeps_recording_saved_at(18) == true  // It's reading the samples then.
  })
}

test "only the last steps of a save can replace a recording that has just arrived" {
  with_table(conversation(), _ => {
    var kept = List<Bool>()
    while keeps_recording_saved_at(kept.size + 1) is some(is_kept) { kept.push(is_kept) }

    // Those are the write of its buffer, its sync and its rename, which can't check what it
    // replaces.
    expect kept.count(is_kept => not is_kept) <= 3
  })
}

test "whatever fails, encode leaves a whole file or none" {
  with_table(conversation(), _ => check_all_or_nothing("encode anna.wav bo.wav -r 12 -o m"))
}

test "whatever fails in either of its two readings, --speech leaves a whole file or none" {
  with_table(
    conversation(),
    _ => check_all_or_nothing("encode anna.wav bo.wav -r 12 --speech -o m"),
  )
}

test "of two encodes to one file, one wins" {
  with_table(
    conversation(),
    _ => check_concurrent("encode anna.wav -r 12 -o m", "encode bo.wav -r 9 -o m"),
  )
}

// The files in the folder that the tests decode into.
fn exported() -> List<Text> {
  var names = List<Text>()
  main_host().edit_disk(disk => { names = disk.files.keys() })
  names.filter_map(name => name.cut_text("out/").1.map(rest => "{rest}")).sorted()
}

test "decode exports each track and the timeline" {
  with_table(conversation(), table => {
    file = encoded(table, "-r 12")
    expect run_command("decode m -o out") == CommandResult {}
    expect exported() == ["1-anna.wav", "2-bo.wav", "timeline.csv"]
    expect read_file("out/timeline.csv")
      == "start,end,track,name\n0.000,0.300,1,anna\n0.300,0.610,2,bo\n"

    tracks = in_memory.decoded(file)
    expect read_file_bytes("out/1-anna.wav") == mono_file(tracks[0], 1000)
    expect read_file_bytes("out/2-bo.wav") == mono_file(tracks[1], 1000)
  })
}

test "decode exports nothing from a damaged file" {
  with_table(conversation(), table => {
    var file = encoded(table, "-r 12")
    write_file("cut.huddle", file[..file.size - 1])
    file[file.size - 9] ^= 4
    write_file("bad.huddle", file)
    expect run_command("decode bo.wav -o out") == refusal(`"bo.wav": it isn't a huddle file`)
    expect run_command("decode cut.huddle -o out") == refusal(`"cut.huddle": it's cut short`)
    expect run_command("decode bad.huddle -o out")
      == refusal(`"bad.huddle": it's damaged: a size or a checksum is wrong`)
    expect exported() == []
  })
}

test "decode exports nothing from a forged frame, even if its checksum is right" {
  with_table(conversation(), table => {
    var chain = container.Chain()
    header = chain.wrap_header(meeting_of(lengths_of(table.tracks), 1000))
    write_file("forged", header + chain.wrap([0, 0, 0, 0]))  // Both tracks are copies.
    expect run_command("decode forged -o out")
      == refusal(`"forged": it's damaged: a frame's leader isn't coded directly`)
    expect exported() == []
  })
}

test "decode replaces nothing" {
  with_table(conversation(), table => {
    _ = encoded(table, "-r 12")
    original = table.recording(each(0, 1))
    write_file("out/2-bo.wav", original)
    expect run_command("decode m -o out") == refusal(`"out/2-bo.wav": it already exists`)
    expect exported() == ["2-bo.wav"] and read_file_bytes("out/2-bo.wav") == original
  })
}

test "a decode that fails keeps its input, even in the staging folder" {
  with_table(conversation(), table => {
    file = encoded(table, "-r 12")
    cut = file[..100]
    write_file("out/huddle-unfinished/m", cut)
    expect run_command("decode out/huddle-unfinished/m -o out")
      == refusal(`"out/huddle-unfinished/m": it's cut short`)
    expect read_file_bytes("out/huddle-unfinished/m") == cut
  })
}

test "no run costs a recording, wherever it's kept and however the run ends" {
  with_table(conversation(), table => {
    file = encoded(table, "-r 12")
    write_file("cut", file[..100])
    folder = each("out", "out/huddle-unfinished", "out/huddle-unfinished/monday")
    path = "{folder}/{each("mine.wav", "1-anna.wav", "timeline.csv", "huddle-unfinished")}"
    recording = mono_file([1, 2, 3], 1000)
    write_file(path, recording)
    for command in ["decode cut -o out", "decode m -o out", "encode bo.wav -r 12 -o {path}"] {
      _ = run_command(command)
      expect read_file_bytes(path) == recording
    }
  })
}

test "decode clears away what a killed decode of another file left" {
  with_table(conversation(), table => {
    _ = encoded(table, "-r 12")
    write_file("out/huddle-unfinished/1-cy.wav.unfinished", "RIFF")
    expect run_command("decode m -o out") == CommandResult {}
    expect exported() == ["1-anna.wav", "2-bo.wav", "timeline.csv"]
  })
}

test "two decodes into one folder take turns" {
  with_table(conversation(), table => {
    _ = encoded(table, "-r 12")
    expect run_command("encode bo.wav -r 9 -o other") == CommandResult {}
    check_concurrent("decode m -o out", "decode other -o out")
  })
}

test "whatever fails, decode can be run again" {
  with_table(conversation(), table => {
    _ = encoded(table, "-r 12")
    check_all_or_nothing("decode m -o out", reads: ["--help"])
  })
}

test "inspect lists every track in every frame" {
  with_table(conversation(), table => {
    _ = encoded(table, "-r 7")
    listed = run_command("inspect m")
    rows = listed.stdout.lines()
    expect listed.exit_code == 0 and rows.size == 1 + 2 * 31
    expect rows[..3] == [
      "start,track,role,bits,source,delay,gain", "0.000,1,leader,2,,,", "0.000,2,copy,0,1,5,0.125",
    ]
  })
}

test "a reader that goes away ends inspect with 141" {
  with_table(conversation(), table => {
    _ = encoded(table, "-r 12")
    process = start_command("inspect m")
    process.close_output()
    expect process.wait_for_exit(1m) == 141
  })
}

// The sizes and checksums are of the files that the build before `--speech` wrote.
test "a plain encoding has the bytes that it always had" {
  with_table(trial(), table => {
    (rate, size, checksum) =
      each((9, 9170, 0x6e2e_3f8e), (24, 24_301, 0xccad_03a4), (60, 27_645, 0x5355_212e))
    file = encoded(table, "--rate {rate}")
    expect file.size == size and crc.crc32(0, file) == checksum
  })
}

// The sizes and checksums are of the files that the build before `--leader-bits` wrote. That build
// didn't go by treble, so a meeting with low sounds may have other leaders and bytes than it had.
test "with --speech, a meeting with no low sounds encodes to known bytes" {
  with_table(trial(), table => {
    (options, size, checksum) = each(
      ("--rate 9", 9168, 0x1d4b_7e92),
      ("--rate 24", 24_274, 0x2eeb_a712),
      ("--rate 60 --trim 2=-6", 27_701, 0x4d15_1ddd),
    )

    file = encoded(table, "--speech {options}")
    expect file.size == size and crc.crc32(0, file) == checksum
  })
}

fn talk_time(rows: [Str]) -> CommandResult {
  CommandResult { stdout: "track,name,seconds,percent,turns,longest\n{rows.join("\n")}\n" }
}

test "talk finds no pauses in a plain encoding, where the fan leads" {
  with_table(trial(), table => {
    _ = encoded(table, "--rate 24")
    expect run_command("talk m") == talk_time([
      "1,anna,0.000,0,0,0.000", "2,bo,3.840,47,4,1.400", "3,cy,4.340,53,3,3.000", "0,,0.000,,,",
    ])
  })
}

test "talk prints nothing from a damaged file, even if only its end is wrong" {
  with_table(conversation(), table => {
    var file = encoded(table, "-r 12")
    write_file("cut.huddle", "HUDDLE1\n")
    write_file("long.huddle", file + [0])
    file[file.size - 9] ^= 4
    write_file("bad.huddle", file)
    expect run_command("talk cut.huddle") == refusal(`"cut.huddle": it's cut short`)
    expect run_command("talk long.huddle")
      == refusal(`"long.huddle": there's more data after the end of the recording`)
    expect run_command("talk bad.huddle")
      == refusal(`"bad.huddle": it's damaged: a size or a checksum is wrong`)
  })
}

test "with --speech, the fan never leads and pauses aren't talk" {
  with_table(trial(), table => {
    _ = encoded(table, "--rate 24 --speech")
    expect run_command("talk m") == talk_time([
      "1,anna,0.000,0,0,0.000", "2,bo,4.320,100,2,3.420", "3,cy,0.000,0,0,0.000", "0,,3.860,,,",
    ])
  })
}

test "the timeline has a row for each pause, where inspect still shows a leader" {
  with_table(trial(), table => {
    _ = encoded(table, "--rate 24 --speech")
    expect run_command("decode m -o out") == CommandResult {}
    expect read_file("out/timeline.csv") == """
      start,end,track,name
      0.000,0.200,0,
      0.200,2.200,2,bo
      2.200,2.700,0,
      2.700,3.620,2,bo
      3.620,6.620,0,
      6.620,8.020,2,bo
      8.020,8.180,0,

      """
    listed = run_command("inspect m").stdout
    expect ["0.000,1", "2.200,2", "8.160,2"].all(cells => listed.contains("\n{cells},leader,"))
  })
}

test "a trim gives the lead back from a microphone that's turned up" {
  with_table(trial(), table => {
    _ = encoded(table, "--rate 24 --speech --trim 2=-6")
    expect run_command("talk m") == talk_time([
      "1,anna,3.240,75,2,3.420", "2,bo,1.080,25,1,0.800", "3,cy,0.000,0,0,0.000", "0,,3.860,,,",
    ])
  })
}

// At a lower rate, a trim that lets a quiet microphone lead can make its copies quieter.
test "with bits to spare, trimmed tracks come back exactly" {
  with_table(conversation(), table => {
    file = encoded(table, "-r 999 --speech --trim 1=40,2=-40")
    expect in_memory.decoded(file) == table.tracks
  })
}

test "a wrong trim is a wrong command line, and nothing is written" {
  with_table(trial(), table => {
    options = each(
      "--speech --trim 2=-6,4=3",
      "--speech --trim 2=-6,2=3",
      "--speech --trim 2=41",
      "--speech --trim 2",
      "--speech --trim=",
      "--trim --speech",
      "--trim 2=-6",
    )

    refused = run_encode(table, "--rate 24 {options}")
    expect refused.exit_code == 2 and refused.stdout == "" and refused.stderr.contains("--trim")
    expect read_file_bytes("m") is none
  })
}

test "--leader-bits pays the leader first, even in silence" {
  with_table(sale(), table => {
    _ = encoded(table, "--rate 15 --leader-bits 8")
    listed = run_command("inspect m")
    expect listed.exit_code == 0
    expect listed.stdout == """
      start,track,role,bits,source,delay,gain
      0.000,1,leader,8,,,
      0.000,2,copy,0,1,0,0.000
      0.020,1,leader,8,,,
      0.020,2,copy,0,1,2,0.246
      0.040,1,leader,8,,,
      0.040,2,copy,0,1,2,0.246
      0.060,1,leader,8,,,
      0.060,2,copy,0,1,2,0.539
      0.080,1,leader,8,,,
      0.080,2,copy,0,1,10,0.535
      0.100,1,copy,0,2,2,0.223
      0.100,2,leader,8,,,
      0.120,1,copy,0,2,2,0.242
      0.120,2,leader,8,,,
      0.140,1,copy,0,2,0,0.000
      0.140,2,leader,8,,,

      """
  })
}

test "--leader-bits holds in pauses, and what's left is shared" {
  with_table(sale(), table => {
    _ = encoded(table, "--rate 100 --speech --leader-bits 16")
    listed = run_command("inspect m")
    expect listed.exit_code == 0
    expect listed.stdout == """
      start,track,role,bits,source,delay,gain
      0.000,1,leader,16,,,
      0.000,2,copy,0,1,0,0.000
      0.020,1,leader,16,,,
      0.020,2,direct,14,,,
      0.040,1,leader,16,,,
      0.040,2,direct,14,,,
      0.060,1,leader,16,,,
      0.060,2,direct,15,,,
      0.080,1,leader,16,,,
      0.080,2,direct,15,,,
      0.100,1,direct,13,,,
      0.100,2,leader,16,,,
      0.120,1,direct,13,,,
      0.120,2,leader,16,,,
      0.140,1,copy,0,2,0,0.000
      0.140,2,leader,16,,,

      """
    expect run_command("talk m")
      == talk_time(["1,seller,0.080,67,0,0.000", "2,customer,0.040,33,0,0.000", "0,,0.040,,,"])
  })
}

test "--leader-bits changes neither the timeline nor talk time" {
  with_table(trial(), table => {
    options = each("--rate 24", "--rate 24 --speech", "--rate 24 --speech --trim 2=-6")
    _ = encoded(table, options)
    expect run_command("decode m -o without") == CommandResult {}
    talk_without = run_command("talk m")

    _ = encoded(table, "{options} --leader-bits {each(2, 16)}")
    expect run_command("decode m -o with") == CommandResult {}
    expect read_file("with/timeline.csv") == read_file("without/timeline.csv")
    expect run_command("talk m") == talk_without
  })
}

test "a rate that can't pay for --leader-bits is refused, and an earlier file is kept" {
  with_table(sale(), table => {
    too_low = refusal("the rate is too low: these tracks need at least 15 kbit/s")
    expect run_encode(table, "--rate 14 --leader-bits 8") == too_low
    expect read_file_bytes("m") is none

    earlier = encoded(table, "--rate 14")
    expect run_encode(table, "--rate 14 --leader-bits 8") == too_low
    expect read_file_bytes("m") == earlier
  })
}

test "a wrong --leader-bits is a wrong command line, and nothing is written" {
  with_table(sale(), table => {
    value = each(" 1", " 17", " 4.5", " 0", " -3", " five", " 18446744073709551621", "=", "")
    refused = run_encode(table, "--rate 100 --leader-bits{value}")
    expect refused.exit_code == 2 and refused.stdout == ""
    expect refused.stderr.contains("--leader-bits")
    expect read_file_bytes("m") is none
  })
}

fn expect_mismatch(name: Str, file: [u8]) {
  write_file(name, file)
  expect run_command("encode {name} --rate 100 --out m")
    == refusal("\"{name}\": its header doesn't match its samples")
  expect read_file_bytes("m") is none
}

test "a dead recorder's file is refused, though its next samples look like a chunk" {
  with_machine(() => {
    unstated = [0x3030, 0x2030, 368, 0] + vowel(2, 140) + silence(124)
    expect_mismatch("died.wav", mono_file(vowel(1, 42), 1050) + wav.to_bytes(unstated))
  })
}

test "a recording or bare samples after a tag are refused" {
  with_machine(() => {
    tagged = mono_file(vowel(1, 147), 1050) + hello_tag
    expect_mismatch("joined.wav", tagged + mono_file(vowel(2, 147), 1050))
    expect_mismatch("bare.wav", tagged + wav.to_bytes(vowel(1, 147)))
  })
}

test "whole recordings with tags, chunks and padding encode as they do without" {
  with_machine(() => {
    (first, second) =
      (mono_file(vowel(1, 147), 1050), mono_file(heard(vowel(1, 147), 0, 0.4), 1050))
    write_file("tagged.wav", first)
    write_file("listed.wav", second)
    expect run_command("encode tagged.wav listed.wav --rate 100 --out plain") == CommandResult {}

    zeros = List.filled(20, u8(0))
    write_file("tagged.wav", concat([first, hello_tag, zeros, "TAGhello".pad_end(128)]))
    write_file("listed.wav", second + hello_list + hello_tag + zeros)
    expect run_command("encode tagged.wav listed.wav --rate 100 --out m") == CommandResult {}
    expect read_file_bytes("m") == read_file_bytes("plain")
    expect run_command("talk m")
      == talk_time(["1,tagged,0.140,100,0,0.000", "2,listed,0.000,0,0,0.000", "0,,0.000,,,"])
    expect run_command("encode tagged.wav listed.wav --rate 23 --leader-bits 16 --out none")
      == refusal("the rate is too low: these tracks need at least 24 kbit/s")
  })
}

// Another program acts just before the command's file operation with this number. It returns how
// the command ended, or none if it had finished by then.
fn disturbed_at(operation: Size, command: Str, act: concurrent fn()) -> CommandResult? {
  (ended, acted) =
    sim.pause_at_file_operation(operation, 1m, () => run_command(command), _ => act())
  if acted is none { none } else { ended }
}

fn success_with(anna: [u8], command: Str) -> (CommandResult, List<u8>?) {
  write_file("anna.wav", anna)
  expect run_command(command) == CommandResult {}
  (CommandResult {}, read_file_bytes("m"))
}

test "whenever an input is overwritten, encode saves one recording whole or nothing" {
  with_table(conversation(), table => {
    command = "encode {each("bo.wav anna.wav --speech", "anna.wav bo.wav")} -r 12 -o m"
    other = mono_file(vowel(3, each(555, 600)), 1000)
    whole = [success_with(table.recording(0), command), success_with(other, command)]
    var operation: Size = 1
    loop {
      write_file("anna.wav", table.recording(0))
      write_file("m", "HUDDLE1\nearlier")
      scenarios.wait(1s)
      ended = disturbed_at(operation, command, () => write_file("anna.wav", other)) else break
      if not whole.has((ended, read_file_bytes("m"))) {
        expect ended == refusal(`"anna.wav": it has changed since it was read`)
        expect read_file("m") == "HUDDLE1\nearlier"
      }

      operation += 1
    }
  })
}

test "a rumble isn't talk, though a voice that's no louder is" {
  with_machine(() => {
    voice = silence(4100) + vowel(1, 3280, 50.0) + silence(4920)
    rumble = signals.rumble(2, voice.size, 0.003, 60.0)
    write_file("anna.wav", mono_file(mixed(voice, signals.noise(3, voice.size, 1)), 8200))
    write_file("dee.wav", mono_file(mixed(rumble, signals.noise(4, voice.size, 1)), 8200))
    expect run_command("encode anna.wav dee.wav --rate 48 --speech --out m") == CommandResult {}
    expect run_command("talk m")
      == talk_time(["1,anna,0.400,100,1,0.400", "2,dee,0.000,0,0,0.000", "0,,1.100,,,"])
  })
}
