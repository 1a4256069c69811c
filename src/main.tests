// These tests run the real main on a simulated machine.
import crc
import sim
import server/scenarios {
  CommandResult, check_all_or_nothing, check_concurrent, main_host, read_file, read_file_bytes,
  run_command, start_command, write_file,
}
import ./container
import ./recordings
import ./sounds { heard, mixed, silence, speech }
import ./wav

fn wav_of(samples: [i16], sample_rate: Int = 1000) -> List<u8> {
  wav.header(sample_rate, samples.size) + wav.to_bytes(samples)
}

// Anna speaks for 0.3 seconds, and then Bo does. Her recorder stops a little early.
fn conversation() -> List<List<i16>> {
  anna = speech(1, 300) + silence(310)
  bo = silence(300) + speech(2, 310)
  [mixed(anna, heard(bo, 5, 0.125))[..555], mixed(heard(anna, 5, 0.125), bo)]
}

fn with_recordings(scene: fn()) {
  scenarios.run(main, autostart: false, () => {
    write_file("anna.wav", wav_of(conversation()[0]))
    write_file("bo.wav", wav_of(conversation()[1]))
    scene()
  })
}

fn refusal(message: Str) -> CommandResult {
  CommandResult { exit_code: 1, stderr: "huddle: {message}\n" }
}

test "encode writes a file that fits the rate" with scenarios {
  with_recordings(() => {
    expect run_command("encode anna.wav bo.wav -r 12 -o m") == CommandResult {}
    file = read_file_bytes("m") else panic("it was written")
    expect 8 * file.size <= 12 * 610
    expect recordings.blocks_of(file).0.tracks.map(track => "{track.name} {track.length}")
      == ["anna 555", "bo 610"]
    for i, track in recordings.decoded(file) { expect sounds.snr(conversation()[i], track) > 25.0 }
  })
}

test "encode says what's wrong, and writes nothing" with scenarios {
  with_recordings(() => {
    write_file("fast.wav", wav_of([1], 8000))
    write_file("empty.wav", wav_of([]))
    write_file("notes.txt", "the minutes of the meeting")
    expect run_command("encode x.wav -r 12 -o m") == refusal(`"x.wav": no such file or folder`)
    expect run_command("encode notes.txt -r 12 -o m") == refusal(`"notes.txt": it isn't a WAV file`)
    expect run_command("encode empty.wav -r 12 -o m") == refusal("the tracks have no samples")
    expect run_command("encode bo.wav fast.wav -r 12 -o m")
      == refusal(`"fast.wav": its sample rate is 8000 Hz, but the first file's is 1000`)
    expect run_command("encode anna.wav bo.wav -r 5 -o m")
      == refusal("the rate is too low: these tracks need at least 6 kbit/s")
    expect run_command("encode {"bo.wav ".repeat(256)}-r 999 -o m")
      == refusal("there are 256 tracks, but a file holds at most 255")
    expect run_command("encode bo.wav -r 0 -o m").exit_code == 2
    expect read_file_bytes("m") is none
  })
}

test "encode replaces its own kind of file, but never a recording" with scenarios {
  with_recordings(() => {
    for _ in 0..2 {
      expect run_command("encode bo.wav -r 12 -o m") == CommandResult {}
    }

    expect run_command("encode {each("anna.wav", "bo.wav")} -r 12 -o bo.wav")
      == refusal(`"bo.wav": it exists, and isn't a huddle file, so it was left alone`)
    expect read_file_bytes("bo.wav") == wav_of(conversation()[1])
  })
}

test "encode replaces an empty file, but no other file that's too short to be its own"
    with scenarios {
  with_recordings(() => {
    start = container.signature[..each(0..container.signature.size)]
    write_file("m", start)
    expect run_command("encode bo.wav -r 12 -o m").exit_code == if start == "" { 0 } else { 1 }
    expect (read_file_bytes("m") == start.bytes) == (start != "")
  })
}

// Another program saves a recording as encode's output, just before encode's file operation with
// this number. It returns whether the recording is kept, or none if encode had finished by then.
fn keeps_recording_saved_at(operation: Size) -> Bool? {
  (path, recording) = ("m-{operation}", wav_of([1, 2, 3]))
  (_, saved) = sim.pause_at_file_operation(
    operation,
    1m,
    () => run_command("encode anna.wav bo.wav -r 12 -o {path}"),
    _ => write_file(path, recording),
  )

  if saved is none { return none }
  read_file_bytes(path) == recording
}

test "encode keeps a recording that's saved as its output while it works" with scenarios {
  with_recordings(() => {
    expect keeps_recording_saved_at(18) == true  // It's reading the samples then.
  })
}

test "only the last steps of a save can replace a recording that has just arrived" with scenarios {
  with_recordings(() => {
    var kept = List<Bool>()
    while keeps_recording_saved_at(kept.size + 1) is some(is_kept) { kept.push(is_kept) }

    // Those are the write of its buffer, its sync and its rename, which can't check what it
    // replaces.
    expect kept.count(is_kept => not is_kept) <= 3
  })
}

test "whatever fails, encode leaves a whole file or none" with scenarios {
  with_recordings(() => check_all_or_nothing("encode anna.wav bo.wav -r 12 -o m"))
}

test "whatever fails in either of its two readings, --speech leaves a whole file or none"
    with scenarios {
  with_recordings(() => check_all_or_nothing("encode anna.wav bo.wav -r 12 --speech -o m"))
}

test "of two encodes to one file, one wins" with scenarios {
  with_recordings(() => check_concurrent("encode anna.wav -r 12 -o m", "encode bo.wav -r 9 -o m"))
}

fn encode_conversation() {
  expect run_command("encode anna.wav bo.wav -r 12 -o m") == CommandResult {}
}

// The files in the folder that the tests decode into.
fn exported() -> List<Text> {
  var names = List<Text>()
  main_host().edit_disk(disk => { names = disk.files.keys() })
  names.filter_map(name => name.cut_text("out/").1.map(rest => "{rest}")).sorted()
}

test "decode exports each track and the timeline" with scenarios {
  with_recordings(() => {
    encode_conversation()
    expect run_command("decode m -o out") == CommandResult {}
    expect exported() == ["1-anna.wav", "2-bo.wav", "timeline.csv"]
    expect read_file("out/timeline.csv")
      == "start,end,track,name\n0.000,0.300,1,anna\n0.300,0.610,2,bo\n"

    tracks = recordings.decoded(read_file_bytes("m") else panic("it was written"))
    expect read_file_bytes("out/1-anna.wav") == wav_of(tracks[0])
    expect read_file_bytes("out/2-bo.wav") == wav_of(tracks[1])
  })
}

test "decode exports nothing from a damaged file" with scenarios {
  with_recordings(() => {
    encode_conversation()
    var file = read_file_bytes("m") else panic("it was written")
    write_file("cut.huddle", file[..file.size - 1])
    file[file.size - 9] ^= 4
    write_file("bad.huddle", file)
    expect run_command("decode bo.wav -o out") == refusal(`"bo.wav": it isn't a huddle file`)
    expect run_command("decode cut.huddle -o out") == refusal(`"cut.huddle": it's cut short`)
    expect run_command("decode bad.huddle -o out")
      == refusal(`"bad.huddle": it's damaged: a size or a checksum is wrong`)
    expect exported() == []
  })
}

test "decode exports nothing from a forged frame, even if its checksum is right" with scenarios {
  with_recordings(() => {
    var chain = container.Chain()
    header = chain.wrap_header(recordings.meeting_of(conversation(), 1000))
    write_file("forged", header + chain.wrap([0, 0, 0, 0]))  // Both tracks are copies.
    expect run_command("decode forged -o out")
      == refusal(`"forged": it's damaged: a frame's leader isn't coded directly`)
    expect exported() == []
  })
}

test "decode replaces nothing" with scenarios {
  with_recordings(() => {
    encode_conversation()
    original = wav_of(conversation()[each(0, 1)])
    write_file("out/2-bo.wav", original)
    expect run_command("decode m -o out") == refusal(`"out/2-bo.wav": it already exists`)
    expect exported() == ["2-bo.wav"] and read_file_bytes("out/2-bo.wav") == original
  })
}

test "a decode that fails keeps its input, even in the staging folder" with scenarios {
  with_recordings(() => {
    encode_conversation()
    cut = (read_file_bytes("m") else panic("it was written"))[..100]
    write_file("out/huddle-unfinished/m", cut)
    expect run_command("decode out/huddle-unfinished/m -o out")
      == refusal(`"out/huddle-unfinished/m": it's cut short`)
    expect read_file_bytes("out/huddle-unfinished/m") == cut
  })
}

test "no run costs a recording, wherever it's kept and however the run ends" with scenarios {
  with_recordings(() => {
    encode_conversation()
    write_file("cut", (read_file_bytes("m") else panic("it was written"))[..100])
    folder = each("out", "out/huddle-unfinished", "out/huddle-unfinished/monday")
    path = "{folder}/{each("mine.wav", "1-anna.wav", "timeline.csv", "huddle-unfinished")}"
    recording = wav_of([1, 2, 3])
    write_file(path, recording)
    for command in ["decode cut -o out", "decode m -o out", "encode bo.wav -r 12 -o {path}"] {
      _ = run_command(command)
      expect read_file_bytes(path) == recording
    }
  })
}

test "decode clears away what a killed decode of another file left" with scenarios {
  with_recordings(() => {
    encode_conversation()
    write_file("out/huddle-unfinished/1-cy.wav.unfinished", "RIFF")
    expect run_command("decode m -o out") == CommandResult {}
    expect exported() == ["1-anna.wav", "2-bo.wav", "timeline.csv"]
  })
}

test "two decodes into one folder take turns" with scenarios {
  with_recordings(() => {
    encode_conversation()
    expect run_command("encode bo.wav -r 9 -o other") == CommandResult {}
    check_concurrent("decode m -o out", "decode other -o out")
  })
}

test "whatever fails, decode can be run again" with scenarios {
  with_recordings(() => {
    encode_conversation()
    check_all_or_nothing("decode m -o out", reads: ["--help"])
  })
}

test "inspect lists every track in every frame" with scenarios {
  with_recordings(() => {
    expect run_command("encode anna.wav bo.wav -r 7 -o m") == CommandResult {}
    listed = run_command("inspect m")
    rows = listed.stdout.lines()
    expect listed.exit_code == 0 and rows.size == 1 + 2 * 31
    expect rows[..3] == [
      "start,track,role,bits,source,delay,gain", "0.000,1,leader,2,,,", "0.000,2,copy,0,1,5,0.125",
    ]
  })
}

test "a reader that goes away ends inspect with 141" with scenarios {
  with_recordings(() => {
    encode_conversation()
    process = start_command("inspect m")
    process.close_output()
    expect process.wait_for_exit(1m) == 141
  })
}

// Three seats at 1050 Hz. Bo's microphone is turned up, and Cy sits by a fan and says nothing.
fn with_trial(scene: fn()) {
  (quiet, anna, bo) = ([2, 4, 10], [20, 24, 12], [8, 30, 11])
  script = [
    (10, quiet),
    (50, anna),
    (24, quiet),
    (26, anna),
    (25, quiet),
    (10, bo),
    (36, anna),
    (150, quiet),
    (30, anna),
    (40, bo),
    (8, quiet),
  ]

  scenarios.run(main, autostart: false, () => {
    for track, name in ["anna", "bo", "cy"] {
      heights = script.flat_map(((frames, row)) => List.filled(frames, row[track]))
      write_file("{name}.wav", wav_of(sounds.buzz(heights, 21), 1050))
    }

    scene()
  })
}

fn encode_trial(options: Str) {
  expect run_command("encode anna.wav bo.wav cy.wav --out m {options}") == CommandResult {}
}

// The sizes and checksums are of the files that the build before `--speech` wrote.
test "a plain encoding has the bytes that it always had" with scenarios {
  with_trial(() => {
    (rate, size, checksum) =
      each((9, 9170, 0x6e2e_3f8e), (24, 24_301, 0xccad_03a4), (60, 27_645, 0x5355_212e))
    encode_trial("--rate {rate}")
    file = read_file_bytes("m") else panic("it was written")
    expect file.size == size and crc.crc32(0, file) == checksum
  })
}

// These are of the files that the build before `--leader-bits` wrote.
test "an encoding with --speech has the bytes that it always had" with scenarios {
  with_trial(() => {
    (options, size, checksum) = each(
      ("--rate 9", 9168, 0x1d4b_7e92),
      ("--rate 24", 24_274, 0x2eeb_a712),
      ("--rate 60 --trim 2=-6", 27_701, 0x4d15_1ddd),
    )

    encode_trial("--speech {options}")
    file = read_file_bytes("m") else panic("it was written")
    expect file.size == size and crc.crc32(0, file) == checksum
  })
}

fn talk_time(rows: [Str]) -> CommandResult {
  CommandResult { stdout: "track,name,seconds,percent,turns,longest\n{rows.join("\n")}\n" }
}

test "talk finds no pauses in a plain encoding, where the fan leads" with scenarios {
  with_trial(() => {
    encode_trial("--rate 24")
    expect run_command("talk m") == talk_time([
      "1,anna,0.000,0,0,0.000", "2,bo,3.840,47,4,1.400", "3,cy,4.340,53,3,3.000", "0,,0.000,,,",
    ])
  })
}

test "talk prints nothing from a damaged file, even if only its end is wrong" with scenarios {
  with_recordings(() => {
    encode_conversation()
    var file = read_file_bytes("m") else panic("it was written")
    write_file("cut.huddle", "HUDDLE1\n")
    write_file("long.huddle", file + [0])
    file[file.size - 9] ^= 4
    write_file("bad.huddle", file)
    expect run_command("talk cut.huddle") == refusal(`"cut.huddle": it's cut short`)
    expect run_command("talk long.huddle")
      == refusal(`"long.huddle": there's more data after the end of the recording`)
    expect run_command("talk bad.huddle")
      == refusal(`"bad.huddle": it's damaged: a size or a checksum is wrong`)
  })
}

test "with --speech, the fan never leads and pauses aren't talk" with scenarios {
  with_trial(() => {
    encode_trial("--rate 24 --speech")
    expect run_command("talk m") == talk_time([
      "1,anna,0.000,0,0,0.000", "2,bo,4.320,100,2,3.420", "3,cy,0.000,0,0,0.000", "0,,3.860,,,",
    ])
  })
}

test "the timeline has a row for each pause, where inspect still shows a leader" with scenarios {
  with_trial(() => {
    encode_trial("--rate 24 --speech")
    expect run_command("decode m -o out") == CommandResult {}
    expect read_file("out/timeline.csv") == """
      start,end,track,name
      0.000,0.200,0,
      0.200,2.200,2,bo
      2.200,2.700,0,
      2.700,3.620,2,bo
      3.620,6.620,0,
      6.620,8.020,2,bo
      8.020,8.180,0,

      """
    listed = run_command("inspect m").stdout
    expect ["0.000,1", "2.200,2", "8.160,2"].all(cells => listed.contains("\n{cells},leader,"))
  })
}

test "a trim gives the lead back from a microphone that's turned up" with scenarios {
  with_trial(() => {
    encode_trial("--rate 24 --speech --trim 2=-6")
    expect run_command("talk m") == talk_time([
      "1,anna,3.240,75,2,3.420", "2,bo,1.080,25,1,0.800", "3,cy,0.000,0,0,0.000", "0,,3.860,,,",
    ])
  })
}

test "a trim doesn't change how loud a track is exported" with scenarios {
  with_recordings(() => {
    expect run_command("encode anna.wav bo.wav -r 999 --speech --trim 1=40,2=-40 -o m")
      == CommandResult {}
    expect recordings.decoded(read_file_bytes("m") else panic("it was written")) == conversation()
  })
}

test "a wrong trim is a wrong command line, and nothing is written" with scenarios {
  with_trial(() => {
    options = each(
      "--speech --trim 2=-6,4=3",
      "--speech --trim 2=-6,2=3",
      "--speech --trim 2=41",
      "--speech --trim 2",
      "--speech --trim=",
      "--trim --speech",
      "--trim 2=-6",
    )

    refused = run_command("encode anna.wav bo.wav cy.wav --rate 24 {options} --out m")
    expect refused.exit_code == 2 and refused.stdout == "" and refused.stderr.contains("--trim")
    expect read_file_bytes("m") is none
  })
}
