// These tests run the real main on a simulated machine.
import crc
import sim
import server/scenarios {
  CommandResult, check_all_or_nothing, check_concurrent, main_host, read_file, read_file_bytes,
  run_command, start_command, write_file,
}
import ./container
import ./helpers/in_memory
import ./helpers/meetings { lengths_of, meeting_of }
import ./helpers/signals { heard, mixed, silence, vowel }
import ./helpers/tags { hello_list, hello_tag }
import ./helpers/wavs { mono_file }
import ./wav

// Anna speaks for 0.3 seconds, and then Bo does. Her recorder stops a little early.
fn conversation() -> List<List<i16>> {
  anna = vowel(1, 300) + silence(310)
  bo = silence(300) + vowel(2, 310)
  [mixed(anna, heard(bo, 5, 0.125))[..555], mixed(heard(anna, 5, 0.125), bo)]
}

fn with_recordings(scene: fn()) {
  scenarios.run(main, autostart: false, () => {
    write_file("anna.wav", mono_file(conversation()[0], 1000))
    write_file("bo.wav", mono_file(conversation()[1], 1000))
    scene()
  })
}

fn refusal(message: Str) -> CommandResult {
  CommandResult { exit_code: 1, stderr: "huddle: {message}\n" }
}

test "encode writes a file that fits the rate" with scenarios {
  with_recordings(() => {
    expect run_command("encode anna.wav bo.wav -r 12 -o m") == CommandResult {}
    file = read_file_bytes("m") else panic("it was written")
    expect 8 * file.size <= 12 * 610
    expect in_memory.blocks_of(file).0.tracks.map(track => "{track.name} {track.length}")
      == ["anna 555", "bo 610"]
    for i, track in in_memory.decoded(file) { expect signals.snr(conversation()[i], track) > 25.0 }
  })
}

test "encode says what's wrong, and writes nothing" with scenarios {
  with_recordings(() => {
    write_file("fast.wav", mono_file([1], 8000))
    write_file("empty.wav", mono_file([], 1000))
    write_file("notes.txt", "the minutes of the meeting")
    expect run_command("encode x.wav -r 12 -o m") == refusal(`"x.wav": no such file or folder`)
    expect run_command("encode notes.txt -r 12 -o m") == refusal(`"notes.txt": it isn't a WAV file`)
    expect run_command("encode empty.wav -r 12 -o m") == refusal("the tracks have no samples")
    expect run_command("encode bo.wav fast.wav -r 12 -o m")
      == refusal(`"fast.wav": its sample rate is 8000 Hz, but the first file's is 1000`)
    expect run_command("encode anna.wav bo.wav -r 5 -o m")
      == refusal("the rate is too low: these tracks need at least 6 kbit/s")
    expect run_command("encode {"bo.wav ".repeat(256)}-r 999 -o m")
      == refusal("there are 256 tracks, but a file holds at most 255")
    expect run_command("encode bo.wav -r 0 -o m").exit_code == 2
    expect read_file_bytes("m") is none
  })
}

test "encode replaces its own kind of file, but never a recording" with scenarios {
  with_recordings(() => {
    for _ in 0..2 {
      expect run_command("encode bo.wav -r 12 -o m") == CommandResult {}
    }

    expect run_command("encode {each("anna.wav", "bo.wav")} -r 12 -o bo.wav")
      == refusal(`"bo.wav": it exists, and isn't a huddle file, so it was left alone`)
    expect read_file_bytes("bo.wav") == mono_file(conversation()[1], 1000)
  })
}

test "encode replaces an empty file, but no other file that's too short to be its own"
    with scenarios {
  with_recordings(() => {
    start = container.signature[..each(0..container.signature.size)]
    write_file("m", start)
    expect run_command("encode bo.wav -r 12 -o m").exit_code == if start == "" { 0 } else { 1 }
    expect (read_file_bytes("m") == start.bytes) == (start != "")
  })
}

// Another program saves a recording as encode's output, just before encode's file operation with
// this number. It returns whether the recording is kept, or none if encode had finished by then.
fn keeps_recording_saved_at(operation: Size) -> Bool? {
  (path, recording) = ("m-{operation}", mono_file([1, 2, 3], 1000))
  (_, saved) = sim.pause_at_file_operation(
    operation,
    1m,
    () => run_command("encode anna.wav bo.wav -r 12 -o {path}"),
    _ => write_file(path, recording),
  )

  if saved is none { return none }
  read_file_bytes(path) == recording
}

test "encode keeps a recording that's saved as its output while it works" with scenarios {
  with_recordings(() => {
    expect keeps_recording_saved_at(18) == true  // It's reading the samples then.
  })
}

test "only the last steps of a save can replace a recording that has just arrived" with scenarios {
  with_recordings(() => {
    var kept = List<Bool>()
    while keeps_recording_saved_at(kept.size + 1) is some(is_kept) { kept.push(is_kept) }

    // Those are the write of its buffer, its sync and its rename, which can't check what it
    // replaces.
    expect kept.count(is_kept => not is_kept) <= 3
  })
}

test "whatever fails, encode leaves a whole file or none" with scenarios {
  with_recordings(() => check_all_or_nothing("encode anna.wav bo.wav -r 12 -o m"))
}

test "whatever fails in either of its two readings, --speech leaves a whole file or none"
    with scenarios {
  with_recordings(() => check_all_or_nothing("encode anna.wav bo.wav -r 12 --speech -o m"))
}

test "of two encodes to one file, one wins" with scenarios {
  with_recordings(() => check_concurrent("encode anna.wav -r 12 -o m", "encode bo.wav -r 9 -o m"))
}

fn encode_conversation() {
  expect run_command("encode anna.wav bo.wav -r 12 -o m") == CommandResult {}
}

// The files in the folder that the tests decode into.
fn exported() -> List<Text> {
  var names = List<Text>()
  main_host().edit_disk(disk => { names = disk.files.keys() })
  names.filter_map(name => name.cut_text("out/").1.map(rest => "{rest}")).sorted()
}

test "decode exports each track and the timeline" with scenarios {
  with_recordings(() => {
    encode_conversation()
    expect run_command("decode m -o out") == CommandResult {}
    expect exported() == ["1-anna.wav", "2-bo.wav", "timeline.csv"]
    expect read_file("out/timeline.csv")
      == "start,end,track,name\n0.000,0.300,1,anna\n0.300,0.610,2,bo\n"

    tracks = in_memory.decoded(read_file_bytes("m") else panic("it was written"))
    expect read_file_bytes("out/1-anna.wav") == mono_file(tracks[0], 1000)
    expect read_file_bytes("out/2-bo.wav") == mono_file(tracks[1], 1000)
  })
}

test "decode exports nothing from a damaged file" with scenarios {
  with_recordings(() => {
    encode_conversation()
    var file = read_file_bytes("m") else panic("it was written")
    write_file("cut.huddle", file[..file.size - 1])
    file[file.size - 9] ^= 4
    write_file("bad.huddle", file)
    expect run_command("decode bo.wav -o out") == refusal(`"bo.wav": it isn't a huddle file`)
    expect run_command("decode cut.huddle -o out") == refusal(`"cut.huddle": it's cut short`)
    expect run_command("decode bad.huddle -o out")
      == refusal(`"bad.huddle": it's damaged: a size or a checksum is wrong`)
    expect exported() == []
  })
}

test "decode exports nothing from a forged frame, even if its checksum is right" with scenarios {
  with_recordings(() => {
    var chain = container.Chain()
    header = chain.wrap_header(meeting_of(lengths_of(conversation()), 1000))
    write_file("forged", header + chain.wrap([0, 0, 0, 0]))  // Both tracks are copies.
    expect run_command("decode forged -o out")
      == refusal(`"forged": it's damaged: a frame's leader isn't coded directly`)
    expect exported() == []
  })
}

test "decode replaces nothing" with scenarios {
  with_recordings(() => {
    encode_conversation()
    original = mono_file(conversation()[each(0, 1)], 1000)
    write_file("out/2-bo.wav", original)
    expect run_command("decode m -o out") == refusal(`"out/2-bo.wav": it already exists`)
    expect exported() == ["2-bo.wav"] and read_file_bytes("out/2-bo.wav") == original
  })
}

test "a decode that fails keeps its input, even in the staging folder" with scenarios {
  with_recordings(() => {
    encode_conversation()
    cut = (read_file_bytes("m") else panic("it was written"))[..100]
    write_file("out/huddle-unfinished/m", cut)
    expect run_command("decode out/huddle-unfinished/m -o out")
      == refusal(`"out/huddle-unfinished/m": it's cut short`)
    expect read_file_bytes("out/huddle-unfinished/m") == cut
  })
}

test "no run costs a recording, wherever it's kept and however the run ends" with scenarios {
  with_recordings(() => {
    encode_conversation()
    write_file("cut", (read_file_bytes("m") else panic("it was written"))[..100])
    folder = each("out", "out/huddle-unfinished", "out/huddle-unfinished/monday")
    path = "{folder}/{each("mine.wav", "1-anna.wav", "timeline.csv", "huddle-unfinished")}"
    recording = mono_file([1, 2, 3], 1000)
    write_file(path, recording)
    for command in ["decode cut -o out", "decode m -o out", "encode bo.wav -r 12 -o {path}"] {
      _ = run_command(command)
      expect read_file_bytes(path) == recording
    }
  })
}

test "decode clears away what a killed decode of another file left" with scenarios {
  with_recordings(() => {
    encode_conversation()
    write_file("out/huddle-unfinished/1-cy.wav.unfinished", "RIFF")
    expect run_command("decode m -o out") == CommandResult {}
    expect exported() == ["1-anna.wav", "2-bo.wav", "timeline.csv"]
  })
}

test "two decodes into one folder take turns" with scenarios {
  with_recordings(() => {
    encode_conversation()
    expect run_command("encode bo.wav -r 9 -o other") == CommandResult {}
    check_concurrent("decode m -o out", "decode other -o out")
  })
}

test "whatever fails, decode can be run again" with scenarios {
  with_recordings(() => {
    encode_conversation()
    check_all_or_nothing("decode m -o out", reads: ["--help"])
  })
}

test "inspect lists every track in every frame" with scenarios {
  with_recordings(() => {
    expect run_command("encode anna.wav bo.wav -r 7 -o m") == CommandResult {}
    listed = run_command("inspect m")
    rows = listed.stdout.lines()
    expect listed.exit_code == 0 and rows.size == 1 + 2 * 31
    expect rows[..3] == [
      "start,track,role,bits,source,delay,gain", "0.000,1,leader,2,,,", "0.000,2,copy,0,1,5,0.125",
    ]
  })
}

test "a reader that goes away ends inspect with 141" with scenarios {
  with_recordings(() => {
    encode_conversation()
    process = start_command("inspect m")
    process.close_output()
    expect process.wait_for_exit(1m) == 141
  })
}

// Three seats at 1050 Hz. Bo's microphone is turned up, and Cy sits by a fan and says nothing.
fn with_trial(scene: fn()) {
  (quiet, anna, bo) = ([2, 4, 10], [20, 24, 12], [8, 30, 11])
  script = [
    (10, quiet),
    (50, anna),
    (24, quiet),
    (26, anna),
    (25, quiet),
    (10, bo),
    (36, anna),
    (150, quiet),
    (30, anna),
    (40, bo),
    (8, quiet),
  ]

  scenarios.run(main, autostart: false, () => {
    for track, name in ["anna", "bo", "cy"] {
      heights = script.flat_map(((frames, row)) => List.filled(frames, row[track]))
      write_file("{name}.wav", mono_file(signals.buzz(heights, 21), 1050))
    }

    scene()
  })
}

fn encode_trial(options: Str) {
  expect run_command("encode anna.wav bo.wav cy.wav --out m {options}") == CommandResult {}
}

// The sizes and checksums are of the files that the build before `--speech` wrote.
test "a plain encoding has the bytes that it always had" with scenarios {
  with_trial(() => {
    (rate, size, checksum) =
      each((9, 9170, 0x6e2e_3f8e), (24, 24_301, 0xccad_03a4), (60, 27_645, 0x5355_212e))
    encode_trial("--rate {rate}")
    file = read_file_bytes("m") else panic("it was written")
    expect file.size == size and crc.crc32(0, file) == checksum
  })
}

// These are of the files that the build before `--leader-bits` wrote.
test "an encoding with --speech has the bytes that it always had" with scenarios {
  with_trial(() => {
    (options, size, checksum) = each(
      ("--rate 9", 9168, 0x1d4b_7e92),
      ("--rate 24", 24_274, 0x2eeb_a712),
      ("--rate 60 --trim 2=-6", 27_701, 0x4d15_1ddd),
    )

    encode_trial("--speech {options}")
    file = read_file_bytes("m") else panic("it was written")
    expect file.size == size and crc.crc32(0, file) == checksum
  })
}

fn talk_time(rows: [Str]) -> CommandResult {
  CommandResult { stdout: "track,name,seconds,percent,turns,longest\n{rows.join("\n")}\n" }
}

test "talk finds no pauses in a plain encoding, where the fan leads" with scenarios {
  with_trial(() => {
    encode_trial("--rate 24")
    expect run_command("talk m") == talk_time([
      "1,anna,0.000,0,0,0.000", "2,bo,3.840,47,4,1.400", "3,cy,4.340,53,3,3.000", "0,,0.000,,,",
    ])
  })
}

test "talk prints nothing from a damaged file, even if only its end is wrong" with scenarios {
  with_recordings(() => {
    encode_conversation()
    var file = read_file_bytes("m") else panic("it was written")
    write_file("cut.huddle", "HUDDLE1\n")
    write_file("long.huddle", file + [0])
    file[file.size - 9] ^= 4
    write_file("bad.huddle", file)
    expect run_command("talk cut.huddle") == refusal(`"cut.huddle": it's cut short`)
    expect run_command("talk long.huddle")
      == refusal(`"long.huddle": there's more data after the end of the recording`)
    expect run_command("talk bad.huddle")
      == refusal(`"bad.huddle": it's damaged: a size or a checksum is wrong`)
  })
}

test "with --speech, the fan never leads and pauses aren't talk" with scenarios {
  with_trial(() => {
    encode_trial("--rate 24 --speech")
    expect run_command("talk m") == talk_time([
      "1,anna,0.000,0,0,0.000", "2,bo,4.320,100,2,3.420", "3,cy,0.000,0,0,0.000", "0,,3.860,,,",
    ])
  })
}

test "the timeline has a row for each pause, where inspect still shows a leader" with scenarios {
  with_trial(() => {
    encode_trial("--rate 24 --speech")
    expect run_command("decode m -o out") == CommandResult {}
    expect read_file("out/timeline.csv") == """
      start,end,track,name
      0.000,0.200,0,
      0.200,2.200,2,bo
      2.200,2.700,0,
      2.700,3.620,2,bo
      3.620,6.620,0,
      6.620,8.020,2,bo
      8.020,8.180,0,

      """
    listed = run_command("inspect m").stdout
    expect ["0.000,1", "2.200,2", "8.160,2"].all(cells => listed.contains("\n{cells},leader,"))
  })
}

test "a trim gives the lead back from a microphone that's turned up" with scenarios {
  with_trial(() => {
    encode_trial("--rate 24 --speech --trim 2=-6")
    expect run_command("talk m") == talk_time([
      "1,anna,3.240,75,2,3.420", "2,bo,1.080,25,1,0.800", "3,cy,0.000,0,0,0.000", "0,,3.860,,,",
    ])
  })
}

test "a trim doesn't change how loud a track is exported" with scenarios {
  with_recordings(() => {
    expect run_command("encode anna.wav bo.wav -r 999 --speech --trim 1=40,2=-40 -o m")
      == CommandResult {}
    expect in_memory.decoded(read_file_bytes("m") else panic("it was written")) == conversation()
  })
}

test "a wrong trim is a wrong command line, and nothing is written" with scenarios {
  with_trial(() => {
    options = each(
      "--speech --trim 2=-6,4=3",
      "--speech --trim 2=-6,2=3",
      "--speech --trim 2=41",
      "--speech --trim 2",
      "--speech --trim=",
      "--trim --speech",
      "--trim 2=-6",
    )

    refused = run_command("encode anna.wav bo.wav cy.wav --rate 24 {options} --out m")
    expect refused.exit_code == 2 and refused.stdout == "" and refused.stderr.contains("--trim")
    expect read_file_bytes("m") is none
  })
}

// Six frames of a seller and a customer at 1050 Hz, with a silent frame at each end.
fn with_sale(scene: fn()) {
  seller: List<i16> = [
    7680, 19200, 17664, 4096, 12032, 19712, 15360, 18944, 2048, 19712, 256, 15360, 8448, 17920,
    7424, 6144, 15360, 17664, 17920, 15360, 12800, 4864, 7424, 4864, 16896, 12544, 256, 2048, 5120,
    19200, 1280, 9728, 768, 8704, 15360, 19456, 12544, 13824, 12800, 18688, 14336, 4352, 11776,
    3072, 1088, 5376, 17728, 8448, 8768, 14080, 12032, 15936, 16384, 14080, 21056, 12608, 19520,
    20032, 15360, 19776, 7424, 12096, 768, 9216, 19968, 7424, 12544, 17664, 19456, 19968, 4352,
    9280, 19712, 9280, 9216, 5184, 3328, 16960, 16128, 4352, 12800, 3904, 15424, 6400, 2304, 2112,
    256, 2368, 2048, 1088, 1600, 832, 1088, 1600, 1024, 2112, 1088, 2112, 1344, 0, 1536, 2368, 1280,
    64, 1536, 2368, 2368, 512, 64, 1344, 1856, 1280, 1280, 2304, 1088, 1856, 64, 2368, 64, 64, 1344,
    1024, 1856, 1088, 2368, 0,
  ]

  customer: List<i16> = [
    0, 0, 1792, 4672, 4416, 1024, 2880, 4928, 3840, 4608, 512, 4928, 64, 3840, 2112, 4352, 1856,
    1536, 3840, 4416, 4352, 3840, 3072, 1088, 1856, 1088, 4096, 3136, 64, 512, 1280, 4672, 320,
    2304, 64, 2048, 3840, 4864, 3136, 3328, 3072, 4672, 3840, 5696, 9728, 7424, 2048, 1600, 13632,
    11584, 2624, 9536, 11776, 8768, 13056, 7488, 12864, 6656, 4864, 9472, 3328, 5632, 3392, 12352,
    8768, 2624, 8000, 7936, 7232, 14400, 8768, 6912, 1344, 6976, 9792, 7936, 4352, 6976, 6656,
    11328, 12352, 6720, 12544, 9472, 4864, 11072, 8192, 4352, 6912, 3840, 4864, 6912, 4096, 8448,
    4864, 8960, 5376, 0, 6656, 9472, 5120, 256, 6144, 9984, 9472, 2048, 768, 5376, 7424, 5632, 5632,
    9728, 4352, 7936, 256, 9472, 768, 256, 5888, 4096, 7424, 4864, 9472, 0, 0, 0,
  ]

  scenarios.run(main, autostart: false, () => {
    write_file("seller.wav", mono_file(silence(21) + seller + silence(21), 1050))
    write_file("customer.wav", mono_file(silence(21) + customer + silence(21), 1050))
    scene()
  })
}

fn encode_sale(options: Str) -> CommandResult {
  run_command("encode seller.wav customer.wav {options} --out m")
}

test "--leader-bits pays the leader first, even in silence" with scenarios {
  with_sale(() => {
    expect encode_sale("--rate 15 --leader-bits 8") == CommandResult {}
    listed = run_command("inspect m")
    expect listed.exit_code == 0
    expect listed.stdout == """
      start,track,role,bits,source,delay,gain
      0.000,1,leader,8,,,
      0.000,2,copy,0,1,0,0.000
      0.020,1,leader,8,,,
      0.020,2,copy,0,1,2,0.246
      0.040,1,leader,8,,,
      0.040,2,copy,0,1,2,0.246
      0.060,1,leader,8,,,
      0.060,2,copy,0,1,2,0.539
      0.080,1,leader,8,,,
      0.080,2,copy,0,1,10,0.535
      0.100,1,copy,0,2,2,0.223
      0.100,2,leader,8,,,
      0.120,1,copy,0,2,2,0.242
      0.120,2,leader,8,,,
      0.140,1,copy,0,2,0,0.000
      0.140,2,leader,8,,,

      """
  })
}

test "--leader-bits holds in pauses, and what's left is shared" with scenarios {
  with_sale(() => {
    expect encode_sale("--rate 100 --speech --leader-bits 16") == CommandResult {}
    listed = run_command("inspect m")
    expect listed.exit_code == 0
    expect listed.stdout == """
      start,track,role,bits,source,delay,gain
      0.000,1,leader,16,,,
      0.000,2,copy,0,1,0,0.000
      0.020,1,leader,16,,,
      0.020,2,direct,14,,,
      0.040,1,leader,16,,,
      0.040,2,direct,14,,,
      0.060,1,leader,16,,,
      0.060,2,direct,15,,,
      0.080,1,leader,16,,,
      0.080,2,direct,15,,,
      0.100,1,direct,13,,,
      0.100,2,leader,16,,,
      0.120,1,direct,13,,,
      0.120,2,leader,16,,,
      0.140,1,copy,0,2,0,0.000
      0.140,2,leader,16,,,

      """
    expect run_command("talk m")
      == talk_time(["1,seller,0.080,67,0,0.000", "2,customer,0.040,33,0,0.000", "0,,0.040,,,"])
  })
}

test "--leader-bits changes neither the timeline nor talk time" with scenarios {
  with_trial(() => {
    options = each("--rate 24", "--rate 24 --speech", "--rate 24 --speech --trim 2=-6")
    encode_trial(options)
    expect run_command("decode m -o without") == CommandResult {}
    talk_without = run_command("talk m")

    encode_trial("{options} --leader-bits {each(2, 16)}")
    expect run_command("decode m -o with") == CommandResult {}
    expect read_file("with/timeline.csv") == read_file("without/timeline.csv")
    expect run_command("talk m") == talk_without
  })
}

test "a rate that can't pay for --leader-bits is refused, and an earlier file is kept"
    with scenarios {
  with_sale(() => {
    too_low = refusal("the rate is too low: these tracks need at least 15 kbit/s")
    expect encode_sale("--rate 14 --leader-bits 8") == too_low
    expect read_file_bytes("m") is none

    expect encode_sale("--rate 14") == CommandResult {}
    earlier = read_file_bytes("m")
    expect encode_sale("--rate 14 --leader-bits 8") == too_low
    expect read_file_bytes("m") == earlier
  })
}

test "a wrong --leader-bits is a wrong command line, and nothing is written" with scenarios {
  with_sale(() => {
    value = each(" 1", " 17", " 4.5", " 0", " -3", " five", " 18446744073709551621", "=", "")
    refused = encode_sale("--rate 100 --leader-bits{value}")
    expect refused.exit_code == 2 and refused.stdout == ""
    expect refused.stderr.contains("--leader-bits")
    expect read_file_bytes("m") is none
  })
}

fn expect_mismatch(name: Str, file: [u8]) {
  write_file(name, file)
  expect run_command("encode {name} --rate 100 --out m")
    == refusal("\"{name}\": its header doesn't match its samples")
  expect read_file_bytes("m") is none
}

test "a dead recorder's file is refused, though its next samples look like a chunk" with scenarios {
  with_recordings(() => {
    unstated = [0x3030, 0x2030, 368, 0] + vowel(2, 140) + silence(124)
    expect_mismatch("died.wav", mono_file(vowel(1, 42), 1050) + wav.to_bytes(unstated))
  })
}

test "a recording or bare samples after a tag are refused" with scenarios {
  with_recordings(() => {
    tagged = mono_file(vowel(1, 147), 1050) + hello_tag
    expect_mismatch("joined.wav", tagged + mono_file(vowel(2, 147), 1050))
    expect_mismatch("bare.wav", tagged + wav.to_bytes(vowel(1, 147)))
  })
}

test "whole recordings with tags, chunks and padding encode as they do without" with scenarios {
  with_recordings(() => {
    (first, second) =
      (mono_file(vowel(1, 147), 1050), mono_file(heard(vowel(1, 147), 0, 0.4), 1050))
    write_file("tagged.wav", first)
    write_file("listed.wav", second)
    expect run_command("encode tagged.wav listed.wav --rate 100 --out plain") == CommandResult {}

    zeros = List.filled(20, u8(0))
    write_file("tagged.wav", concat([first, hello_tag, zeros, "TAGhello".pad_end(128)]))
    write_file("listed.wav", second + hello_list + hello_tag + zeros)
    expect run_command("encode tagged.wav listed.wav --rate 100 --out m") == CommandResult {}
    expect read_file_bytes("m") == read_file_bytes("plain")
    expect run_command("talk m")
      == talk_time(["1,tagged,0.140,100,0,0.000", "2,listed,0.000,0,0,0.000", "0,,0.000,,,"])
    expect run_command("encode tagged.wav listed.wav --rate 23 --leader-bits 16 --out none")
      == refusal("the rate is too low: these tracks need at least 24 kbit/s")
  })
}

// Another program acts just before encode's file operation with this number. It returns how encode
// ended and what its output then holds, or none if it had finished by then.
fn disturbed_at(
  operation: Size,
  command: Str,
  act: concurrent fn(),
) -> (CommandResult, List<u8>?)? {
  write_file("anna.wav", mono_file(conversation()[0], 1000))
  write_file("m", "HUDDLE1\nearlier")
  scenarios.wait(1s)
  (ended, acted) =
    sim.pause_at_file_operation(operation, 1m, () => run_command(command), _ => act())
  if acted is none { return none }
  (ended, read_file_bytes("m"))
}

fn success_with(anna: [u8], command: Str) -> (CommandResult, List<u8>?) {
  write_file("anna.wav", anna)
  expect run_command(command) == CommandResult {}
  (CommandResult {}, read_file_bytes("m"))
}

test "whenever an input is overwritten, encode saves one recording whole or nothing"
    with scenarios {
  with_recordings(() => {
    command = "encode {each("bo.wav anna.wav --speech", "anna.wav bo.wav")} -r 12 -o m"
    other = mono_file(vowel(3, each(555, 600)), 1000)
    whole = [
      success_with(mono_file(conversation()[0], 1000), command),
      success_with(other, command),
    ]
    var operation: Size = 1
    while disturbed_at(operation, command, () => write_file("anna.wav", other)) is some(outcome) {
      if not whole.has(outcome) {
        expect outcome.0 == refusal(`"anna.wav": it has changed since it was read`)
        expect outcome.1 == "HUDDLE1\nearlier".bytes
      }

      operation += 1
    }
  })
}

test "a rumble isn't talk, though a voice that's no louder is" with scenarios {
  with_recordings(() => {
    voice = silence(4100) + vowel(1, 3280, 50.0) + silence(4920)
    rumble = signals.rumble(2, voice.size, 0.003, 60.0)
    write_file("anna.wav", mono_file(mixed(voice, signals.noise(3, voice.size, 1)), 8200))
    write_file("dee.wav", mono_file(mixed(rumble, signals.noise(4, voice.size, 1)), 8200))
    expect run_command("encode anna.wav dee.wav --rate 48 --speech --out m") == CommandResult {}
    expect run_command("talk m")
      == talk_time(["1,anna,0.400,100,1,0.400", "2,dee,0.000,0,0,0.000", "0,,1.100,,,"])
  })
}
