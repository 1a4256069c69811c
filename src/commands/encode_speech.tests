// `huddle encode --speech`, with and without `--trim`.
import crc
import server/scenarios {
  CommandResult, check_all_or_nothing, read_file, read_file_bytes, run_command, write_file,
}
import ../helpers/in_memory
import ../helpers/signals { mixed, silence, vowel }
import ../helpers/tables { conversation, trial }
import ../helpers/wavs { mono_file }
import ../main { expect_encoded, run_encode, talk_time, with_machine, with_table }

with scenarios

test "with --speech, the fan never leads and pauses aren't talk" {
  with_table(trial(), table => {
    _ = expect_encoded(table, "--rate 24 --speech")
    expect run_command("talk m") == talk_time([
      "1,anna,0.000,0,0,0.000", "2,bo,4.320,100,2,3.420", "3,cy,0.000,0,0,0.000", "0,,3.860,,,",
    ])
  })
}

test "a rumble isn't talk, though a voice that's no louder is" {
  with_machine(() => {
    voice = silence(4100) + vowel(1, 3280, 50.0) + silence(4920)
    rumble = signals.rumble(2, voice.size, 0.003, 60.0)
    write_file("anna.wav", mono_file(mixed(voice, signals.noise(3, voice.size, 1)), 8200))
    write_file("dee.wav", mono_file(mixed(rumble, signals.noise(4, voice.size, 1)), 8200))
    expect run_command("encode anna.wav dee.wav --rate 48 --speech --out m") == CommandResult {}
    expect run_command("talk m")
      == talk_time(["1,anna,0.400,100,1,0.400", "2,dee,0.000,0,0,0.000", "0,,1.100,,,"])
  })
}

test "the timeline has a row for each pause, where inspect still shows a leader" {
  with_table(trial(), table => {
    _ = expect_encoded(table, "--rate 24 --speech")
    expect run_command("decode m -o out") == CommandResult {}
    expect read_file("out/timeline.csv") == """
      start,end,track,name
      0.000,0.200,0,
      0.200,2.200,2,bo
      2.200,2.700,0,
      2.700,3.620,2,bo
      3.620,6.620,0,
      6.620,8.020,2,bo
      8.020,8.180,0,

      """
    listed = run_command("inspect m").stdout
    expect ["0.000,1", "2.200,2", "8.160,2"].all(cells => listed.contains("\n{cells},leader,"))
  })
}

// The sizes and checksums are of the files that the build before `--leader-bits` wrote. That build
// didn't go by treble, so a meeting with low sounds may have other leaders and bytes than it had.
test "with --speech, a meeting with no low sounds encodes to known bytes" {
  with_table(trial(), table => {
    (options, size, checksum) = each(
      ("--rate 9", 9168, 0x1d4b_7e92),
      ("--rate 24", 24_274, 0x2eeb_a712),
      ("--rate 60 --trim 2=-6", 27_701, 0x4d15_1ddd),
    )

    file = expect_encoded(table, "--speech {options}")
    expect file.size == size and crc.crc32(0, file) == checksum
  })
}

test "whatever fails in either of its two readings, --speech leaves a whole file or none" {
  with_table(
    conversation(),
    _ => check_all_or_nothing("encode anna.wav bo.wav -r 12 --speech -o m"),
  )
}

test "a trim gives the lead back from a microphone that's turned up" {
  with_table(trial(), table => {
    _ = expect_encoded(table, "--rate 24 --speech --trim 2=-6")
    expect run_command("talk m") == talk_time([
      "1,anna,3.240,75,2,3.420", "2,bo,1.080,25,1,0.800", "3,cy,0.000,0,0,0.000", "0,,3.860,,,",
    ])
  })
}

// At a lower rate, a trim that lets a quiet microphone lead can make its copies quieter.
test "with bits to spare, trimmed tracks come back exactly" {
  with_table(conversation(), table => {
    file = expect_encoded(table, "-r 999 --speech --trim 1=40,2=-40")
    expect in_memory.decoded(file) == table.tracks
  })
}

test "a wrong trim is a wrong command line, and nothing is written" {
  with_table(trial(), table => {
    options = each(
      "--speech --trim 2=-6,4=3",
      "--speech --trim 2=-6,2=3",
      "--speech --trim 2=41",
      "--speech --trim 2",
      "--speech --trim=",
      "--trim --speech",
      "--trim 2=-6",
    )

    refused = run_encode(table, "--rate 24 {options}")
    expect refused.exit_code == 2 and refused.stdout == "" and refused.stderr.contains("--trim")
    expect read_file_bytes("m") is none
  })
}
