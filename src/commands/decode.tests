// `huddle decode`.
import server/scenarios {
  CommandResult, check_all_or_nothing, check_concurrent, read_file, read_file_bytes, run_command,
  write_file,
}
import ../container
import ../helpers/in_memory
import ../helpers/meetings { lengths_of, meeting_of }
import ../helpers/tables { conversation }
import ../helpers/wavs { mono_file }
import ../main { expect_encoded, files_in, refusal, with_table }

with scenarios

test "decode exports each track and the timeline" {
  with_table(conversation(), table => {
    file = expect_encoded(table, "-r 12")
    expect run_command("decode m -o out") == CommandResult {}
    expect files_in("out") == ["1-anna.wav", "2-bo.wav", "timeline.csv"]
    expect read_file("out/timeline.csv")
      == "start,end,track,name\n0.000,0.300,1,anna\n0.300,0.610,2,bo\n"

    tracks = in_memory.decoded(file)
    expect read_file_bytes("out/1-anna.wav") == mono_file(tracks[0], 1000)
    expect read_file_bytes("out/2-bo.wav") == mono_file(tracks[1], 1000)
  })
}

test "decode exports nothing from a damaged file" {
  with_table(conversation(), table => {
    var file = expect_encoded(table, "-r 12")
    write_file("cut.huddle", file[..file.size - 1])
    file[file.size - 9] ^= 4
    write_file("bad.huddle", file)
    expect run_command("decode bo.wav -o out") == refusal(`"bo.wav": it isn't a huddle file`)
    expect run_command("decode cut.huddle -o out") == refusal(`"cut.huddle": it's cut short`)
    expect run_command("decode bad.huddle -o out")
      == refusal(`"bad.huddle": it's damaged: a size or a checksum is wrong`)
    expect files_in("out") == []
  })
}

test "decode exports nothing from a forged frame, even if its checksum is right" {
  with_table(conversation(), table => {
    var chain = container.Chain()
    header = chain.wrap_header(meeting_of(lengths_of(table.tracks), 1000))
    write_file("forged", header + chain.wrap([0, 0, 0, 0]))  // Both tracks are copies.
    expect run_command("decode forged -o out")
      == refusal(`"forged": it's damaged: a frame's leader isn't coded directly`)
    expect files_in("out") == []
  })
}

test "decode replaces nothing" {
  with_table(conversation(), table => {
    _ = expect_encoded(table, "-r 12")
    original = table.recording(each(0, 1))
    write_file("out/2-bo.wav", original)
    expect run_command("decode m -o out") == refusal(`"out/2-bo.wav": it already exists`)
    expect files_in("out") == ["2-bo.wav"] and read_file_bytes("out/2-bo.wav") == original
  })
}

test "a decode that fails keeps its input, even in the staging folder" {
  with_table(conversation(), table => {
    file = expect_encoded(table, "-r 12")
    cut = file[..100]
    write_file("out/huddle-unfinished/m", cut)
    expect run_command("decode out/huddle-unfinished/m -o out")
      == refusal(`"out/huddle-unfinished/m": it's cut short`)
    expect read_file_bytes("out/huddle-unfinished/m") == cut
  })
}

test "no run costs a recording, wherever it's kept and however the run ends" {
  with_table(conversation(), table => {
    file = expect_encoded(table, "-r 12")
    write_file("cut", file[..100])
    folder = each("out", "out/huddle-unfinished", "out/huddle-unfinished/monday")
    path = "{folder}/{each("mine.wav", "1-anna.wav", "timeline.csv", "huddle-unfinished")}"
    recording = mono_file([1, 2, 3], 1000)
    write_file(path, recording)
    for command in ["decode cut -o out", "decode m -o out", "encode bo.wav -r 12 -o {path}"] {
      _ = run_command(command)
      expect read_file_bytes(path) == recording
    }
  })
}

test "decode clears away what a killed decode of another file left" {
  with_table(conversation(), table => {
    _ = expect_encoded(table, "-r 12")
    write_file("out/huddle-unfinished/1-cy.wav.unfinished", "RIFF")
    expect run_command("decode m -o out") == CommandResult {}
    expect files_in("out") == ["1-anna.wav", "2-bo.wav", "timeline.csv"]
  })
}

test "two decodes into one folder take turns" {
  with_table(conversation(), table => {
    _ = expect_encoded(table, "-r 12")
    expect run_command("encode bo.wav -r 9 -o other") == CommandResult {}
    check_concurrent("decode m -o out", "decode other -o out")
  })
}

test "whatever fails, decode can be run again" {
  with_table(conversation(), table => {
    _ = expect_encoded(table, "-r 12")
    check_all_or_nothing("decode m -o out", reads: ["--help"])
  })
}
