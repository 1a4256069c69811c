// One meeting through several commands, from a 24-bit stereo file and a shorter one of floats.
import server/scenarios { CommandResult, read_file_bytes, run_command, write_file }
import ../helpers/signals { buzz }
import ../helpers/wavs { fields, file_of, mono_file }
import ../main { files_in, refusal, talk_time, with_machine }
import ../wav

with scenarios

fn stereo_file() -> List<u8> {
  left = buzz([40], 1040) + buzz([4], 442) + buzz([40], 59)
  right = buzz([10], 520) + buzz([50], 520) + buzz([10], 501)
  var samples = List<u8>()
  for i in 0..left.size {
    for sample in [left[i], right[i]] { samples += concat([[0], u16(sample).le_bytes()]) }
  }

  file_of(fields(1, 2, 24, sample_rate: 1300), samples)
}

fn float_file() -> List<u8> {
  var samples = List<u8>()
  for sample in buzz([2], 1040, offset: 6152) + buzz([64], 442, offset: 6152) {
    samples.put_le32((F32(sample) / 32768.0).bits())
  }

  file_of(fields(3, 1, 32, sample_rate: 1300), samples)
}

// The machine starts with both files, and with table.huddle, which was encoded from them.
fn with_big_table(scene: fn()) {
  with_machine(() => {
    write_file("in/Big table.wav", stereo_file())
    write_file("in/cy.wav", float_file())
    expect run_command("encode 'in/Big table.wav' in/cy.wav -r 100 -o table.huddle")
      == CommandResult {}
    scene()
  })
}

test "each channel is a seat, which is named after its file" {
  with_big_table(() => {
    expect run_command("talk table.huddle") == talk_time([
      "1,Big_table-1,0.526,44,1,0.480", "2,Big_table-2,0.320,27,1,0.320", "3,cy,0.340,29,1,0.340",
      "0,,0.000,,,",
    ])
  })
}

test "the exported tracks have their own lengths, and encode again to the same talk time" {
  with_big_table(() => {
    tracks: List<Text> = ["1-Big_table-1.wav", "2-Big_table-2.wav", "3-cy.wav"]
    expect run_command("decode table.huddle --out out") == CommandResult {}
    expect files_in("out") == tracks + ["timeline.csv"]
    for i, length in [1541, 1541, 1482] {
      expect read_file_bytes("out/{tracks[i]}") is some(file) and wav.parsed(file).length == length
    }

    inputs = tracks.map(name => "out/{name}").join(" ")
    expect run_command("encode {inputs} --rate 100 --out table.huddle") == CommandResult {}
    expect run_command("talk table.huddle") == talk_time([
      "1,1-Big_table-1,0.526,44,1,0.480", "2,2-Big_table-2,0.320,27,1,0.320",
      "3,3-cy,0.340,29,1,0.340", "0,,0.000,,,",
    ])
  })
}

test "a command that's refused leaves every file as it was" {
  with_big_table(() => {
    write_file("in/slow.wav", mono_file(buzz([40], 147), 1050))
    write_file("taken/timeline.csv", "my own notes\n")
    paths = ["in/Big table.wav", "in/cy.wav", "in/slow.wav", "taken/timeline.csv", "table.huddle"]
    before = paths.map(path => read_file_bytes(path))

    expect run_command("decode table.huddle --out taken")
      == refusal(`"taken/timeline.csv": it already exists`)
    expect run_command("encode 'in/Big table.wav' --rate 100 --out in/cy.wav")
      == refusal(`"in/cy.wav": it exists, and isn't a huddle file, so it was left alone`)
    expect run_command("encode in/cy.wav in/slow.wav --rate 100 --out table.huddle")
      == refusal(`"in/slow.wav": its sample rate is 1050 Hz, but the first file's is 1300`)
    expect paths.map(path => read_file_bytes(path)) == before
    expect files_in("taken") == ["timeline.csv"]
  })
}
