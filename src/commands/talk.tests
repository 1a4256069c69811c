// `huddle talk`. What it prints after `--speech` is in encode_speech.tests.
import server/scenarios { run_command, write_file }
import ../helpers/tables { conversation, trial }
import ../main { expect_encoded, refusal, talk_time, with_table }

with scenarios

test "talk finds no pauses in a plain encoding, where the fan leads" {
  with_table(trial(), table => {
    _ = expect_encoded(table, "--rate 24")
    expect run_command("talk m") == talk_time([
      "1,anna,0.000,0,0,0.000", "2,bo,3.840,47,4,1.400", "3,cy,4.340,53,3,3.000", "0,,0.000,,,",
    ])
  })
}

test "talk prints nothing from a damaged file, even if only its end is wrong" {
  with_table(conversation(), table => {
    var file = expect_encoded(table, "-r 12")
    write_file("cut.huddle", "HUDDLE1\n")
    write_file("long.huddle", file + [0])
    file[file.size - 9] ^= 4
    write_file("bad.huddle", file)
    expect run_command("talk cut.huddle") == refusal(`"cut.huddle": it's cut short`)
    expect run_command("talk long.huddle")
      == refusal(`"long.huddle": there's more data after the end of the recording`)
    expect run_command("talk bad.huddle")
      == refusal(`"bad.huddle": it's damaged: a size or a checksum is wrong`)
  })
}
