// `huddle encode --leader-bits`.
import server/scenarios { CommandResult, read_file, read_file_bytes, run_command }
import ../helpers/tables { sale, trial }
import ../main { expect_encoded, refusal, run_encode, talk_time, with_table }

with scenarios

test "--leader-bits pays the leader first, even in silence" {
  with_table(sale(), table => {
    _ = expect_encoded(table, "--rate 15 --leader-bits 8")
    listed = run_command("inspect m")
    expect listed.exit_code == 0
    expect listed.stdout == """
      start,track,role,bits,source,delay,gain
      0.000,1,leader,8,,,
      0.000,2,copy,0,1,0,0.000
      0.020,1,leader,8,,,
      0.020,2,copy,0,1,2,0.246
      0.040,1,leader,8,,,
      0.040,2,copy,0,1,2,0.246
      0.060,1,leader,8,,,
      0.060,2,copy,0,1,2,0.539
      0.080,1,leader,8,,,
      0.080,2,copy,0,1,10,0.535
      0.100,1,copy,0,2,2,0.223
      0.100,2,leader,8,,,
      0.120,1,copy,0,2,2,0.242
      0.120,2,leader,8,,,
      0.140,1,copy,0,2,0,0.000
      0.140,2,leader,8,,,

      """
  })
}

test "--leader-bits holds in pauses, and what's left is shared" {
  with_table(sale(), table => {
    _ = expect_encoded(table, "--rate 100 --speech --leader-bits 16")
    listed = run_command("inspect m")
    expect listed.exit_code == 0
    expect listed.stdout == """
      start,track,role,bits,source,delay,gain
      0.000,1,leader,16,,,
      0.000,2,copy,0,1,0,0.000
      0.020,1,leader,16,,,
      0.020,2,direct,14,,,
      0.040,1,leader,16,,,
      0.040,2,direct,14,,,
      0.060,1,leader,16,,,
      0.060,2,direct,15,,,
      0.080,1,leader,16,,,
      0.080,2,direct,15,,,
      0.100,1,direct,13,,,
      0.100,2,leader,16,,,
      0.120,1,direct,13,,,
      0.120,2,leader,16,,,
      0.140,1,copy,0,2,0,0.000
      0.140,2,leader,16,,,

      """
    expect run_command("talk m")
      == talk_time(["1,seller,0.080,67,0,0.000", "2,customer,0.040,33,0,0.000", "0,,0.040,,,"])
  })
}

test "--leader-bits changes neither the timeline nor talk time" {
  with_table(trial(), table => {
    options = each("--rate 24", "--rate 24 --speech", "--rate 24 --speech --trim 2=-6")
    _ = expect_encoded(table, options)
    expect run_command("decode m -o without") == CommandResult {}
    talk_without = run_command("talk m")

    _ = expect_encoded(table, "{options} --leader-bits {each(2, 16)}")
    expect run_command("decode m -o with") == CommandResult {}
    expect read_file("with/timeline.csv") == read_file("without/timeline.csv")
    expect run_command("talk m") == talk_without
  })
}

test "a rate that can't pay for --leader-bits is refused, and an earlier file is kept" {
  with_table(sale(), table => {
    too_low = refusal("the rate is too low: these tracks need at least 15 kbit/s")
    expect run_encode(table, "--rate 14 --leader-bits 8") == too_low
    expect read_file_bytes("m") is none

    earlier = expect_encoded(table, "--rate 14")
    expect run_encode(table, "--rate 14 --leader-bits 8") == too_low
    expect read_file_bytes("m") == earlier
  })
}

test "a wrong --leader-bits is a wrong command line, and nothing is written" {
  with_table(sale(), table => {
    value = each(" 1", " 17", " 4.5", " 0", " -3", " five", " 18446744073709551621", "=", "")
    refused = run_encode(table, "--rate 100 --leader-bits{value}")
    expect refused.exit_code == 2 and refused.stdout == ""
    expect refused.stderr.contains("--leader-bits")
    expect read_file_bytes("m") is none
  })
}
