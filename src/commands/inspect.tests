// `huddle inspect`.
import server/scenarios { run_command, start_command }
import ../helpers/tables { conversation }
import ../main { expect_encoded, with_table }

with scenarios

test "inspect lists every track in every frame" {
  with_table(conversation(), table => {
    _ = expect_encoded(table, "-r 7")
    listed = run_command("inspect m")
    rows = listed.stdout.lines()
    expect listed.exit_code == 0 and rows.size == 1 + 2 * 31
    expect rows[..3] == [
      "start,track,role,bits,source,delay,gain", "0.000,1,leader,2,,,", "0.000,2,copy,0,1,5,0.125",
    ]
  })
}

test "a reader that goes away ends inspect with 141" {
  with_table(conversation(), table => {
    _ = expect_encoded(table, "-r 12")
    process = start_command("inspect m")
    process.close_output()
    expect process.wait_for_exit(1m) == 141
  })
}
