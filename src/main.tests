// Runs the real main on a simulated machine. Each command has its tests in commands/.
import server/scenarios { CommandResult, main_host, read_file_bytes, run_command, write_file }
import ./helpers/tables { Table }

pub fn with_machine(scene: fn()) { scenarios.run(main, autostart: false, scene) }

// The machine starts with a WAV file for each seat, such as anna.wav.
pub fn with_table(table: Table, scene: fn(Table)) {
  with_machine(() => {
    for seat, name in table.names { write_file("{name}.wav", table.recording(seat)) }
    scene(table)
  })
}

// Encodes all of the table's files as the file "m".
pub fn run_encode(table: Table, options: Str) -> CommandResult {
  files = table.names.map(name => "{name}.wav").join(" ")
  run_command("encode {files} {options} --out m")
}

// The same, where it has to succeed. It returns the bytes of "m".
pub fn expect_encoded(table: Table, options: Str) -> List<u8> {
  expect run_encode(table, options) == CommandResult {}
  read_file_bytes("m") else panic("it was written")
}

pub fn files_in(folder: Str) -> List<Text> {
  var names = List<Text>()
  main_host().edit_disk(disk => { names = disk.files.keys() })
  names.filter_map(name => name.cut_text("{folder}/").1.map(rest => "{rest}")).sorted()
}

pub fn refusal(message: Str) -> CommandResult {
  CommandResult { exit_code: 1, stderr: "huddle: {message}\n" }
}

pub fn talk_time(rows: [Str]) -> CommandResult {
  CommandResult { stdout: "track,name,seconds,percent,turns,longest\n{rows.join("\n")}\n" }
}
