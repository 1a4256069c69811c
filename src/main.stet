import cli
import error
import io
import sockets
import system
import tasks
import ./allocation { LeaderBits }
import ./archive
import ./budget { Rate }
import ./chooser { LeadRule }
import ./container
import ./encoder
import ./export
import ./listing
import ./meeting { Meeting }
import ./microphones
import ./talk
import ./timeline { Timeline }
import ./trim { BadTrim }

// Compresses a table of microphones by following whoever is speaking.
data Options { command: Command }

type Command =
  | encode(wav: Files, Encode)      // compress WAV files, in which each channel is a microphone
  | decode(file: cli.File, Decode)  // export separate tracks, and a timeline of leaders
  | inspect(file: cli.File)         // print how each track is stored in each frame, as CSV
  | talk(file: cli.File)            // print how long each seat spoke, and in how many turns, as CSV

type Files = List<cli.File> where it.size > 0

data Encode {
  rate: Rate,        // the most that the whole file may take, in kbit/s
  out: cli.File,     // the file to write
  speech: Bool,      // follow speech above each microphone's background, and mark pauses
  trim: List<Text>,  // with --speech, count these tracks as louder or quieter, as in 2=-12,5=3

  // give every frame's leader at least this many bits a sample
  leader_bits: LeaderBits?,
}

data Decode {
  out: cli.File,  // the folder to write into
}

Options is cli.Cli { command as "COMMAND" }

Encode is cli.Cli {
  rate as "-r --rate KBITS",
  out as "-o --out FILE",
  trim as "--trim TRACK=DB,...",
  leader_bits as "--leader-bits N"
}

Decode is cli.Cli { out as "-o --out FOLDER" }

fn encode(inputs: [Path], options: Encode, out: Path) {
  claim before io.save_with(path, _, _) { may_replace(path) returned true }

  if not options.speech and not options.trim.is_empty() { fail BadTrim.needs_speech }
  trims = trim.parse(options.trim)
  table = microphones.open(inputs)
  trims.check_tracks(table.meeting.tracks.size)
  rule: LeadRule = if options.speech { :by_speech(trims) } else { :by_energy }
  meeting = Meeting { ..table.meeting, marks_pauses: rule.finds_pauses() }
  if not may_replace(out) { fail left_alone(out) }

  io.save_with(out, add => {
    encoder.encode(
      meeting,
      options.rate,
      options.leader_bits,
      rule,
      (from, to) => table.read(from, to),
      add,
    )

    // Another program may have put a file there meanwhile.
    if not may_replace(out) { fail left_alone(out) }
  })
}

fn left_alone(path: Path) -> error.Error {
  error.other("{path}: it exists, and isn't a huddle file, so it was left alone")
}

// A slip such as `--out *.wav` mustn't cost anyone a recording.
fn may_replace(path: Path) -> Bool {
  found = io.stat(path) else return true
  if found.size == 0 { return true }
  io.open(path).read_exact(0, container.signature.size) == container.signature.bytes
}

fn inspect(path: Path) {
  var opened = archive.open(path)
  meeting = opened.meeting()
  io.with_stdout(add => {
    add(listing.heading)
    while opened.next_block() is some(block) { add(listing.rows_of(block, meeting)) }
  })
}

// Nothing is printed until the whole file has been checked.
fn print_talk_time(path: Path) {
  var opened = archive.open(path), timeline = Timeline()
  while opened.next_block() is some(block) {
    invariant timeline.seats.size
      == container.frames_in(opened.decoder.blocks_read, opened.meeting())

    timeline.add_block(block)
  }

  io.write_stdout(talk.csv(timeline.rows(opened.meeting()), opened.meeting()))
}

fn run(command: Command) {
  match command {
    :encode(files, options) => encode(files.map(file => file.path()), options, options.out.path())
    :decode(file, options) => export.save(archive.open(file.path()), options.out.path())
    :inspect(file) => inspect(file.path())
    :talk(file) => print_talk_time(file.path())
  }
}

fn exit_code_of(command: Command) -> u8 {
  run(command) catch e {
    if tasks.is_canceled() { return 1 }
    if e is BadTrim(problem) { return cli.report(cli.invalid("huddle", problem.message)) }
    if e is io.Error { reason: :closed, .. } { return 141 }  // as after `| head`
    return io.report(1, "huddle: {system.unquoted_line("{e}")}")
  }

  0
}

fn main() -> u8 {
  options = cli.read<Options>("huddle") catch e { return cli.report(e) }

  // Ctrl-C cancels the work, which then removes the files that it hadn't finished.
  (code, signal) =
    sockets.until_signal([:int, :term, :hup], 5s, () => exit_code_of(options.command))
  if signal is some(received) { Signals.exit_with_signal(received) }
  code
}
