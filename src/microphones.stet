// The WAV files that are being encoded. Each channel of each file is a track.
import error
import io
import parallel
import system
import tasks
import ./meeting { Meeting, Name, Track }
import ./wav { Wav }
import ./wav_file { BadWav, WavFile }

pub type Microphones { pub readonly meeting: Meeting, inputs: List<Input> }
type Input { opened: OpenFile, wav: Wav }
type OpenFile { file: io.File, when_opened: io.Stat }

pub fn open(paths: [Path]) -> Microphones {
  require paths.size > 0

  var inputs = List<Input>(), tracks = List<Track>()
  for path in paths { inputs.push(open_input(path)) }

  sample_rate = inputs[0].wav.format.sample_rate
  for input in inputs {
    (path, format) = (input.opened.file.name, input.wav.format)
    if format.sample_rate != sample_rate {
      fail error.other(
        "{path}: its sample rate is {format.sample_rate} Hz, but the first file's is {sample_rate}"
      )
    }

    for channel in 0..format.channels {
      tracks.push(Track {
        name: track_name(path, channel, format.channels),
        length: input.wav.length,
      })
    }
  }

  if tracks.size > meeting.max_tracks {
    fail error.other(
      "there are {tracks.size} tracks, but a file holds at most {meeting.max_tracks}"
    )
  }

  Microphones { meeting: Meeting { sample_rate, tracks }, inputs }
}

fn open_input(path: Path) -> Input {
  file = io.open(path)
  when_opened = file.stat()
  kind = when_opened.kind
  if kind is not :file {
    fail file.error(if kind is :folder { :is_folder } else { :not_file })
  }

  opened = OpenFile { file, when_opened }
  parsed = wav.parse(opened) catch BadWav(problem) {
    opened.check_unchanged()
    fail error.other("{opened.file.name}: {system.unquoted_line(problem.message)}")
  }

  Input { opened, wav: parsed }
}

// This asks the open file and not its name, since moving another into its place does no harm.
fn OpenFile.check_unchanged(self) {
  now = @file.stat()
  if now.size != @when_opened.size or now.modified != @when_opened.modified {
    fail @file.error(:changed)
  }
}

OpenFile is WavFile {
  fn size(self) -> Size { @when_opened.size }

  // Ctrl-C is noticed here, since even finding a file's length can take reading all of it.
  fn read(self, at: Int, size: Size) -> List<u8>? fails io.Error {
    if not tasks.yield_now() { fail @file.error(:canceled) }
    @file.read_exact(at, size)
  }
}

fn track_name(path: Str, channel: Size, channels: Size) -> Name {
  (folder, after) = path.cut_last('/')
  (stem, _) = (after else folder).cut_last('.')
  meeting.to_name(if channels == 1 { "{stem}" } else { "{stem}-{channel + 1}" })
}

test track_name {
  "anna.wav", 0, 1       => "anna"
  "../in.d/Bo B", 0, 1   => "Bo_B"
  "/a/table.1.WAV", 2, 4 => "table.1-3"
}

// Returns those samples of each track, with zeros for any before its start or after its end.
pub fn Microphones.read(self, from: Int, to: Int) -> List<List<i16>> {
  var tracks = List<List<i16>>()
  for input in @inputs { tracks.append(input.read(from, to)) }
  tracks
}

fn Input.read(self, from: Int, to: Int) -> List<List<i16>> {
  Wav { format, start, length } = @wav
  first = max(from, 0)
  count = max(min(to, length) - first, 0)
  bytes = @opened.read(start + min(first, length) * format.stride(), count * format.stride())
    else fail @opened.file.error(:changed)

  // This has to come after the read, or a write between the two would go unseen.
  @opened.check_unchanged()

  parallel.filled_by(format.channels, channel => {
    var samples = List.filled(to - from, i16(0))
    format.extract(bytes, channel, edit samples[first - from..][..count])
    samples
  })
}
