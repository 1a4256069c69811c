// The WAV files that are being encoded. Each channel of each file is a track.
import error
import io
import parallel
import system
import tasks
import ./meeting { Meeting, Name, Track }
import ./wav { BadWav, Wav }

pub type Microphones { pub readonly meeting: Meeting, inputs: List<Input> }
type Input { file: io.File, wav: Wav }

pub fn open(paths: [Path]) -> Microphones {
  require paths.size > 0

  var inputs = List<Input>(), tracks = List<Track>()
  for path in paths { inputs.push(open_input(path)) }

  sample_rate = inputs[0].wav.format.sample_rate
  for input in inputs {
    format = input.wav.format
    if format.sample_rate != sample_rate {
      fail error.other(
        "{input.file.name}: its sample rate is {format.sample_rate} Hz, but the first file's is {sample_rate}"
      )
    }

    for channel in 0..format.channels {
      tracks.push(Track {
        name: track_name(input.file.name, channel, format.channels),
        length: input.wav.length,
      })
    }
  }

  if tracks.size > meeting.max_tracks {
    fail error.other(
      "there are {tracks.size} tracks, but a file holds at most {meeting.max_tracks}"
    )
  }

  Microphones { meeting: Meeting { sample_rate, tracks }, inputs }
}

fn open_input(path: Path) -> Input {
  file = io.open(path)
  kind = file.stat().kind
  if kind is not :file {
    fail file.error(if kind is :folder { :is_folder } else { :not_file })
  }

  parsed = wav.parse(file.size(), (at, size) => read_part(file, at, size)) catch BadWav(problem) {
    fail error.other("{file.name}: {system.unquoted_line(problem.message)}")
  }

  Input { file, wav: parsed }
}

// Ctrl-C is noticed here, since even finding a file's length can take reading all of it.
fn read_part(file: io.File, at: Int, size: Size) -> List<u8>? {
  if not tasks.yield_now() { fail file.error(:canceled) }
  file.read_exact(at, size)
}

fn track_name(path: Str, channel: Size, channels: Size) -> Name {
  (folder, after) = path.cut_last('/')
  (stem, _) = (after else folder).cut_last('.')
  meeting.to_name(if channels == 1 { "{stem}" } else { "{stem}-{channel + 1}" })
}

test track_name {
  "anna.wav", 0, 1       => "anna"
  "../in.d/Bo B", 0, 1   => "Bo_B"
  "/a/table.1.WAV", 2, 4 => "table.1-3"
}

// Returns those samples of each track, with zeros for any before its start or after its end.
pub fn Microphones.read(self, from: Int, to: Int) -> List<List<i16>> {
  var tracks = List<List<i16>>()
  for input in @inputs { tracks.append(input.read(from, to)) }
  tracks
}

fn Input.read(self, from: Int, to: Int) -> List<List<i16>> {
  Wav { format, start, length } = @wav
  first = max(from, 0)
  count = max(min(to, length) - first, 0)
  bytes = read_part(@file, start + min(first, length) * format.stride(), count * format.stride())
    else fail @file.error(:changed)

  parallel.filled_by(format.channels, channel => {
    var samples = List.filled(to - from, i16(0))
    format.extract(bytes, channel, edit samples[first - from..][..count])
    samples
  })
}
