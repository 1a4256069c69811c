import ./helpers/wavs { fields, file_of }

// A file whose last `unseen` bytes can't be read.
data InMemory { bytes: [u8], unseen: Size }

InMemory is WavFile {
  fn size(self) -> Size { @bytes.size + @unseen }
  fn read(self, at: Int, size: Size) -> List<u8>? { @bytes.slice(at, at + size) }
}

pub fn parsed(file: [u8], unseen: Size = 0) -> Wav { parse(InMemory { bytes: file, unseen }) }

// A file that goes on with zeros, up to the size that its recorder reserved.
data InReserve { bytes: [u8], reserved: Size }

InReserve is WavFile {
  fn size(self) -> Size { @reserved }

  fn read(self, at: Int, size: Size) -> List<u8>? {
    if at + size > @reserved { return none }
    var part = copy @bytes[min(at, @bytes.size)..].first_items(size)
    part.grow_to(size, 0)
    part
  }
}

pub fn parsed_in_reserve(file: [u8], reserved: Size) -> Wav {
  parse(InReserve { bytes: file, reserved })
}

pub fn channels_of(file: [u8]) -> List<List<i16>> {
  Wav { format, start, length } = parsed(file)
  List.filled_by(format.channels, channel => {
    var out = List.filled(length, i16(0))
    format.extract(file[start..][..length * format.stride()], channel, edit out)
    out
  })
}

test "what it writes reads back" (samples: List<i16>, sample_rate: SampleRate) {
  file = header(sample_rate, samples.size) + to_bytes(samples)
  expect channels_of(file) == [samples]
  expect parsed(file).format.sample_rate == sample_rate
}

test "channels are taken apart, and other chunks are skipped" {
  expect channels_of(file_of(fields(1, 2, 16), to_bytes([1, -2, 3, -4]))) == [[1, 3], [-2, -4]]
  expect channels_of(file_of(fields(1, 1, 16), [])) == [[]]
}

test "wider samples are rounded to 16 bits" {
  extensible = fields(0xfffe, 1, 24) + [22, 0, 24, 0, 0, 0, 0, 0, 1, 0] + List.filled(14, u8(0))
  expect channels_of(file_of(extensible, [0x80, 1, 0, 0xff, 0xff, 0x7f, 0x7f, 0, 0x80]))
    == [[2, 32767, -32768]]
  expect channels_of(file_of(fields(1, 1, 32), [9, 0x90, 0xfe, 0xff])) == [[-1]]

  var floats = List<u8>()
  for value in [F32(0.5), -7.0, 1.0, F32.nan()] { floats.put_le32(value.bits()) }
  expect channels_of(file_of(fields(3, 1, 32), floats)) == [[16384, -32768, 32767, 0]]
}

test "a track of more than 4 GB is written and read as RF64" {
  start = header(48_000, 1 << 32)
  expect start.starts_with("RF64") and start.le64(20) == u64(start.size - 8 + (2 << 32))
  expect parsed(start, unseen: 2 << 32).length == 1 << 32
}

test "other files are refused" {
  expect parsed("ID3 and then an MP3") fails :not_wav
  expect parsed(header(8000, 2) + to_bytes([5])) fails :cut_short
  expect parsed(file_of(fields(7, 1, 8), [])) fails :unsupported
  expect parsed(file_of(fields(1, 0, 16), [])) fails :malformed
  expect parsed(file_of(fields(1, 2, 16), [0, 0])) fails :malformed
}

test "no damaged byte makes it panic, or changes its length" {
  var file = file_of(fields(1, 2, 16), to_bytes([1, 2, 3, 4]))
  file[each(0..file.size)] = each(0, 1, 0xff)
  channels = channels_of(file) catch _ { return }
  expect channels.map(samples => samples.size) == [2, 2]
}
