import random
import ./helpers/signals
import ./helpers/tags { BodySize, Extra, bytes_of }
import ./helpers/wavs {
  chunk, fields, file_of, long_header, mono_file, piped_file, stale_file, unstated,
}

// A file whose last `unseen` bytes can't be read.
data InMemory { bytes: [u8], unseen: Size }

InMemory is WavFile {
  fn size(self) -> Size { @bytes.size + @unseen }
  fn read(self, at: Int, size: Size) -> List<u8>? { @bytes.slice(at, at + size) }
}

fn parsed(file: [u8], unseen: Size = 0) -> Wav { parse(InMemory { bytes: file, unseen }) }

fn channels_of(file: [u8]) -> List<List<i16>> {
  Wav { format, start, length } = parsed(file)
  List.filled_by(format.channels, channel => {
    var out = List.filled(length, i16(0))
    format.extract(file[start..][..length * format.stride()], channel, edit out)
    out
  })
}

test "what it writes reads back" (samples: List<i16>, sample_rate: SampleRate) {
  file = header(sample_rate, samples.size) + to_bytes(samples)
  expect channels_of(file) == [samples]
  expect parsed(file).format.sample_rate == sample_rate
}

test "channels are taken apart, and other chunks are skipped" {
  expect channels_of(file_of(fields(1, 2, 16), to_bytes([1, -2, 3, -4]))) == [[1, 3], [-2, -4]]
  expect channels_of(file_of(fields(1, 1, 16), [])) == [[]]
}

test "wider samples are rounded to 16 bits" {
  extensible = fields(0xfffe, 1, 24) + [22, 0, 24, 0, 0, 0, 0, 0, 1, 0] + List.filled(14, u8(0))
  expect channels_of(file_of(extensible, [0x80, 1, 0, 0xff, 0xff, 0x7f, 0x7f, 0, 0x80]))
    == [[2, 32767, -32768]]
  expect channels_of(file_of(fields(1, 1, 32), [9, 0x90, 0xfe, 0xff])) == [[-1]]

  var floats = List<u8>()
  for value in [F32(0.5), -7.0, 1.0, F32.nan()] { floats.put_le32(value.bits()) }
  expect channels_of(file_of(fields(3, 1, 32), floats)) == [[16384, -32768, 32767, 0]]
}

test "a track of more than 4 GB is written and read as RF64" {
  start = header(48_000, 1 << 32)
  expect start.starts_with("RF64") and start.le64(20) == u64(start.size - 8 + (2 << 32))
  expect parsed(start, unseen: 2 << 32).length == 1 << 32
}

test "a file that was written to a pipe runs to its end" {
  var file = header(8000, 0) + to_bytes([5, 6])
  file.store_le32(40, unstated)
  expect channels_of(file) == [[5, 6]]
}

test "a size that would drop samples is refused" {
  expect parsed(header(8000, 0) + to_bytes([5, 6])) fails :malformed
  expect parsed(header(8000, 1), unseen: 2 + (1 << 32)) fails :malformed
}

test "a header that was last written partway through the recording is refused" {
  expect parsed(header(8000, 2) + to_bytes([5, 6, 7, 8, 9, 10, 11])) fails :malformed
}

test "an RF64 file whose recorder left its size at 0 is refused" {
  expect parsed(long_header(0) + to_bytes([5, 6])) fails :malformed
}

test "whatever sizes its header gives, a file is read whole or refused" (seed: u64, length: u8) {
  // It ends with sound, since silence after the stated end can't be told from padding.
  sound = each(signals.vowel(seed, length), signals.noise(seed, length, 2), signals.silence(length))
  samples = sound + [1000]
  is_long = each(false, true)
  has_true_total = each(false, true)
  ending: List<u8> = each([], chunk("LIST", "tags"))
  for stated in 0..=samples.size {
    start = if is_long { long_header(stated) } else { header(8000, stated) }
    var file = start + to_bytes(samples) + ending
    if has_true_total {
      file.store_le32(if is_long { 20 } else { 4 }, u32(file.size - 8))
    }

    if stated == samples.size {
      expect channels_of(file) == [samples]
    } else {
      expect parsed(file) fails :malformed
    }
  }
}

test "a second recording in the same file is refused" {
  first = mono_file([5, 6])
  expect parsed(first + each(first, chunk("data", to_bytes([7, 8])))) fails :malformed
}

test "tags and padding may follow the samples, even outside the RIFF chunk" {
  after: List<u8> = each(
    chunk("cue ", "odd") + chunk("id3 ", "tags"),
    concat(["TAG", " ".repeat(125)]),
    concat(["ID3", [4, 0, 0, 0, 0, 0, 4], "tags"]),
    Extra.ape(4).bytes(),
    List.filled(100_000, u8(0)),
    [],
  )

  // An odd size should be padded with a zero, but some recorders write another byte, or none.
  pad: List<u8> = each([0], [0xff], [])
  start = concat(["WAVE", chunk("fmt ", fields(1, 1, 24)), "data", [3, 0, 0, 0], [0, 5, 0]])
  expect channels_of(concat(["RIFF", u32(start.size).le_bytes(), start, pad, after])) == [[5]]
}

test "other files are refused" {
  expect parsed("ID3 and then an MP3") fails :not_wav
  expect parsed(header(8000, 2) + to_bytes([5])) fails :cut_short
  expect parsed(file_of(fields(7, 1, 8), [])) fails :unsupported
  expect parsed(file_of(fields(1, 0, 16), [])) fails :malformed
  expect parsed(file_of(fields(1, 2, 16), [0, 0])) fails :malformed
}

test "no damaged byte makes it panic, or changes its length" {
  var file = file_of(fields(1, 2, 16), to_bytes([1, 2, 3, 4]))
  file[each(0..file.size)] = each(0, 1, 0xff)
  channels = channels_of(file) catch _ { return }
  expect channels.map(samples => samples.size) == [2, 2]
}

// A file that goes on with zeros, up to the size that its recorder reserved.
data InReserve { bytes: [u8], reserved: Size }

InReserve is WavFile {
  fn size(self) -> Size { @reserved }

  fn read(self, at: Int, size: Size) -> List<u8>? {
    if at + size > @reserved { return none }
    var part = copy @bytes[min(at, @bytes.size)..].first_items(size)
    part.grow_to(size, 0)
    part
  }
}

fn parsed_in_reserve(file: [u8], reserved: Size) -> Wav {
  parse(InReserve { bytes: file, reserved })
}

test "a dead recorder's floats don't pass for a chunk that ends in its reserved gigabyte" {
  // The third is nearly 0.25, and spells "0}~>". The fourth would be a size of 1.05 billion.
  var floats = List<u8>()
  for bits in [u32(0), 0x3e00_0000, 0x3e7e_7d30, 0x3e90_0000, 0x3e00_0000] { floats.put_le32(bits) }
  expect parsed_in_reserve(stale_file(fields(3, 1, 32), floats, 8), 1 << 30) fails :malformed
}

fn bytes_between(edit rng: random.Rng, size: Size, low: u8, high: u8) -> List<u8> {
  var bytes = List<u8>()
  for _ in 0..size { bytes.push(u8(rng.between(low, high))) }
  bytes
}

fn any_format() -> List<u8> {
  each(fields(1, 1, 16), fields(1, 1, 24), fields(1, 2, 24), fields(1, 1, 32), fields(3, 1, 32))
}

test "a dead recorder's file is refused, whatever its samples spell and however much was reserved" (
  seed: u64,
) {
  var rng = random.new(seed)
  name = bytes_between(edit rng, 4, ' ', '~')
  later = bytes_between(edit rng, 40, 1, 255)
  size = each(0, 40, 41, rng.between(48, 9000), rng.between(9000, unstated))
  samples = concat([later[..12], name, u32(size).le_bytes(), later])
  var file = stale_file(any_format(), samples, 12)
  beyond = each(0, 1, 2, 5000)
  reserved = file.size + max(size - later.size, 0) + beyond
  expect parsed_in_reserve(file, reserved) fails :malformed

  // Some recorders count all that they reserve in the file's own size, or leave that unstated. Then
  // samples that fit their end or the file's exactly can't be told from a chunk.
  if size >= 48 and beyond >= 2 {
    file.store_le32(4, u32(each(min(reserved - 8, unstated), unstated)))
    expect parsed_in_reserve(file, reserved) fails :malformed
  }
}

test "a chunk with any name may follow the samples, if the file's own size counts it" (seed: u64) {
  var rng = random.new(seed)
  name = bytes_between(edit rng, 4, ' ', '~').utf8_lossy()
  (text, blank) =
    (bytes_between(edit rng, rng.below(30), 1, 255), List.filled(rng.below(30), u8(0)))
  counted: List<u8> = each(
    chunk(name, text) + blank,
    chunk(name, text) + chunk(name, blank),
    chunk(name, blank) + chunk("LIST", "tags"),
  )

  is_long = each(false, true)
  start = if is_long { long_header(2) } else { header(8000, 2) }
  var file = start + to_bytes([5, 6]) + counted
  file.store_le32(if is_long { 20 } else { 4 }, u32(file.size - 8))
  expect channels_of(file + List.filled(each(0, 100), u8(0))) == [[5, 6]]
}

test "an ordinary chunk may be blank and padded, even if the file's own size leaves it out" {
  name = each("LIST", "JUNK", "PAD ", "bext", "iXML", "cue ", "smpl", "id3 ", "ID3 ", "_PMX")
  zeros = List.filled(601, u8(0))
  expect channels_of(mono_file([5, 6]) + chunk(name, zeros) + zeros) == [[5, 6]]
}

test "sound after any tags, chunks and padding is refused" (
  between: List<Extra>,
  seed: u64,
  size: u8,
) {
  samples = to_bytes(signals.vowel(seed, size) + [1000])
  more = each(samples, header(8000, size + Int(1)) + samples, chunk("data", samples))
  last: List<u8> = each([], Extra.id3v2(16).bytes(), Extra.ape(5).bytes())
  expect parsed(mono_file([5, 6]) + bytes_of(between) + more + last) fails :malformed
}

test "any tags, chunks and padding may follow a tag" (size: BodySize, later: List<Extra>) {
  tag: Extra = each(:id3v2(size), :id3v2_with_footer(size), :ape(size), :empty_ape)
  expect channels_of(mono_file([5, 6]) + tag.bytes() + bytes_of(later)) == [[5, 6]]
}

test "a tag that's cut short is refused" {
  tag = each(Extra.id3v2(9), Extra.id3v2_with_footer(9), Extra.ape(2)).bytes()
  expect parsed(mono_file([5, 6]) + tag[..each(1..tag.size)]) fails :malformed
}

test "a tag that ends a file of unstated size isn't sound" {
  expect channels_of(piped_file(fields(1, 1, 16), to_bytes([5, 6])) + Extra.id3v2(16).bytes())
    == [[5, 6]]
}

test "a file of unstated size has just its samples, whichever tags end it" (
  seed: u64,
  size: BodySize,
  later: List<Extra>,
) {
  var rng = random.new(seed)
  format = any_format()
  stride = parse_format(format).stride()
  (sound, silence) = (rng.below(20), rng.below(3))
  samples = bytes_between(edit rng, sound * stride, 0, 255) + List.filled(silence * stride, u8(0))
  pad = List.filled(rng.below(1 + samples.size % 2), u8(0))
  ending: List<Extra> = each(
    [Extra.id3v2(size)] + later,
    [Extra.id3v2_with_footer(size)],
    [Extra.ape(size)] + later,
    [Extra.id3v1],
    [Extra.id3_chunk(size)],
    [Extra.list(size)],
    [Extra.list(size), Extra.zeros(size), Extra.id3v1],
  )

  expect parsed(piped_file(format, samples) + pad + bytes_of(ending)).length == sound + silence
}

test "samples of unstated size that only look like tags are sound" (inside: List<Extra>, cut: u8) {
  lookalike = bytes_of(inside)
  var samples = concat([[5, 0], lookalike, lookalike.first_items(cut % 8), [0xe8, 0x83]])
  samples.grow_to(samples.size.round_up(2) + each(0, 6), 0)
  ending: List<u8> = each([], Extra.id3v2(16).bytes())
  expect parsed(piped_file(fields(1, 1, 16), samples) + ending).length == samples.size / 2
}

test "a large tag is found wherever it begins" {
  tag = each(Extra.id3v2(20_000), Extra.ape(20_000), Extra.list(20_000)).bytes()
  for length in 32_760..32_770 {
    file = piped_file(fields(1, 1, 16), to_bytes(signals.noise(1, length, 32_767)))
    expect parsed(file + tag + tag + tag + tag).length == length
  }
}

test "a second recording is refused after one of unstated size too" (between: List<Extra>) {
  first = piped_file(fields(1, 1, 16), to_bytes([5, 6]))
  second = each(first, mono_file([7]), long_header(1) + to_bytes([7]))
  expect parsed(first + bytes_of(between) + second + bytes_of(between)) fails :malformed
}

// Reading can't change a file, so this one reports its reads to a port, whose calls a test can see.
port Meter {
  count(size: Size)
}

data Metered { bytes: [u8] }

Metered is WavFile {
  fn size(self) -> Size { @bytes.size }

  fn read(self, at: Int, size: Size) -> List<u8>? {
    Meter.count(size)
    @bytes.slice(at, at + size)
  }
}

test "tags all through a file of unstated size don't have it read again and again" {
  part = to_bytes(signals.noise(1, 100_000, 9000)) + Extra.id3v2(16).bytes()
  file = piped_file(fields(1, 1, 16), List.filled(30, part).flat_map(bytes => bytes))
  _ = parse(Metered { bytes: file })
  expect file.size <= Meter.count.calls.sum(call => call.args.size) < 2 * file.size
}
