import random
import ./helpers/signals
import ./helpers/tags { BodySize, Extra, bytes_of }
import ./helpers/wavs {
  any_format, bytes_between, chunk, fields, file_of, long_header, mono_file, piped_file, unstated,
}
import ./wav { channels_of, header, parsed, to_bytes }
import ./wav_file { WavFile }

// These files state a size for their samples.

test "a size that would drop samples is refused" {
  expect parsed(header(8000, 0) + to_bytes([5, 6])) fails :malformed
  expect parsed(header(8000, 1), unseen: 2 + (1 << 32)) fails :malformed
}

test "a header that was last written partway through the recording is refused" {
  expect parsed(header(8000, 2) + to_bytes([5, 6, 7, 8, 9, 10, 11])) fails :malformed
}

test "an RF64 file whose recorder left its size at 0 is refused" {
  expect parsed(long_header(0) + to_bytes([5, 6])) fails :malformed
}

test "whatever sizes its header gives, a file is read whole or refused" (seed: u64, length: u8) {
  // It ends with sound, since silence after the stated end can't be told from padding.
  sound = each(signals.vowel(seed, length), signals.noise(seed, length, 2), signals.silence(length))
  samples = sound + [1000]
  is_long = each(false, true)
  has_true_total = each(false, true)
  ending: List<u8> = each([], chunk("LIST", "tags"))
  for stated in 0..=samples.size {
    start = if is_long { long_header(stated) } else { header(8000, stated) }
    var file = start + to_bytes(samples) + ending
    if has_true_total {
      file.store_le32(if is_long { 20 } else { 4 }, u32(file.size - 8))
    }

    if stated == samples.size {
      expect channels_of(file) == [samples]
    } else {
      expect parsed(file) fails :malformed
    }
  }
}

// These leave it unstated.

test "a file that was written to a pipe runs to its end" {
  var file = header(8000, 0) + to_bytes([5, 6])
  file.store_le32(40, unstated)
  expect channels_of(file) == [[5, 6]]
}

test "a tag that ends a file of unstated size isn't sound" {
  expect channels_of(piped_file(fields(1, 1, 16), to_bytes([5, 6])) + Extra.id3v2(16).bytes())
    == [[5, 6]]
}

test "a file of unstated size has just its samples, whichever tags end it" (
  seed: u64,
  size: BodySize,
  later: List<Extra>,
) {
  var rng = random.new(seed)
  format = any_format()
  stride = parsed(file_of(format, [])).format.stride()
  (sound, silence) = (rng.below(20), rng.below(3))
  samples = bytes_between(edit rng, sound * stride, 0, 255) + List.filled(silence * stride, u8(0))
  pad = List.filled(rng.below(1 + samples.size % 2), u8(0))
  ending: List<Extra> = each(
    [Extra.id3v2(size)] + later,
    [Extra.id3v2_with_footer(size)],
    [Extra.ape(size)] + later,
    [Extra.id3v1],
    [Extra.id3_chunk(size)],
    [Extra.list(size)],
    [Extra.list(size), Extra.zeros(size), Extra.id3v1],
  )

  expect parsed(piped_file(format, samples) + pad + bytes_of(ending)).length == sound + silence
}

test "samples of unstated size that only look like tags are sound" (inside: List<Extra>, cut: u8) {
  lookalike = bytes_of(inside)
  var samples = concat([[5, 0], lookalike, lookalike.first_items(cut % 8), [0xe8, 0x83]])
  samples.grow_to(samples.size.round_up(2) + each(0, 6), 0)
  ending: List<u8> = each([], Extra.id3v2(16).bytes())
  expect parsed(piped_file(fields(1, 1, 16), samples) + ending).length == samples.size / 2
}

test "a large tag is found wherever it begins" {
  tag = each(Extra.id3v2(20_000), Extra.ape(20_000), Extra.list(20_000)).bytes()
  for length in 32_760..32_770 {
    file = piped_file(fields(1, 1, 16), to_bytes(signals.noise(1, length, 32_767)))
    expect parsed(file + tag + tag + tag + tag).length == length
  }
}

test "a second recording is refused after one of unstated size too" (between: List<Extra>) {
  first = piped_file(fields(1, 1, 16), to_bytes([5, 6]))
  second = each(first, mono_file([7]), long_header(1) + to_bytes([7]))
  expect parsed(first + bytes_of(between) + second + bytes_of(between)) fails :malformed
}

// A file can't count its own reads, since they don't change it. But a test can see a port's calls.
port Meter {
  count(size: Size)
}

// A file that reports the size of each read to the meter.
data Metered { bytes: [u8] }

Metered is WavFile {
  fn size(self) -> Size { @bytes.size }

  fn read(self, at: Int, size: Size) -> List<u8>? {
    Meter.count(size)
    @bytes.slice(at, at + size)
  }
}

test "tags all through a file of unstated size don't have it read again and again" {
  part = to_bytes(signals.noise(1, 100_000, 9000)) + Extra.id3v2(16).bytes()
  file = piped_file(fields(1, 1, 16), List.filled(30, part).flat_map(bytes => bytes))
  _ = wav.parse(Metered { bytes: file })
  expect file.size <= Meter.count.calls.sum(call => call.args.size) < 2 * file.size
}
