// What may follow samples of a stated size, and what mustn't pass for that.
import random
import ./helpers/signals
import ./helpers/tags { BodySize, Extra, bytes_of }
import ./helpers/wavs {
  any_format, bytes_between, chunk, fields, long_header, mono_file, stale_file, unstated,
}
import ./wav { channels_of, header, parsed, parsed_in_reserve, to_bytes }

test "tags and padding may follow the samples, even outside the RIFF chunk" {
  after: List<u8> = each(
    chunk("cue ", "odd") + chunk("id3 ", "tags"),
    concat(["TAG", " ".repeat(125)]),
    concat(["ID3", [4, 0, 0, 0, 0, 0, 4], "tags"]),
    Extra.ape(4).bytes(),
    List.filled(100_000, u8(0)),
    [],
  )

  // An odd size should be padded with a zero, but some recorders write another byte, or none.
  pad: List<u8> = each([0], [0xff], [])
  start = concat(["WAVE", chunk("fmt ", fields(1, 1, 24)), "data", [3, 0, 0, 0], [0, 5, 0]])
  expect channels_of(concat(["RIFF", u32(start.size).le_bytes(), start, pad, after])) == [[5]]
}

test "a chunk with any name may follow the samples, if the file's own size counts it" (seed: u64) {
  var rng = random.new(seed)
  name = bytes_between(edit rng, 4, ' ', '~').utf8_lossy()
  (text, blank) =
    (bytes_between(edit rng, rng.below(30), 1, 255), List.filled(rng.below(30), u8(0)))
  counted: List<u8> = each(
    chunk(name, text) + blank,
    chunk(name, text) + chunk(name, blank),
    chunk(name, blank) + chunk("LIST", "tags"),
  )

  is_long = each(false, true)
  start = if is_long { long_header(2) } else { header(8000, 2) }
  var file = start + to_bytes([5, 6]) + counted
  file.store_le32(if is_long { 20 } else { 4 }, u32(file.size - 8))
  expect channels_of(file + List.filled(each(0, 100), u8(0))) == [[5, 6]]
}

test "an ordinary chunk may be blank and padded, even if the file's own size leaves it out" {
  name = each("LIST", "JUNK", "PAD ", "bext", "iXML", "cue ", "smpl", "id3 ", "ID3 ", "_PMX")
  zeros = List.filled(601, u8(0))
  expect channels_of(mono_file([5, 6]) + chunk(name, zeros) + zeros) == [[5, 6]]
}

test "a dead recorder's floats don't pass for a chunk that ends in its reserved gigabyte" {
  // The third is nearly 0.25, and spells "0}~>". The fourth would be a size of 1.05 billion.
  var floats = List<u8>()
  for bits in [u32(0), 0x3e00_0000, 0x3e7e_7d30, 0x3e90_0000, 0x3e00_0000] { floats.put_le32(bits) }
  expect parsed_in_reserve(stale_file(fields(3, 1, 32), floats, 8), 1 << 30) fails :malformed
}

test "a dead recorder's file is refused, whatever its samples spell and however much was reserved" (
  seed: u64,
) {
  var rng = random.new(seed)
  name = bytes_between(edit rng, 4, ' ', '~')
  later = bytes_between(edit rng, 40, 1, 255)
  size = each(0, 40, 41, rng.between(48, 9000), rng.between(9000, unstated))
  samples = concat([later[..12], name, u32(size).le_bytes(), later])
  var file = stale_file(any_format(), samples, 12)
  beyond = each(0, 1, 2, 5000)
  reserved = file.size + max(size - later.size, 0) + beyond
  expect parsed_in_reserve(file, reserved) fails :malformed

  // Some recorders count all that they reserve in the file's own size, or leave that unstated. Then
  // samples that fit their end or the file's exactly can't be told from a chunk.
  if size >= 48 and beyond >= 2 {
    file.store_le32(4, u32(each(min(reserved - 8, unstated), unstated)))
    expect parsed_in_reserve(file, reserved) fails :malformed
  }
}

test "a second recording in the same file is refused" {
  first = mono_file([5, 6])
  expect parsed(first + each(first, chunk("data", to_bytes([7, 8])))) fails :malformed
}

test "any tags, chunks and padding may follow a tag" (size: BodySize, later: List<Extra>) {
  tag: Extra = each(:id3v2(size), :id3v2_with_footer(size), :ape(size), :empty_ape)
  expect channels_of(mono_file([5, 6]) + tag.bytes() + bytes_of(later)) == [[5, 6]]
}

test "sound after any tags, chunks and padding is refused" (
  between: List<Extra>,
  seed: u64,
  size: u8,
) {
  samples = to_bytes(signals.vowel(seed, size) + [1000])
  more = each(samples, header(8000, size + Int(1)) + samples, chunk("data", samples))
  last: List<u8> = each([], Extra.id3v2(16).bytes(), Extra.ape(5).bytes())
  expect parsed(mono_file([5, 6]) + bytes_of(between) + more + last) fails :malformed
}

test "a tag that's cut short is refused" {
  tag = each(Extra.id3v2(9), Extra.id3v2_with_footer(9), Extra.ape(2)).bytes()
  expect parsed(mono_file([5, 6]) + tag[..each(1..tag.size)]) fails :malformed
}
