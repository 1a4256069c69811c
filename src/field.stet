// Numbers of a few bits each, in a stream. These are low_bits' calls, with claims that see the
// stream as a list of bits: a write appends a number's bits, and a read takes them off the front.
import cursor/low_bits { Reader, Writer }

// The lowest `size` bits of a number that isn't negative, lowest first.
pub spec fn binary(value: Int, size: Int) -> [Int] {
  decreases size
  claim result.size == max(size, 0)

  if size <= 0 { [] } else { [value % 2] + binary(value / 2, size - 1) }
}

// The same in two's complement.
pub spec fn signed_binary(value: Int, size: Int) -> [Int] {
  binary(if value < 0 { value + pow2(size) } else { value }, size)
}

pub spec fn written(out: Writer) -> [Int] {
  opaque

  claim result.size == out.position()

  range_list(0, out.position()).map(i => low_bits.written_bit(out.out, out.out.size, out.buffer, i))
}

pub spec fn bits_of(bytes: [u8]) -> [Int] {
  opaque

  claim result.size == 8 * bytes.size

  range_list(0, 8 * bytes.size).map(i => low_bits.bit_at(bytes, i))
}

pub spec fn unread(bits: Reader) -> [Int] {
  opaque

  claim result.size == bits.remaining()

  bits_of(all_bytes(bits))[bits.position..]
}

pub spec fn comes_next(expected: [Int], bits: Reader) -> Bool {
  expected.is_prefix_of(unread(bits))
}

pub spec fn was_read(expected: [Int], before: Reader, after: Reader) -> Bool {
  unread(before) == expected + unread(after)
}

spec fn all_bytes(bits: Reader) -> [u8] {
  var finished = bits
  finished.skip(bits.remaining()) catch _ { return [] }
  finished.bytes_read()
}

pub inline fn put_unsigned(edit out: Writer, value: Int, size: Int) {
  require 0 <= size <= 16
  proved require 0 <= value < 1 << size
  claim written(out) == written(old out) + binary(value, size)
  claim out.position() == (old out).position() + size

  out.put(value, size)
  proof written_is_binary(out, (old out).position(), size)
}

pub inline fn put_signed(edit out: Writer, value: Int, size: Int) {
  require 1 <= size <= 16
  proved require -(1 << (size - 1)) <= value < 1 << (size - 1)
  claim written(out) == written(old out) + signed_binary(value, size)
  claim out.position() == (old out).position() + size

  out.put(value, size)
  proof written_is_binary(out, (old out).position(), size)
  prove u64.wrap(value) % pow2(size) == if value < 0 { value + pow2(size) } else { value } by {
    cases size
  }
}

pub fn finish(take out: Writer) -> List<u8> {
  claim written(out).is_prefix_of(bits_of(result))
  claim result.size == (out.position() + 7) / 8

  out.finish()
}

pub inline fn reader(bytes: [u8]) -> Reader {
  claim unread(result) == bits_of(bytes)

  low_bits.reader(bytes)
}

pub inline fn unsigned(edit bits: Reader, size: Int) -> Int {
  require 0 <= size <= 16
  claim if succeeds { 0 <= result < 1 << size }
  claim every sent in 0..1 << size {
    if comes_next(binary(sent, size), old bits) {
      succeeds and result == sent and was_read(binary(sent, size), old bits, bits)
    }
  }

  value = bits.unsigned(size)
  proof read_is_binary(all_bytes(bits), old bits.position, size)
  prove was_read(binary(value, size), old bits, bits)
  prove every sent in 0..1 << size {
    if comes_next(binary(sent, size), old bits) { sent == value }
  } by {
    binary_is_unique(sent, value, size)
  }

  value
}

pub inline fn signed(edit bits: Reader, size: Int) -> Int {
  require 1 <= size <= 16
  claim if succeeds { -(1 << (size - 1)) <= result < 1 << (size - 1) }
  claim every sent in -(1 << (size - 1))..1 << (size - 1) {
    if comes_next(signed_binary(sent, size), old bits) {
      succeeds and result == sent and was_read(signed_binary(sent, size), old bits, bits)
    }
  }

  value = unsigned(edit bits, size)
  if value < 1 << (size - 1) { value } else { value - (1 << size) }
}

proof fn written_is_binary(out: Writer, at: Int, size: Int) {
  require 0 <= at, 0 <= size, at + size <= out.position()
  decreases size
  claim out.number_at(at, size) >= 0
  claim written(out)[at..at + size] == binary(out.number_at(at, size), size)

  if size > 0 { written_is_binary(out, at + 1, size - 1) }
}

proof fn read_is_binary(bytes: [u8], at: Int, size: Int) {
  require 0 <= at, 0 <= size, at + size <= 8 * bytes.size
  decreases size
  claim bits_of(bytes)[at..at + size] == binary(low_bits.number_at(bytes, at, size), size)

  if size > 0 { read_is_binary(bytes, at + 1, size - 1) }
}

proof fn binary_is_unique(a: Int, b: Int, size: Int) {
  require 0 <= size, 0 <= a < pow2(size), 0 <= b < pow2(size), binary(a, size) == binary(b, size)
  decreases size
  claim a == b

  if size > 0 { binary_is_unique(a / 2, b / 2, size - 1) }
}
