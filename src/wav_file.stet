// The bytes of a WAV file, on a disk or in a test, and the reasons for refusing them.

// A chunk begins with its name and the size of its body.
pub const chunk_head_bytes = 8

// How much is read at a time to see what comes next.
const peeked_bytes = 4096

// How much is searched at a time.
const searched_bytes = 1 << 16

pub table BadWav | message: Str {
  not_wav        | "it isn't a WAV file"
  cut_short      | "it's cut short"
  malformed      | "its header doesn't match its samples"
  unsupported    | "its samples aren't 16, 24 or 32-bit integers, or 32-bit floats"
  sample_rate    | "its sample rate isn't between 1 and 384 kHz"
}

pub trait WavFile {
  type Failure
  size(self) -> Size

  // Returns exactly `size` bytes, or none if the file ends first.
  read(self, at: Int, size: Size) -> List<u8>? fails Self.Failure
}

// The next `most` bytes from `at`, or all that are left.
pub fn WavFile.peek(self, at: Size, most: Size = peeked_bytes) -> List<u8> {
  @read(at, min(@size() - at, most)) else fail BadWav.cut_short
}

// Where any of these words first begins, from `from` on.
pub fn WavFile.find(self, words: [Str], from: Size) -> Size? {
  for first in from..@size() by searched_bytes {
    // The pieces overlap, since a word may begin in one and end in the next.
    piece = @peek(first, searched_bytes + peeked_bytes)
    offset = words.filter_map(word => piece.find_bytes(word)).min() else continue
    if offset < searched_bytes { return first + offset }
  }

  none
}

pub fn begins_wav(bytes: [u8]) -> Bool {
  (bytes.starts_with("RIFF") or bytes.starts_with("RF64")) and bytes.slice(8, 12) == "WAVE".bytes
}
