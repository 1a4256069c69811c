// Tells sound from the *extras* that may follow a WAV file's samples: chunks, tags and padding.
import ./wav { BadWav }

// How much of what follows the samples is read at a time.
const peeked_bytes = 4096

// Returns where the run of whole extras that begins at `from` ends. `read` is as for `wav.parse`.
pub fn skip<E>(from: Size, file_size: Size, read: fn(Int, Size) -> List<u8>? fails E) -> Size {
  var at = from
  while at < file_size {
    next = read(at, min(file_size - at, peeked_bytes)) else fail BadWav.cut_short
    at += extra_size(next, file_size - at) else break
  }

  at
}

// The size of the padding, tags or other chunk that these bytes begin, if they begin any of those.
// The file has `left` bytes from there on.
fn extra_size(next: [u8], left: Size) -> Size? {
  if next is [0, ..] { return next.find_where(byte => byte != 0) else next.size }

  // Some programs add tags to the end of any kind of file.
  if next is ['I', 'D', '3', 2..=4, 0, ..] or next.starts_with("APETAGEX") { return left }
  if next.starts_with("TAG") and left == 128 { return left }

  size = 8 + Int(try next.le32(4))
  is_chunk = next[..4].all(byte => byte is ' '..='~') and size <= left
  has_samples = ["data", "RIFF", "RF64"].any(id => next.starts_with(id))
  if is_chunk and not has_samples { size } else { none }
}
