// Tells sound from the *extras* that may follow a WAV file's samples: chunks, tags and padding.
import ./wav { BadWav }

// How much of what follows the samples is read at a time.
const peeked_bytes = 4096

// Samples can spell any name and size, but will hardly ever spell one of these names.
const familiar_chunks: List<Text> = [
  "LIST", "list", "JUNK", "junk", "JUNQ", "PAD ", "FLLR", "fmt ", "fact", "cue ", "plst", "labl",
  "note", "ltxt", "smpl", "inst", "DISP", "CSET", "id3 ", "ID3 ", "bext", "ubxt", "iXML", "axml",
  "bxml", "sxml", "chna", "cart", "levl", "link", "mext", "qlty", "r64m", "dbmd", "MD5 ", "_PMX",
  "XMP ", "C2PA", "PEAK", "afsp", "acid", "strc", "tlst", "minf", "elm1", "regn", "umid", "ovwf",
  "DGDA", "LGWV", "ResU", "AFAn", "AFmd", "CDif", "SMED", "SNDM", "guan", "wamd",
]

// The size in the file's header covers its first `counted` bytes.
pub data Bounds { file_size: Size, counted: Size }

// Returns where the run of whole extras that begins at `from` ends. `read` is as for `wav.parse`.
pub fn skip<E>(from: Size, bounds: Bounds, read: fn(Int, Size) -> List<u8>? fails E) -> Size {
  var at = from
  while at < bounds.file_size {
    left = bounds.file_size - at
    next = read(at, min(left, peeked_bytes)) else fail BadWav.cut_short
    size = tag_size(next, left)
      else padding_size(next)
      else chunk_size(next, at, bounds, read)
      else break
    if size > left { break }
    at += size
  }

  at
}

fn padding_size(next: [u8]) -> Size? {
  if next is not [0, ..] { return none }
  next.find_where(byte => byte != 0) else next.size
}

// Some programs add tags to the end of any kind of file. It has `left` bytes from `next` on.
fn tag_size(next: [u8], left: Size) -> Size? {
  if next is ['I', 'D', '3', 2..=4, 0, ..] or next.starts_with("APETAGEX") { return left }
  if next.starts_with("TAG") and left == 128 { left } else { none }
}

// The size of the chunk that `next` begins at `at`. It's none if those may well be samples.
fn chunk_size<E>(
  next: [u8],
  at: Size,
  bounds: Bounds,
  read: fn(Int, Size) -> List<u8>? fails E,
) -> Size? {
  size = 8 + Int(try next.le32(4))
  if familiar_chunks.any(name => next.starts_with(name)) { return size }

  has_samples = ["data", "RIFF", "RF64"].any(name => next.starts_with(name))
  if has_samples or not is_printable(next[..4]) { return none }

  // Any other chunk needs the header to count it, give or take a byte of padding.
  end = at + size
  if end > bounds.counted + 1 { return none }

  // A dead recorder's header may count all that it reserved, but then a false chunk ends in zeros.
  if end < bounds.counted - 1 {
    around_end = read(end - 8, 10) else fail BadWav.cut_short
    if around_end.all(byte => byte == 0) { return none }
  }

  size
}

fn is_printable(name: [u8]) -> Bool { name.all(byte => byte is ' '..='~') }
