// Tells sound from the *extras* that may follow a WAV file's samples: chunks, tags and padding.
import ./wav_file { BadWav, WavFile, chunk_head_bytes }

const id3v1_bytes = 128
const ape_mark_bytes = 32

// Samples can spell any name and size, but will hardly ever spell one of these names.
const familiar_chunks: List<Text> = [
  "LIST", "list", "JUNK", "junk", "JUNQ", "PAD ", "FLLR", "fmt ", "fact", "cue ", "plst", "labl",
  "note", "ltxt", "smpl", "inst", "DISP", "CSET", "id3 ", "ID3 ", "bext", "ubxt", "iXML", "axml",
  "bxml", "sxml", "chna", "cart", "levl", "link", "mext", "qlty", "r64m", "dbmd", "MD5 ", "_PMX",
  "XMP ", "C2PA", "PEAK", "afsp", "acid", "strc", "tlst", "minf", "elm1", "regn", "umid", "ovwf",
  "DGDA", "LGWV", "ResU", "AFAn", "AFmd", "CDif", "SMED", "SNDM", "guan", "wamd",
]

// The extras of one file. The size in its header covers its first `counted` bytes.
pub data Extras<F: WavFile> { file: read F, counted: Size }

// Returns where the run of whole extras that begins at `from` ends.
pub fn Extras.skip(self, from: Size) -> Size {
  var at = from, is_tagged = false
  while at < @file.size() {
    next = @file.peek(at)
    tag = tag_size(next, @file.size() - at)
    var found = tag else padding_size(next) else @chunk_size(next, at)
    if found is none and is_tagged { found = @later_tag_size(next, at) }
    size = found else break
    if size > @file.size() - at { break }
    at += size
    if tag is not none { is_tagged = true }
  }

  at
}

fn padding_size(next: [u8]) -> Size? {
  if next is not [0, ..] { return none }
  next.find_where(byte => byte != 0) else next.size
}

// Some programs add tags to the end of any kind of file. It has `left` bytes from `next` on.
pub fn tag_size(next: [u8], left: Size) -> Size? {
  if next.starts_with("TAG") and left == id3v1_bytes { return left }
  if ape_mark(next) is some(mark) {
    return ape_mark_bytes + if mark.is_header { mark.size } else { 0 }
  }

  id3v2_size(next)
}

fn id3v2_size(next: [u8]) -> Size? {
  if next is not ['I', 'D', '3', 2..=4, 0, flags, a, b, c, d, ..] { return none }
  if (a | b | c | d) >= 0x80 { return none }
  body = (Int(a) << 21) | (Int(b) << 14) | (Int(c) << 7) | d
  has_footer = (flags & 0x10) != 0
  10 + body + if has_footer { 10 } else { 0 }
}

// An APE tag's header or footer. `size` counts all of the tag but its header.
data ApeMark { size: Size, is_header: Bool }

fn ape_mark(next: [u8]) -> ApeMark? {
  if not next.starts_with("APETAGEX") or next.size < ape_mark_bytes { return none }
  ApeMark { size: next.load_le32(12), is_header: (next.load_le32(20) & (1 << 29)) != 0 }
}

// These begin too much like samples to be believed unless another tag came first: an ID3v1 tag that
// doesn't end the file, and an APE tag that has only a footer.
fn Extras.later_tag_size(self, next: [u8], at: Size) -> Size? {
  if next.starts_with("TAG") { return id3v1_bytes }

  // Up to eight zeros may begin its first item, and those have passed for padding.
  for start in at - 8..=at {
    if @end_of_ape_items(start) is some(end) { return end + ape_mark_bytes - at }
  }

  none
}

// Where their footer begins, if a whole APE tag's items begin at `start`.
fn Extras.end_of_ape_items(self, start: Size) -> Size? {
  var at = start
  while at + ape_mark_bytes <= @file.size() {
    next = @file.peek(at)
    if ape_mark(next) == ApeMark { size: at + ape_mark_bytes - start, is_header: false } {
      return at
    }

    // An item is its value's size, its flags, a key, a zero and the value.
    (key, _) = next[8..].cut(0)
    if key.is_empty() or not is_printable(key) { break }
    at += 8 + key.size + 1 + next.load_le32(0)
  }

  none
}

// The size of the chunk that `next` begins at `at`. It's none if those may well be samples.
fn Extras.chunk_size(self, next: [u8], at: Size) -> Size? {
  size = chunk_head_bytes + Int(try next.le32(4))
  if familiar_chunks.any(name => next.starts_with(name)) { return size }

  has_samples = ["data", "RIFF", "RF64"].any(name => next.starts_with(name))
  if has_samples or not is_printable(next[..4]) { return none }

  // Any other chunk needs the header to count it, give or take a byte of padding.
  end = at + size
  if end > @counted + 1 { return none }

  // A dead recorder's header may count all that it reserved, but then a false chunk ends in zeros.
  if end < @counted - 1 and @ends_amid_zeros(end) { return none }

  size
}

// A real chunk has something other than zeros near its `end`. That may be in its last eight bytes,
// which reach back to the name of one with no body. Or it may be the first letter of the next
// chunk's name, which is one of the two bytes after it, since a byte of padding may come between.
fn Extras.ends_amid_zeros(self, end: Size) -> Bool {
  around_end = @file.read(end - chunk_head_bytes, chunk_head_bytes + 2) else fail BadWav.cut_short
  around_end.all(byte => byte == 0)
}

pub fn is_printable(name: [u8]) -> Bool { name.all(byte => byte is ' '..='~') }
