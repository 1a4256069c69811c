// Decides where a WAV file's recording ends, so that no sound is dropped and no tag is played. In
// each function, `start` is the byte at which the samples begin.
import ./extras { Extras, is_printable, tag_size }
import ./wav_file { BadWav, WavFile, begins_wav }

// Any more after the samples means that their size overflowed its 32 bits.
const max_extra_bytes = 0xffff_ffff

// Whether `size` bytes are the whole recording. A recorder that died, or ran past 4 GB, states a
// size that would drop the rest of the meeting unseen.
pub fn has_every_sample<F: WavFile>(start: Size, size: Size, extras: Extras<F>) -> Bool {
  end = start + size
  if extras.file.size() - end > max_extra_bytes { return false }

  // After a size of 0, zeros are a recording that begins with silence, and not padding.
  if size == 0 and extras.file.read(start, 1) is some([0]) { return false }

  // An odd size should have a byte of padding, but not every recorder writes one.
  extras.skip(end) == extras.file.size()
    or (size % 2 == 1 and extras.skip(end + 1) == extras.file.size())
}

// The size of the samples in a file that doesn't give it. `stride` is the bytes that one sample of
// every channel takes.
pub fn unstated_size<F: WavFile>(start: Size, stride: Size, extras: Extras<F>) -> Size {
  end = find_closing_tags(start, extras) else return extras.file.size() - start
  size = end - start

  // After an odd size, a byte of padding may come before the tags.
  is_padded = size % 2 == 0 and size % stride == 1
  if is_padded { size - 1 } else { size }
}

// Finds the first tag or list that has only extras after it. It fails if another recording begins
// before that.
fn find_closing_tags<F: WavFile>(start: Size, extras: Extras<F>) -> Size? {
  file = extras.file
  var from = start
  while file.find(["ID3", "id3 ", "TAG", "APETAGEX", "LIST", "RIFF", "RF64"], from) is some(at) {
    next = file.peek(at)
    if begins_wav(next) { fail BadWav.malformed }
    end = if begins_tags(next, file.size() - at) { extras.skip(at) } else { at }
    if end == file.size() { return at }
    from = max(end, at + 1)
  }

  none
}

// Any of millions of samples could spell a name, so a chunk's body has to begin rightly too.
fn begins_tags(next: [u8], left: Size) -> Bool {
  if tag_size(next, left) is not none { return true }
  kind = next.slice(8, 12) else return false
  if next.starts_with("LIST") { return is_printable(kind) }
  next[..4].equals_no_case_ascii("id3 ") and kind.starts_with("ID3")
}
