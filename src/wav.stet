// Reads and writes WAV files, including the RF64 form that's used beyond 4 GB.
import ./extras { Extras }
import ./meeting { Length, SampleRate }
import ./wav_file { BadWav, WavFile, begins_wav }

// A size field with this value stands for "see the ds64 chunk", or for a size that's unstated.
const unknown_size = 0xffff_ffff

const integer_tag = 1
const float_tag = 3
const extensible_tag = 0xfffe

pub table Encoding | bytes: Size {
  pcm16            | 2
  pcm24            | 3
  pcm32            | 4
  float32          | 4
}

pub type Channels = u16 where it >= 1
pub data Format { encoding: Encoding, channels: Channels, sample_rate: SampleRate }

// Each channel has `length` samples, which begin at byte `start` of the file.
pub data Wav { format: Format, start: Size, length: Length }

// The bytes that one sample of every channel takes.
pub fn Format.stride(self) -> Size { @encoding.bytes * @channels }

pub fn parse(file: any WavFile) -> Wav {
  riff = file.read(0, 12) else fail BadWav.not_wav
  if not begins_wav(riff) { fail BadWav.not_wav }

  var at = 12, format: Format? = none, long_size: Size? = none, long_total: Size? = none
  loop {
    chunk = file.read(at, 8) else fail BadWav.cut_short
    size = Int(chunk.load_le32(4))
    at += 8
    if chunk.starts_with("data") {
      known = format else fail BadWav.malformed
      rest = Size.of(file.size() - at) else fail BadWav.cut_short
      total = Int(riff.load_le32(4))
      stated_end = 8 + if total == unknown_size { long_total else file.size() } else { total }
      tail = Extras { file, counted: min(stated_end, file.size()) }
      data_size = if size == unknown_size {
        long_size else unstated_size(known, at, tail)
      } else {
        size
      }

      found = locate(known, at, data_size, rest)

      // A recorder that died, or ran past 4 GB, leaves a size that would drop the meeting unseen.
      if rest - data_size > unknown_size or not has_every_sample(at, data_size, tail) {
        fail BadWav.malformed
      }

      return found
    }

    if chunk.starts_with("fmt ") {
      format = parse_format(file.read(at, min(size, 26)) else fail BadWav.cut_short)
    } else if chunk.starts_with("ds64") {
      sizes = file.read(at, 16) else fail BadWav.cut_short
      long_total = Size.of(sizes.load_le64(0))
      long_size = Size.of(sizes.load_le64(8)) else fail BadWav.malformed
    }

    at += size.round_up(2)
  }
}

// The size of the samples from `start`, in a file that doesn't give it.
fn unstated_size<F: WavFile>(format: Format, start: Size, tail: Extras<F>) -> Size {
  end = tail.end_of_samples(start)
  size = end - start

  // After an odd size, a byte of padding may come before the tags.
  is_padded = end < tail.file.size() and size % 2 == 0 and size % format.stride() == 1
  if is_padded { size - 1 } else { size }
}

// Whether the data chunk that has `size` bytes from `start` holds the whole recording.
fn has_every_sample<F: WavFile>(start: Size, size: Size, tail: Extras<F>) -> Bool {
  // After a size of 0, zeros are a recording that begins with silence, and not padding.
  if size == 0 and tail.file.read(start, 1) is some([0]) { return false }

  // An odd size should have a byte of padding, but not every recorder writes one.
  tail.skip(start + size) == tail.file.size()
    or (size % 2 == 1 and tail.skip(start + size + 1) == tail.file.size())
}

fn parse_format(fields: [u8]) -> Format {
  claim never panics

  if fields.size < 16 { fail BadWav.malformed }
  var tag = fields.load_le16(0)
  if tag == extensible_tag { tag = fields.le16(24) else fail BadWav.malformed }
  encoding: Encoding = match (tag, fields.load_le16(14)) {
    (wav.integer_tag, 16) => :pcm16
    (wav.integer_tag, 24) => :pcm24
    (wav.integer_tag, 32) => :pcm32
    (wav.float_tag, 32) => :float32
    else => fail BadWav.unsupported
  }

  channels = Channels.of(fields.load_le16(2)) else fail BadWav.malformed
  sample_rate = SampleRate.of(fields.load_le32(4)) else fail BadWav.sample_rate
  format = Format { encoding, channels, sample_rate }
  if fields.load_le16(12) != format.stride() { fail BadWav.malformed }
  format
}

fn locate(format: Format, start: Size, data_size: Size, rest: Size) -> Wav {
  if data_size > rest { fail BadWav.cut_short }
  if data_size % format.stride() != 0 { fail BadWav.malformed }
  Wav { format, start, length: Length.of(data_size / format.stride()) else fail BadWav.malformed }
}

// Takes one channel out of interleaved samples, rounded to 16 bits. Any beyond full scale clip,
// and a float that isn't a number is silence.
pub simd fn Format.extract(self, bytes: [u8], channel: Size, edit out: [i16]) {
  require channel < @channels, bytes.size == out.size * @stride()

  stride = @stride()
  first = channel * @encoding.bytes
  match @encoding {
    :pcm16 => for i in 0..out.size { out[i] = i16.wrap(bytes.load_le16(first + i * stride)) }
    :pcm24 | :pcm32 => for i in 0..out.size {
      top = first + i * stride + @encoding.bytes - 2
      out[i] = i16(min(Int(i16.wrap(bytes.load_le16(top))) + (bytes[top - 1] >> 7), 32767))
    }
    :float32 => for i in 0..out.size {
      value = F32.from_bits(bytes.load_le32(first + i * stride))
      scaled = if value.is_nan() { 0.0 } else { value * 32768.0 }
      out[i] = i16(scaled.round_half_even().to_int_clamped(-32768, 32767))
    }
  }
}

// The start of a file that has one channel of 16-bit samples.
pub fn header(sample_rate: SampleRate, length: Length) -> List<u8> {
  var format = copy "fmt ".bytes
  format.put_le32(16)
  format.put_le16(integer_tag)
  format.put_le16(1)  // channels
  format.put_le32(u32(sample_rate))
  format.put_le32(u32(2 * sample_rate))  // bytes a second
  format.put_le16(2)                     // stride
  format.put_le16(16)                    // bits a sample

  size = 2 * length
  if 36 + size < unknown_size {
    return concat(["RIFF", u32(36 + size).le_bytes(), "WAVE", format, "data", u32(size).le_bytes()])
  }

  var sizes = copy "ds64".bytes
  sizes.put_le32(28)
  for field in [72 + size, size, length] { sizes.put_le64(u64(field)) }
  sizes.put_le32(0)  // No other chunk is long.
  unknown = u32(unknown_size).le_bytes()
  concat(["RF64", unknown, "WAVE", sizes, format, "data", unknown])
}

pub simd fn to_bytes(samples: [i16]) -> List<u8> {
  var bytes = List.filled(2 * samples.size, u8(0))
  for i, sample in samples { bytes.store_le16(2 * i, u16.wrap(sample)) }
  bytes
}
