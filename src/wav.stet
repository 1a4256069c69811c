// Reads and writes WAV files, including the RF64 form that's used beyond 4 GB.
import ./extras { Extras }
import ./meeting { Length, SampleRate }
import ./wav_file { BadWav, WavFile, begins_wav, chunk_head_bytes }
import ./wholeness

// A size field with this value stands for "see the ds64 chunk", or for a size that's unstated.
const unknown_size = 0xffff_ffff

const integer_tag = 1
const float_tag = 3
const extensible_tag = 0xfffe

pub table Encoding | bytes: Size {
  pcm16            | 2
  pcm24            | 3
  pcm32            | 4
  float32          | 4
}

pub type Channels = u16 where it >= 1
pub data Format { encoding: Encoding, channels: Channels, sample_rate: SampleRate }

// Each channel has `length` samples, which begin at byte `start` of the file.
pub data Wav { format: Format, start: Size, length: Length }

// The bytes that one sample of every channel takes.
pub fn Format.stride(self) -> Size { @encoding.bytes * @channels }

// What a file says before its samples, which begin at `start`. Either size may be unstated.
data Preamble { format: Format, start: Size, riff_size: Size?, data_size: Size? }

// Finds the file's samples, and refuses it unless they're one whole recording.
pub fn parse(file: any WavFile) -> Wav {
  Preamble { format, start, riff_size, data_size } = read_preamble(file)
  rest = Size.of(file.size() - start) else fail BadWav.cut_short
  counted = min(chunk_head_bytes + (riff_size else file.size()), file.size())
  extras = Extras { file, counted }
  size = data_size else wholeness.unstated_size(start, format.stride(), extras)
  found = locate(format, start, size, rest)
  if not wholeness.has_every_sample(start, size, extras) { fail BadWav.malformed }
  found
}

// Walks the chunks as far as the samples.
fn read_preamble(file: any WavFile) -> Preamble {
  riff = file.read(0, 12) else fail BadWav.not_wav
  if not begins_wav(riff) { fail BadWav.not_wav }

  var at = riff.size, format: Format? = none, long = LongSizes {}
  loop {
    head = file.read(at, chunk_head_bytes) else fail BadWav.cut_short
    at += chunk_head_bytes
    if head.starts_with("data") {
      return Preamble {
        format: format else fail BadWav.malformed,
        start: at,
        riff_size: stated_size(riff) else long.riff_size,
        data_size: stated_size(head) else long.data_size,
      }
    }

    size = Int(head.load_le32(4))
    if head.starts_with("fmt ") {
      format = parse_format(file.read(at, min(size, 26)) else fail BadWav.cut_short)
    } else if head.starts_with("ds64") {
      long = parse_long_sizes(file.read(at, 16) else fail BadWav.cut_short)
    }

    at += size.round_up(2)
  }
}

fn stated_size(chunk_head: [u8]) -> Size? {
  size = Int(chunk_head.load_le32(4))
  if size == unknown_size { none } else { size }
}

// The sizes in an RF64 file's ds64 chunk.
data LongSizes { riff_size: Size? = none, data_size: Size? = none }

fn parse_long_sizes(fields: [u8]) -> LongSizes {
  data_size = Size.of(fields.load_le64(8)) else fail BadWav.malformed
  LongSizes { riff_size: Size.of(fields.load_le64(0)), data_size }
}

fn parse_format(fields: [u8]) -> Format {
  claim never panics

  if fields.size < 16 { fail BadWav.malformed }
  var tag = fields.load_le16(0)
  if tag == extensible_tag { tag = fields.le16(24) else fail BadWav.malformed }
  encoding: Encoding = match (tag, fields.load_le16(14)) {
    (wav.integer_tag, 16) => :pcm16
    (wav.integer_tag, 24) => :pcm24
    (wav.integer_tag, 32) => :pcm32
    (wav.float_tag, 32) => :float32
    else => fail BadWav.unsupported
  }

  channels = Channels.of(fields.load_le16(2)) else fail BadWav.malformed
  sample_rate = SampleRate.of(fields.load_le32(4)) else fail BadWav.sample_rate
  format = Format { encoding, channels, sample_rate }
  if fields.load_le16(12) != format.stride() { fail BadWav.malformed }
  format
}

fn locate(format: Format, start: Size, data_size: Size, rest: Size) -> Wav {
  if data_size > rest { fail BadWav.cut_short }
  if data_size % format.stride() != 0 { fail BadWav.malformed }
  Wav { format, start, length: Length.of(data_size / format.stride()) else fail BadWav.malformed }
}

// Takes one channel out of interleaved samples, rounded to 16 bits. Any beyond full scale clip,
// and a float that isn't a number is silence.
pub simd fn Format.extract(self, bytes: [u8], channel: Size, edit out: [i16]) {
  require channel < @channels, bytes.size == out.size * @stride()

  stride = @stride()
  first = channel * @encoding.bytes
  match @encoding {
    :pcm16 => for i in 0..out.size { out[i] = i16.wrap(bytes.load_le16(first + i * stride)) }
    :pcm24 | :pcm32 => for i in 0..out.size {
      top = first + i * stride + @encoding.bytes - 2
      out[i] = i16(min(Int(i16.wrap(bytes.load_le16(top))) + (bytes[top - 1] >> 7), 32767))
    }
    :float32 => for i in 0..out.size {
      value = F32.from_bits(bytes.load_le32(first + i * stride))
      scaled = if value.is_nan() { 0.0 } else { value * 32768.0 }
      out[i] = i16(scaled.round_half_even().to_int_clamped(-32768, 32767))
    }
  }
}

// The start of a file that has one channel of 16-bit samples.
pub fn header(sample_rate: SampleRate, length: Length) -> List<u8> {
  var format = copy "fmt ".bytes
  format.put_le32(16)
  format.put_le16(integer_tag)
  format.put_le16(1)  // channels
  format.put_le32(u32(sample_rate))
  format.put_le32(u32(2 * sample_rate))  // bytes a second
  format.put_le16(2)                     // stride
  format.put_le16(16)                    // bits a sample

  size = 2 * length
  if 36 + size < unknown_size {
    return concat(["RIFF", u32(36 + size).le_bytes(), "WAVE", format, "data", u32(size).le_bytes()])
  }

  var sizes = copy "ds64".bytes
  sizes.put_le32(28)
  for field in [72 + size, size, length] { sizes.put_le64(u64(field)) }
  sizes.put_le32(0)  // No other chunk is long.
  unknown = u32(unknown_size).le_bytes()
  concat(["RF64", unknown, "WAVE", sizes, format, "data", unknown])
}

pub simd fn to_bytes(samples: [i16]) -> List<u8> {
  var bytes = List.filled(2 * samples.size, u8(0))
  for i, sample in samples { bytes.store_le16(2 * i, u16.wrap(sample)) }
  bytes
}
