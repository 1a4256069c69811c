// Builds WAV files, both whole ones and those that a recorder leaves unfinished.
import random
import ../meeting { Length, SampleRate }
import ../wav { header, to_bytes }

// What a size field holds if its recorder didn't know the size.
pub const unstated = 0xffff_ffff

// One channel of 16-bit samples.
pub fn mono_file(samples: [i16], sample_rate: SampleRate = 8000) -> List<u8> {
  header(sample_rate, samples.size) + to_bytes(samples)
}

// A whole file in any format, with other chunks before and after its samples.
pub fn file_of(format: [u8], samples: [u8]) -> List<u8> {
  chunk("RIFF", concat([
    "WAVE",
    chunk("JUNK", "odd"),
    chunk("fmt ", format),
    chunk("data", samples),
    chunk("LIST", "tags"),
  ]))
}

// A file whose header was last written after `stated` bytes of its samples.
pub fn stale_file(format: [u8], samples: [u8], stated: Size) -> List<u8> {
  start = concat(["WAVE", chunk("fmt ", format), "data", u32(stated).le_bytes()])
  concat(["RIFF", u32(start.size + stated).le_bytes(), start, samples])
}

// A file as it's written to a pipe, with neither size stated.
pub fn piped_file(format: [u8], samples: [u8]) -> List<u8> {
  unknown = u32(unstated).le_bytes()
  concat(["RIFF", unknown, "WAVE", chunk("fmt ", format), "data", unknown, samples])
}

// The start of an RF64 file with one channel, whose ds64 chunk says that it has this many samples.
pub fn long_header(length: Length) -> List<u8> {
  var start = header(8000, 1 << 32)
  for i, field in [72 + 2 * length, 2 * length, length] { start.store_le64(20 + 8 * i, u64(field)) }
  start
}

// The body of a fmt chunk. Its bytes a second are left at 0, since nothing should rely on them.
pub fn fields(tag: u16, channels: u8, bits: u8, sample_rate: u32 = 8000) -> List<u8> {
  stride = channels * (bits / 8)
  concat([tag.le_bytes(), [channels, 0], sample_rate.le_bytes(), [0, 0, 0, 0, stride, 0, bits, 0]])
}

pub fn chunk(id: Str, body: [u8]) -> List<u8> {
  concat([id, u32(body.size).le_bytes(), body, List.filled(body.size % 2, u8(0))])
}

pub fn any_format() -> List<u8> {
  each(fields(1, 1, 16), fields(1, 1, 24), fields(1, 2, 24), fields(1, 1, 32), fields(3, 1, 32))
}

pub fn bytes_between(edit rng: random.Rng, size: Size, low: u8, high: u8) -> List<u8> {
  var bytes = List<u8>()
  for _ in 0..size { bytes.push(u8(rng.between(low, high))) }
  bytes
}
