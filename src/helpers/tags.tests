// Builds the tags, chunks and padding that may follow a WAV file's samples.
import ./wavs { chunk }

pub type BodySize = Int where 0 <= it <= 20_000

pub type Extra =
  | id3v2(BodySize)
  | id3v2_with_footer(BodySize)
  | ape(BodySize)
  | list(BodySize)
  | id3_chunk(BodySize)
  | headerless_ape(BodySize)
  | empty_ape
  | id3v1
  | zeros(BodySize)

pub fn Extra.bytes(self) -> List<u8> {
  match self {
    :id3v2(size) => concat(["ID3", [u8(2 + size % 3), 0, 0], seven_bit_bytes(size), filler(size)])
    :id3v2_with_footer(size) => {
      rest = concat([[4, 0, 0x10], seven_bit_bytes(size)])
      concat(["ID3", rest, filler(size), "3DI", rest])
    }
    :ape(size) => {
      items = ape_items(size)
      ape_header(items, 0xa000_0000) + items + ape_header(items, 0x8000_0000)
    }
    :list(size) => info_list(filler(size))
    :id3_chunk(size) => chunk(if size % 4 < 2 { "id3 " } else { "ID3 " }, Extra.id3v2(size).bytes())
    :headerless_ape(size) => ape_items(size) + ape_header(ape_items(size), 0)
    :empty_ape => ape_header([], 0)
    :id3v1 => concat(["TAG", filler(125)])
    :zeros(size) => List.filled(size, u8(0))
  }
}

pub fn bytes_of(extras: [Extra]) -> List<u8> { extras.flat_map(extra => extra.bytes()) }

fn filler(size: Size) -> List<u8> { List.filled_by(size, i => u8.wrap(7 * i)) }

fn seven_bit_bytes(size: Size) -> List<u8> {
  [21, 14, 7, 0].map(shift => u8((size >> shift) & 127))
}

fn ape_items(size: BodySize) -> List<u8> {
  ["Title", "Cover Art (Front)"].flat_map(key => concat([
    u32(size).le_bytes(),
    [2, 0, 0, 0],
    key,
    [0],
    filler(size),
  ]))
}

// A footer is the same, but for its flags.
fn ape_header(items: [u8], flags: u32) -> List<u8> {
  var bytes = copy "APETAGEX".bytes
  count: u32 = if items.is_empty() { 0 } else { 2 }
  for field in [2000, u32(items.size + 32), count, flags, 0, 0] { bytes.put_le32(field) }
  bytes
}

// A tag and a list as a real program writes them, which give the title "hello".
pub const hello_tag: List<u8> =
  concat(["ID3", [3, 0, 0, 0, 0, 0, 16], "TIT2", [0, 0, 0, 6, 0, 0, 0], "hello"])

pub const hello_list: List<u8> = info_list("hello\0")

fn info_list(title: [u8]) -> List<u8> { chunk("LIST", concat(["INFO", chunk("INAM", title)])) }
