// How much more or less each track's level counts when a speaker is chosen.
import ./leader { Score }
import ./meeting { Energy }

const max_decibels = 40

type Decibels = Int where -max_decibels <= it <= max_decibels

// 10^(dB/10) from 0 to 9 dB, times 10^15. Every other factor is one of these times a power of ten,
// so levels that should tie do, which they wouldn't in floats.
const factors = [
  1_000_000_000_000_000, 1_258_925_411_794_167, 1_584_893_192_461_113, 1_995_262_314_968_880,
  2_511_886_431_509_580, 3_162_277_660_168_379, 3_981_071_705_534_973, 5_011_872_336_272_723,
  6_309_573_444_801_932, 7_943_282_347_242_815,
]

// Tracks are numbered from 1 here, as they're typed.
pub type Trims { by_number: Map<Int, Decibels> = Map() }

pub table BadTrim | message: LogLine {
  needs_speech    | "--trim needs --speech"
  malformed       | "--trim takes a list such as 2=-12,5=3"
  out_of_range    | "--trim takes whole decibels from -40 to 40"
  repeated        | "--trim names a track twice"
  no_such_track   | "--trim names a track that doesn't exist"
}

pub fn Trims.new() -> Trims { Trims {} }

// Reads lists such as "2=-12,5=3".
pub fn parse(lists: [Text]) -> Trims {
  var trims = Trims()
  for list in lists {
    for item in list.split(',') {
      (track, some(amount)) = item.cut('=') else fail BadTrim.malformed
      number = track.parse_digits(10) else fail BadTrim.malformed
      decibels =
        Decibels.of(amount.to_int() else fail BadTrim.malformed) else fail BadTrim.out_of_range
      if trims.by_number.has(number) { fail BadTrim.repeated }
      trims.by_number[number] = decibels
    }
  }

  trims
}

pub fn Trims.check_tracks(self, count: Size) {
  if not @by_number.all((number, _) => 1 <= number <= count) { fail BadTrim.no_such_track }
}

// The trimmed level of the track with this index, in a unit that's the same for all tracks.
pub fn Trims.apply(self, track: Size, level: Energy) -> Score {
  above_lowest = (@by_number.get(track + 1) else 0) + max_decibels
  i128(level) * factors[above_lowest % 10] * Int(10).pow(above_lowest / 10)
}
