// Three small meetings, on which the commands are tested.
import ../meeting { SampleRate }
import ./signals { buzz, heard, mixed, silence, vowel }
import ./wavs { mono_file }

// Each seat has a name and a track.
pub data Table { sample_rate: SampleRate, names: List<Text>, tracks: List<List<i16>> }

// The WAV file of this seat's track.
pub fn Table.recording(self, seat: Size) -> List<u8> { mono_file(@tracks[seat], @sample_rate) }

// Anna speaks for 0.3 seconds, and then Bo does. Her recorder stops a little early.
pub fn conversation() -> Table {
  anna = vowel(1, 300) + silence(310)
  bo = silence(300) + vowel(2, 310)
  Table {
    sample_rate: 1000,
    names: ["anna", "bo"],
    tracks: [mixed(anna, heard(bo, 5, 0.125))[..555], mixed(heard(anna, 5, 0.125), bo)],
  }
}

// Bo's microphone is turned up, and Cy sits by a fan and says nothing.
pub fn trial() -> Table {
  // Each seat's height while nobody speaks, while Anna does and while Bo does.
  (quiet, anna, bo) = ([2, 4, 10], [20, 24, 12], [8, 30, 11])
  script = [
    (10, quiet),
    (50, anna),
    (24, quiet),
    (26, anna),
    (25, quiet),
    (10, bo),
    (36, anna),
    (150, quiet),
    (30, anna),
    (40, bo),
    (8, quiet),
  ]

  tracks = List.filled_by(3, seat => {
    heights = script.flat_map(((frames, row)) => List.filled(frames, row[seat]))
    buzz(heights, 21)
  })

  Table { sample_rate: 1050, names: ["anna", "bo", "cy"], tracks }
}

// A seller speaks for two frames of 21 samples, then both do for two, and then the customer does
// for two. There's a silent frame at each end. Each microphone hears the other voice two samples
// late and a quarter as loud, so a copy explains a listener but not a second speaker.
//
// The voices are random numbers, which can't be predicted and so take many bits. No one sample
// matters, but the owner gave the listings that the tests expect for just these.
pub fn sale() -> Table {
  seller: List<i16> = [
    7680, 19200, 17664, 4096, 12032, 19712, 15360, 18944, 2048, 19712, 256, 15360, 8448, 17920,
    7424, 6144, 15360, 17664, 17920, 15360, 12800, 4864, 7424, 4864, 16896, 12544, 256, 2048, 5120,
    19200, 1280, 9728, 768, 8704, 15360, 19456, 12544, 13824, 12800, 18688, 14336, 4352, 11776,
    3072, 1088, 5376, 17728, 8448, 8768, 14080, 12032, 15936, 16384, 14080, 21056, 12608, 19520,
    20032, 15360, 19776, 7424, 12096, 768, 9216, 19968, 7424, 12544, 17664, 19456, 19968, 4352,
    9280, 19712, 9280, 9216, 5184, 3328, 16960, 16128, 4352, 12800, 3904, 15424, 6400, 2304, 2112,
    256, 2368, 2048, 1088, 1600, 832, 1088, 1600, 1024, 2112, 1088, 2112, 1344, 0, 1536, 2368, 1280,
    64, 1536, 2368, 2368, 512, 64, 1344, 1856, 1280, 1280, 2304, 1088, 1856, 64, 2368, 64, 64, 1344,
    1024, 1856, 1088, 2368, 0,
  ]

  customer: List<i16> = [
    0, 0, 1792, 4672, 4416, 1024, 2880, 4928, 3840, 4608, 512, 4928, 64, 3840, 2112, 4352, 1856,
    1536, 3840, 4416, 4352, 3840, 3072, 1088, 1856, 1088, 4096, 3136, 64, 512, 1280, 4672, 320,
    2304, 64, 2048, 3840, 4864, 3136, 3328, 3072, 4672, 3840, 5696, 9728, 7424, 2048, 1600, 13632,
    11584, 2624, 9536, 11776, 8768, 13056, 7488, 12864, 6656, 4864, 9472, 3328, 5632, 3392, 12352,
    8768, 2624, 8000, 7936, 7232, 14400, 8768, 6912, 1344, 6976, 9792, 7936, 4352, 6976, 6656,
    11328, 12352, 6720, 12544, 9472, 4864, 11072, 8192, 4352, 6912, 3840, 4864, 6912, 4096, 8448,
    4864, 8960, 5376, 0, 6656, 9472, 5120, 256, 6144, 9984, 9472, 2048, 768, 5376, 7424, 5632, 5632,
    9728, 4352, 7936, 256, 9472, 768, 256, 5888, 4096, 7424, 4864, 9472, 0, 0, 0,
  ]

  Table {
    sample_rate: 1050,
    names: ["seller", "customer"],
    tracks: [seller, customer].map(spoken => silence(21) + spoken + silence(21)),
  }
}
