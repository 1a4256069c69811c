// A slow model of the rules for spare bits, for small frames of any tracks. It measures each error
// itself, on samples that it has played. All that it takes from the encoder is what has no one
// right answer: the tuning to try at each width, and which of several equally good delays to use.
import ./echo { Echo }
import ./excerpt { Excerpt }
import ./helpers/signals { energy, silence, squared_error }
import ./ladder { Ladder }
import ./voice { Tuning, Voice, Width }

pub const reach = 16
pub const frame_size = 20

// The frame starts at `reach`, and the track ends `size` samples into it.
pub data Microphone { samples: List<i16>, size: Size }

pub type Stored = direct(Int) | copied(Echo)

pub fn Microphone.excerpt(self) -> Excerpt { Excerpt(@samples, reach, @size) }

fn Microphone.frame(self) -> [i16] { @samples[reach..][..@size] }

// With indexes and delays of four bits. A copy has a width of 0.
pub fn bits_of(widths: [Int], tracks: [Microphone]) -> Int {
  var bits = 4
  for i, width in widths {
    bits += if width == 0 { 18 } else { 62 + width * tracks[i].size }
  }

  bits
}

// Returns how each track is stored, and the bits that are left.
pub fn allocate(
  tracks: [Microphone],
  leader: Size,
  bits: Size,
  leader_bits: Width?,
) -> (List<Stored>, Int) {
  errors = tracks.map(errors_by_width)
  var widths = List.filled(tracks.size, 0), directs: List<Size> = [leader]
  widths[leader] = 2
  if bits_of(widths, tracks) > bits or errors[leader][1] >= errors[leader][0] { widths[leader] = 1 }
  if leader_bits is some(asked) { widths[leader] = asked }

  copies = tracks.map(
    track => List.filled_by(tracks.size, source => best_copy(track, tracks[source], source))
  )
  loop {
    var stored = List<Stored>(), most = 0, next = copy widths
    for i, width in widths {
      source = directs.first_items(8).min_by(direct => copies[i][direct].1) else panic("one leads")
      stored.push(if width > 0 { :direct(width) } else { :copied(copies[i][source].0) })
      unexplained = if width > 0 { errors[i][width - 1] } else { copies[i][source].1 }

      more = errors[i][width..].find_where(error => 2 * error <= unexplained) else continue
      var wider = copy widths
      wider[i] += more + 1
      if unexplained > most and bits_of(wider, tracks) <= bits {
        (most, next) = (unexplained, wider)
      }
    }

    if most == 0 { return (stored, bits - bits_of(widths, tracks)) }
    widths = next
    for i, width in widths {
      if width > 0 { directs.push_unique(i) }
    }
  }
}

// Returns the copy, and its error.
fn best_copy(track: Microphone, source: Microphone, index: Size) -> (Echo, Int) {
  target = track.frame()
  fits = List.filled_by(
    reach,
    delay => least_squares(target, source.samples[reach - delay..][..track.size]),
  )
  delay = track.excerpt().fit(source.excerpt(), index).echo.delay
  expect fits.all(((_, error)) => fits[delay].1 <= error + 1e-6)

  gain = (256.0 * fits[delay].0).round().to_int_clamped(-255, 255)
  played = source.samples[reach - delay..][..track.size].map(
    sample => i16((sample * gain + 128).floor_div(256))
  )
  (Echo { source: index, delay, gain }, squared_error(target, played))
}

// Returns the best gain, and the error that it leaves.
fn least_squares(target: [i16], source: [i16]) -> (F64, F64) {
  shared = F64(List.filled_by(target.size, i => Int(target[i]) * source[i]).sum())
  power = F64(energy(source))
  gain = if power == 0.0 { 0.0 } else { (shared / power).clamp(-1.0, 1.0) }
  (gain, F64(energy(target)) - 2.0 * gain * shared + gain * gain * power)
}

fn errors_by_width(track: Microphone) -> List<Int> {
  Ladder(track.excerpt().with_lead_in()).tunings
    .map(tuning => squared_error(track.frame(), played_directly(track, tuning)))
}

// Codes one sample at a time, and has the decoder play it.
fn played_directly(track: Microphone, tuning: Tuning) -> List<i16> {
  curve = tuning.compander()
  offset = curve.slope / (2.0 * curve.bend)
  var played = track.samples[reach - 2..reach] + silence(track.size)
  for i, sample in track.frame() {
    (before_last, last) = (played[i], played[i + 1])
    guess = tuning.predictor.last * last + tuning.predictor.before_last * before_last
    difference = F32(sample) - F32(guess) / 128.0
    level = (offset * offset + difference.abs() * (1.0 / curve.bend)).sqrt() - offset
    steps = level.trunc().to_int_clamped(0, (1 << (tuning.width - 1)) - 1)
    code = i16(if difference < 0.0 { -steps - 1 } else { steps })
    Voice { tuning, before_last, last, codes: [code] }.play(edit played[i + 2..i + 3])
  }

  played[2..]
}
