// Writes numbers as CSV fields, straight into a buffer.
//
// Each function writes a field and a comma at `at`, and returns where they end. It may also change
// some bytes after that, up to `room` bytes from the start.
import ./canopy { hundredths_text }
import ./tally { max_height }

// The longest field is a float with all its digits.
pub const room = 420

// The bytes before `at` are as they were, and those from there to `end` are this text.
pub spec fn wrote(was: [u8], now: [u8], at: Int, end: Int, text: [u8]) -> Bool {
  0 <= at
    and end == at + text.size
    and end <= now.size == was.size
    and now[..at] == was[..at]
    and now[at..end] == text
}

// The same for some field and its comma.
pub spec fn wrote_field(was: [u8], now: [u8], at: Int, end: Int) -> Bool {
  0 <= at < end <= now.size == was.size and now[..at] == was[..at] and now[end - 1] == ','
}

// A short field and its comma, with their size in the top byte.
type Short { word: u64, text: ProofOnly<List<u8>> }
  claim 2 <= @text.size <= 7 and @word >> 56 == @text.size and @text[@text.size - 1] == ','
  claim every k, byte in @text { (@word >> (8 * k)) & 0xff == byte }

fn Short.of(field: Str) -> Short {
  require 1 <= field.size <= 6
  claim result.text == field.bytes + [',']

  var bytes = [u8(0); 8]
  bytes[..field.size].copy_from(field)
  (bytes[field.size], bytes[7]) = (',', u8(field.size + 1))
  Short { word: bytes.load_le64(0), text: proof_only(field.bytes + [',']) }
}

inline fn put_short(edit out: [u8], at: Size, short: Short) -> Size {
  claim wrote(old out, out, at, result, short.text)

  out.store_le64(at, short.word)
  at + Int(short.word >> 56)
}

// Each number below 10,000, as it is and with leading zeros.
type Numbers { plain: List<Short>, padded: List<Short> }
  claim every n, short in @plain { short.text == "{n}," }
  claim every n, short in @padded { short.text == four_digits(n) + [','] }

spec fn four_digits(n: Int) -> [u8] { [digit(n / 1000), digit(n / 100), digit(n / 10), digit(n)] }

spec fn digit(n: Int) -> u8 { u8('0' + n.floor_mod(10)) }

fn Numbers.new() -> Numbers {
  Numbers {
    plain: List.filled_by(10_000, n => Short.of("{n}")),
    padded: List.filled_by(10_000, n => Short.of(n.zero_pad(4))),
  }
}

const numbers = Numbers()
const hundredths: List<Short> = List.filled_by(max_height + 1, n => Short.of(hundredths_text(n)))

pub inline fn put_count(edit out: [u8], at: Size, n: Size) -> Size {
  claim wrote(old out, out, at, result, "{n},")

  if n < 10_000 { put_short(edit out, at, numbers.plain[n]) } else { put_large(edit out, at, n) }
}

fn put_large(edit out: [u8], at: Size, n: Size) -> Size {
  require n >= 10_000
  claim wrote(old out, out, at, result, "{n},")

  high = n / 10_000
  end = if high < 10_000 {
    put_short(edit out, at, numbers.plain[high])
  } else {
    put_large(edit out, at, high)
  }

  proof ends_in_four_digits(n)
  put_short(edit out, end - 1, numbers.padded[n % 10_000])
}

proof fn ends_in_four_digits(n: Size) {
  require n >= 10_000
  claim "{n}" == "{n / 10_000}" + four_digits(n % 10_000)
}

// For a height or a cover, as `hundredths_text` writes it.
pub inline fn put_hundredths(edit out: [u8], at: Size, n: Size) -> Size {
  claim wrote_field(old out, out, at, result)

  put_short(edit out, at, hundredths[n])
}

// For a cell's centre, which is on a whole or a half metre.
pub inline fn put_centre(edit out: [u8], at: Size, millimetres: Int) -> Size {
  claim wrote_field(old out, out, at, result)

  out[at] = '-'
  end = put_count(edit out, at + Int(millimetres < 0), millimetres.abs() / 1000)
  if millimetres % 1000 == 0 { end } else { put_short(edit out, end - 1, half) }
}

const half = Short.of(".5")

// Writes what `number.to_fixed(places)` gives.
pub inline fn put_fixed(edit out: [u8], at: Size, number: F64, places: Size) -> Size {
  require 1 <= places <= 2
  claim wrote_field(old out, out, at, result)

  // Scaling is off by under 1e-7, which matters only beside a tie. to_fixed also decides -0's sign.
  unit = if places == 1 { 10 } else { 100 }
  scaled = number.abs() * F64(unit)
  rounded = scaled.round_half_even()
  if (scaled - rounded).abs() < 0.499_999
      and number.bits() != 1 << 63
      and rounded.to_int(0, 999_999_999) is some(units) {
    out[at] = '-'
    end = put_count(edit out, at + Int(number < 0.0), units / unit)

    // The point takes the place of the 1 that keeps the fraction's leading zero.
    last = put_short(edit out, end - 1, numbers.plain[unit + units % unit])
    out[end - 1] = '.'
    return last
  }

  put_bytes(edit out, at, "{number.to_fixed(places)},")
}

// This one adds no comma.
pub inline fn put_bytes(edit out: [u8], at: Size, bytes: [u8]) -> Size {
  claim wrote(old out, out, at, result, bytes)

  out[at..at + bytes.size].copy_from(bytes)
  at + bytes.size
}
