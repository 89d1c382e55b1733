// Writes numbers as CSV fields, straight into a buffer.
//
// Each function writes a field and a comma at `at`, and returns where they end. It may also change
// some bytes after that, up to `room` bytes from the start.
import ./canopy { hundredths_text }
import ./tally { max_height }

// The longest field is a float with all its digits.
pub const room = 420

// A short field and its comma, with their size in the top byte.
fn packed(field: Str) -> u64 {
  "{field},".bytes.load_le64_padded() | (u64(field.size + 1) << 56)
}

inline fn put_packed(edit out: [u8], at: Size, word: u64) -> Size {
  out.store_le64(at, word)
  at + Int(word >> 56)
}

const small_numbers: List<u64> = List.filled_by(10_000, n => packed("{n}"))
const last_four_digits: List<u64> = List.filled_by(10_000, n => packed(n.zero_pad(4)))
const hundredths: List<u64> = List.filled_by(max_height + 1, n => packed(hundredths_text(n)))

pub inline fn put_count(edit out: [u8], at: Size, n: Size) -> Size {
  if n < 10_000 { put_packed(edit out, at, small_numbers[n]) } else { put_large(edit out, at, n) }
}

fn put_large(edit out: [u8], at: Size, n: Size) -> Size {
  high = n / 10_000
  end = if high < 10_000 {
    put_packed(edit out, at, small_numbers[high])
  } else {
    put_large(edit out, at, high)
  }

  put_packed(edit out, end - 1, last_four_digits[n % 10_000])
}

// For a height or a cover, as `hundredths_text` writes it.
pub inline fn put_hundredths(edit out: [u8], at: Size, n: Size) -> Size {
  put_packed(edit out, at, hundredths[n])
}

// For a cell's centre, which is on a whole or a half metre.
pub inline fn put_centre(edit out: [u8], at: Size, millimetres: Int) -> Size {
  out[at] = '-'
  end = put_count(edit out, at + Int(millimetres < 0), millimetres.abs() / 1000)
  if millimetres % 1000 == 0 { end } else { put_packed(edit out, end - 1, half) }
}

const half = packed(".5")

// Writes what `number.to_fixed(places)` gives.
pub inline fn put_fixed(edit out: [u8], at: Size, number: F64, places: Size) -> Size {
  require 1 <= places <= 2

  // Scaling is off by under 1e-7, which matters only beside a tie. to_fixed also decides -0's sign.
  unit = if places == 1 { 10 } else { 100 }
  scaled = number.abs() * F64(unit)
  rounded = scaled.round_half_even()
  if (scaled - rounded).abs() < 0.499_999
      and number.bits() != 1 << 63
      and rounded.to_int(0, 999_999_999) is some(units) {
    out[at] = '-'
    end = put_count(edit out, at + Int(number < 0.0), units / unit)

    // The point takes the place of the 1 that keeps the fraction's leading zero.
    last = put_packed(edit out, end - 1, small_numbers[unit + units % unit])
    out[end - 1] = '.'
    return last
  }

  put_bytes(edit out, at, "{number.to_fixed(places)},")
}

// This one adds no comma.
pub inline fn put_bytes(edit out: [u8], at: Size, bytes: [u8]) -> Size {
  out[at..at + bytes.size].copy_from(bytes)
  at + bytes.size
}
