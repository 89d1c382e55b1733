import ./grid { metres_text }

fn written(put: fn(edit [u8]) -> Size) -> Text {
  var out = [u8(0); room]
  end = put(edit out)
  out[..end].utf8_lossy()
}

test "a count is written as Int prints it" (number: u32, shift: u8) {
  for n in [Int(number), Int(number) << (shift % 24), 9999, 10_000, 100_000_000] {
    expect written((edit out) => put_count(edit out, 0, n)) == "{n},"
  }
}

test "a cell's centre is written as `metres_text` gives it" (halves: i32) {
  for millimetres in [500 * Int(halves), 1500 * Int(halves), -500, 0] {
    expect written((edit out) => put_centre(edit out, 0, millimetres))
      == "{metres_text(millimetres)},"
  }
}

fn expect_as_to_fixed(number: F64) {
  for places in 1..=2 {
    expect written((edit out) => put_fixed(edit out, 0, number, places))
      == "{number.to_fixed(places)},"
  }
}

test "any float is written as `to_fixed` gives it" (number: F64) { expect_as_to_fixed(number) }

test "floats at a tie, and beside one, are rounded as `to_fixed` does" (steps: i32) {
  number = F64(steps) / 200.0
  for nudge in [0.0, 1e-15, -1e-15, 1e-7, -1e-7, 0.003] { expect_as_to_fixed(number + nudge) }
}

test "zeros, a tiny float and the lowest are written as `to_fixed` gives them" {
  expect_as_to_fixed(each(0.0, -0.0, -1e-9, F64.min_value()))
}

expect written((edit out) => put_hundredths(edit out, 0, max_height)) == "120.00,"
