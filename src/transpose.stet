// Turns records into vectors, each of which has one field of 16 records.
import ./points { lanes }

pub type Row = [u32; lanes]

// This many bytes are read from each record, even if it's shorter.
pub const span = 32

// Lane k of row w is the word at byte `k * stride + 4 * w`. Rows that aren't used cost nothing.
pub inline fn words(bytes: [u8], stride: Size) -> [Row; 8] {
  require (lanes - 1) * stride + span <= bytes.size
  claim every w in 0..8 {
    every k in 0..lanes { result[w][k] == bytes.load_le32(k * stride + 4 * w) }
  }

  even = four_by_four(bytes, stride, 0)
  odd = four_by_four(bytes, stride, 4)
  var out = [[u32(0); lanes]; 8]
  for w in 0..4 {
    out[w] = interleave(even[w], odd[w], 4, 0)
    out[w + 4] = interleave(even[w], odd[w], 4, 1)
  }

  out
}

// Loads four pairs of records, and transposes each square of four words by four.
inline fn four_by_four(bytes: [u8], stride: Size, first: Size) -> [Row; 4] {
  var pairs = [[u32(0); lanes]; 4]
  for r in 0..4 {
    for w in 0..8 { pairs[r][w] = bytes.load_le32((first + r) * stride + 4 * w) }
    for w in 0..8 {
      pairs[r][w + 8] = bytes.load_le32((first + r + 8) * stride + 4 * w)
    }
  }

  (a, b) = (interleave(pairs[0], pairs[1], 1, 0), interleave(pairs[2], pairs[3], 1, 0))
  (c, d) = (interleave(pairs[0], pairs[1], 1, 1), interleave(pairs[2], pairs[3], 1, 1))
  [interleave(a, b, 2, 0), interleave(a, b, 2, 1), interleave(c, d, 2, 0), interleave(c, d, 2, 1)]
}

// Takes `width` lanes from each row in turn, out of the first or second half of each block. These
// are the shuffles that every processor has one instruction for.
inline fn interleave(a: Row, b: Row, width: Size, half: Size) -> Row {
  block = max(4, 2 * width)
  var out = [u32(0); lanes]
  for k in 0..lanes {
    from = k / block * block + half * block / 2 + k % block / (2 * width) * width + k % width
    out[k] = if k / width % 2 == 0 { a[from] } else { b[from] }
  }

  out
}

test "each lane gets the words of its own record" {
  stride = each(20, 30, 67)
  bytes = List.filled_by(15 * stride + span, at => u8(at * 7 % 251))
  for w, row in words(bytes, stride) {
    for k, word in row { expect word == bytes.load_le32(k * stride + 4 * w) }
  }
}
