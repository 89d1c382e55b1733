// Reads many lines of points at once, with vector instructions.
//
// A file's lines have only a few shapes, such as "000000.00 0000000.00 00.00". Each shape is
// studied once, and then one shuffle moves a line's digits to fixed places. The digits of 16 lines
// are turned into numbers together. Any line that doesn't suit this goes to xyz, which has the
// rules.
import masks
import cpu/simd512
import ./grid { Position }
import ./points { PointRow, Points, batch_size, lanes, rows }
import ./problem { Problem }
import ./transpose
import ./xyz

// The longest line that vector code reads, with its ending.
const width = 32

// A line's digits go to these bytes. Each number has a byte for its sign, then its whole metres,
// and then three places.
table Field | start: Size | end: Size {
  x         | 0           | 12
  y         | 12          | 24
  height    | 24          | 32
}

const places = 3

// These masks keep the value of a digit, and one bit of a minus sign.
const digit_bits: u8 = 0x0f
const minus_bit: u8 = 0x20

// `pattern` is the line with 0 for each digit. Byte k of its digits is `line[picks[k]] & keeps[k]`.
data Shape {
  pattern: [u8; width] = [0; width],
  picks: [u8; width] = [0; width],
  keeps: [u8; width] = [0; width],
  is_simple: Bool = false,
}

fn Shape.of(pattern: [u8; width]) -> Shape {
  var shape = Shape { pattern }
  (line, _) = pattern[..].cut('\n')
  text = line.strip_suffix("\r") else line

  var at = 0
  for field in Field.all {
    start = text.skip(at, xyz.separators)
    at = start + text[start..].find_in_or_end(xyz.separators)
    if not shape.place(field, text[start..at], start) { return shape }
  }

  shape.is_simple = text.skip(at, xyz.separators) == text.size
  shape
}

// Returns false unless the number, which is at `start` in its line, is a plain one that fits.
fn Shape.place(edit self, field: Field, number: [u8], start: Size) -> Bool {
  signs = Int(number.starts_with("-"))
  (whole, after_point) = number[signs..].cut('.')
  fraction = after_point else number[..0]
  point_at = field.end - places
  if not (1 <= whole.size < point_at - field.start and fraction.size <= places)
      or number.ends_with(".")
      or whole.any(byte => byte != '0')
      or fraction.any(byte => byte != '0') {
    return false
  }

  @pick(field.start, start, signs, minus_bit)
  @pick(point_at - whole.size, start + signs, whole.size, digit_bits)
  @pick(point_at, start + signs + whole.size + 1, fraction.size, digit_bits)
  true
}

fn Shape.pick(edit self, to: Size, from: Size, count: Size, bits: u8) {
  for k in 0..count { (@picks[to + k], @keeps[to + k]) = (u8(from + k), bits) }
}

// `at` is the offset of the line's first byte.
pub data BadLine { at: Size, problem: Problem }

// This many bytes are needed after the last line. What's in them doesn't matter.
pub const padding = 64

// Line endings are found for this many bytes at a time.
const block_size = 4096

pub type TextReader {
  shapes: List<Shape> = List.filled(256, Shape {}),  // by a hash of where the digits are
  ends: List<u16> = List.filled(block_size + 64, u16(0)),
  digits: List<u8> = List.filled(batch_size * width, u8(0)),
  waiting: Size = 0,  // how many lines `digits` has
  batch: Points = Points(),
  singles: Points = Points(),  // those that were read one at a time
}
  claim @singles.is_sound()

pub fn TextReader.new() -> TextReader { TextReader {} }

// Reads the lines in `text[..size]`, each of which ends in LF. Points are passed on as batches
// fill.
pub fn TextReader.read(edit self, text: [u8], size: Size, handle: fn(Points)) {
  require size + padding <= text.size

  var start: Size = 0
  for block in 0..size by block_size {
    count = find_ends(text[block..], min(block_size, size - block), edit @ends)
    var done: Size = 0
    while done < count {
      limit = min(count, done + batch_size - @waiting)
      moved = move_digits(
        text,
        start,
        block,
        @ends[done..limit],
        edit @shapes,
        edit @digits[@waiting * width..],
      )
      done += moved
      @waiting += moved
      if moved > 0 { start = block + @ends[done - 1] + 1 }
      if @waiting == batch_size { @convert_digits(handle) }
      if done < limit {
        end = block + @ends[done] + 1
        @read_singly(text[start..end], start, false, handle)
        (start, done) = (end, done + 1)
      }
    }
  }
}

// Reads one line, with any ending that it has. `at` is only for a BadLine.
pub fn TextReader.read_singly(edit self, line: [u8], at: Size, is_first: Bool, handle: fn(Points)) {
  text = line.strip_suffix("\r\n") else line.strip_suffix("\n") else line
  xyz.read_line(text, is_first, edit @singles) catch problem { fail BadLine { at, problem } }
  @pass_singles_if_full(handle)
}

fn TextReader.pass_singles_if_full(edit self, handle: fn(Points)) {
  if @singles.is_full() {
    handle(@singles)
    @singles.clear()
  }
}

// Passes on the points that are left.
pub fn TextReader.finish(take self, handle: fn(Points)) {
  @convert_digits(handle)
  handle(@singles)
}

// Writes the offset of each LF in `text[..size]`, and returns how many there are.
simd fn find_ends(text: [u8], size: Size, edit ends: [u16]) -> Size {
  require size <= block_size, size + padding <= text.size, ends.size == block_size + 64

  simd512.enable()
  var count: Size = 0
  for at in 0..size by 64 {
    var found = masks.bitmask_x64(k => text[at + k] == '\n')
    if size - at < 64 { found &= (u64(1) << (size - at)) - 1 }

    // Always writing three costs less than a wrong guess at whether there are two or three.
    var next = count
    count += found.count_ones()
    loop {
      for edit end in ends[next..next + 3] {
        end = u16(at + masks.first_set_bit(found))
        found = masks.clear_first_set_bit(found)
      }

      if found == 0 { break }
      next += 3
    }
  }

  count
}

// Moves the digits of each line until one isn't simple, and returns how many lines it moved. The
// first starts at `from`, and `ends` are counted from `block`.
simd fn move_digits(
  text: [u8],
  from: Size,
  block: Size,
  ends: [u16],
  edit shapes: [Shape],
  edit digits: [u8],
) -> Size {
  require shapes.size == 256, ends.size * width <= digits.size

  simd512.enable()
  var start = from
  for n, end in ends {
    size = block + end + 1 - start
    if not (0 < size <= width) { return n }

    var line = [u8(0); width], pattern = [u8(0); width]
    bytes = text[start..start + width]
    for k in 0..width { line[k] = bytes[k] }
    for k in 0..width {
      pattern[k] = if line[k].is_digit() { '0' } else { line[k] }
    }

    in_line = u32((u64(1) << size) - 1)
    others = masks.bitmask_x32(k => not line[k].is_digit()) & in_line
    edit shape = shapes[(others *% 0x9e37_79b1) >> 24]
    if masks.bitmask_x32(k => pattern[k] != shape.pattern[k]) & in_line != 0 {
      shape = Shape.of(pattern)
    }

    if not shape.is_simple { return n }
    for k in 0..width {
      digits[n * width + k] = line[Int(shape.picks[k] % width)] & shape.keeps[k]
    }

    start = block + end + 1
  }

  ends.size
}

// The number that a word's four digits make. The first is in its lowest byte.
inline fn four_digits(word: u32) -> u32 {
  digits = word & 0x0f0f_0f0f
  pairs = digits * 10 + (digits >> 8)
  (pairs & 0xff) * 100 + ((pairs >> 16) & 0xff)
}

inline fn eight_digits(high: u32, low: u32) -> u32 { four_digits(high) * 10_000 + four_digits(low) }

inline fn with_sign(first: u32, number: Int) -> Int {
  if first & u32(minus_bit) != 0 { -number } else { number }
}

inline fn coordinate(first: u32, second: u32, third: u32) -> Int {
  with_sign(first, Int(four_digits(first)) * 100_000_000 + eight_digits(second, third))
}

inline fn height(first: u32, second: u32) -> Int { with_sign(first, eight_digits(first, second)) }

fn position(digits: [u8]) -> Position {
  Position {
    x: coordinate(digits.load_le32(0), digits.load_le32(4), digits.load_le32(8)),
    y: coordinate(digits.load_le32(12), digits.load_le32(16), digits.load_le32(20)),
  }
}

fn TextReader.convert_digits(edit self, handle: fn(Points)) {
  count = replace(edit @waiting, 0)
  if count == batch_size and convert_in_lanes(@digits, edit @batch) {
    handle(@batch)
    return
  }

  for at in 0..count * width by width {
    @singles.push(
      position(@digits[at..]),
      height(@digits.load_le32(at + 24), @digits.load_le32(at + 28)),
    )
    @pass_singles_if_full(handle)
  }
}

simd fn convert_in_lanes(digits: [u8], edit points: Points) -> Bool {
  require digits.size == batch_size * width

  simd512.enable()
  points.fill(position(digits), row => {
    words = transpose.words(digits[row * width..], rows * width)
    var found = PointRow {}
    for k in 0..lanes {
      found.xs[k] = coordinate(words[0][k], words[1][k], words[2][k])
    }

    for k in 0..lanes {
      found.ys[k] = coordinate(words[3][k], words[4][k], words[5][k])
    }

    for k in 0..lanes { found.heights_mm[k] = height(words[6][k], words[7][k]) }
    found
  })
}
