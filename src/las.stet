// Reads uncompressed LAS files, versions 1.0 to 1.4, whose Z is the height above ground.
import ./grid { Position, max_metres }
import ./points { Points, batch_size }
import ./problem { Problem }

// The size of the longest header, which is version 1.4's.
pub const max_header_size = 375

// The size of each point format's record. A file may add bytes of its own to each.
const record_sizes = [20, 28, 26, 34, 57, 63, 30, 36, 38, 59, 67]

// A record's number stands for `number * scale + offset` millimetres.
data Axis { scale: F64, offset: F64 }

pub type Header {
  pub readonly points_at: u32,
  pub readonly record_size: u16,
  pub readonly count: Size,
  is_extended: Bool,  // Formats 6 to 10 keep a point's class and flags in other bits.
  x: Axis,
  y: Axis,
  z: Axis,
} where record_size >= 20

pub fn is_las(start: [u8]) -> Bool { start.starts_with("LASF") }

// `start` is the file's first `max_header_size` bytes, or all of a shorter file.
pub fn read_header(start: [u8], file_size: Size) -> Header {
  claim never panics

  // The file has room for every point that its header lists.
  claim if succeeds {
    result.points_at + result.count * result.record_size <= file_size
  }

  if start.size < 227 { fail Problem("the LAS header is cut short") }
  minor = start[25]
  if start[24] != 1 or minor > 4 { fail Problem("only LAS 1.0 to 1.4 can be read") }

  header_size = match minor {
    3 => 235
    4 => 375
    else => 227
  }

  if start.size < header_size { fail Problem("the LAS header is cut short") }

  format = start[104]
  if format >= 64 {
    fail Problem("it's compressed (LAZ), so convert it to LAS first")
  }

  least_size = record_sizes.get(format) else fail Problem("point format {format} is unknown")

  record_size = start.load_le16(105)
  if record_size < least_size { fail Problem("the records are too short for their format") }

  points_at = start.load_le32(96)
  if points_at < header_size { fail Problem("the points start inside the header") }

  // Waveforms and extended records may follow the points. An offset of 0 means that there are none.
  var points_end = file_size
  if minor >= 3 { points_end = end_before(start.load_le64(227), points_end) }
  if minor == 4 { points_end = end_before(start.load_le64(235), points_end) }
  if points_end < points_at { fail Problem("the file is cut short") }

  // Too many records is damage too: a writer that is stopped early never fills in the count.
  listed = if minor == 4 { start.load_le64(247) } else { u64(start.load_le32(107)) }
  count = (points_end - points_at) / record_size
  if listed != u64(count) {
    fail Problem("the header lists {listed} points, but the file holds {count}")
  }

  Header {
    points_at,
    record_size,
    count,
    is_extended: format >= 6,
    x: read_axis(start[131..]),
    y: read_axis(start[139..]),
    z: read_axis(start[147..]),
  }
}

fn end_before(offset: u64, end: Size) -> Size {
  if 0 < offset < u64(end) { Int(offset) } else { end }
}

// The header has the three scales and then the three offsets, all in metres.
fn read_axis(bytes: [u8]) -> Axis {
  require bytes.size >= 32

  scale = F64.from_bits(bytes.load_le64(0))
  offset = F64.from_bits(bytes.load_le64(24))
  if not (0.0 < scale <= 1.0 and offset.abs() <= F64(max_metres)) {
    fail Problem("the header's scales or offsets are damaged")
  }

  Axis { scale: scale * 1000.0, offset: offset * 1000.0 }
}

// Floats from 2^52 to 2^53 are the whole numbers, in the order of their bits. So adding this rounds
// a float and converts it at once, which AVX2 has no instruction for. It's exact up to 2^51, and
// the limits on a scale and an offset keep a coordinate below 2^42.
const rounder = 1.5 * F64(1 << 52)

inline fn Axis.millimetres(self, number: u32) -> Int {
  Int.wrap((F64(i32.wrap(number)) * @scale + @offset + rounder).bits() -% rounder.bits())
}

// Whether the survey company withheld the point, or classed it as low (7) or high (18) noise.
inline fn Header.is_noise(self, record: [u8]) -> Bool {
  require record.size >= 20

  class = if @is_extended { record[16] } else { record[15] & 0x1f }
  withheld = record[15] & if @is_extended { 0x04 } else { 0x80 }
  withheld != 0 or class == 7 or class == 18
}

inline fn Header.position(self, record: [u8]) -> Position {
  require record.size >= 20

  Position { x: @x.millimetres(record.load_le32(0)), y: @y.millimetres(record.load_le32(4)) }
}

// Replaces the points with those of the records.
pub fn Header.decode(self, records: [u8], edit points: Points) {
  require records.size % @record_size == 0, records.size / @record_size <= batch_size

  points.clear()
  for record in records.chunks(@record_size) {
    if @is_noise(record) {
      points.set_aside.noise += 1
    } else {
      points.push(@position(record), @z.millimetres(record.load_le32(8)))
    }
  }
}
