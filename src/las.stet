// Reads uncompressed LAS files, versions 1.0 to 1.4, whose Z is the height above ground.
import cpu/simd512
import ./grid { Bounds, Position, max_metres }
import ./points {
  Points, SetAside, SlotHeight, absent, batch_size, corner_around, height_in_slot, is_possible,
  lanes, rows, slot_height, square_width,
}
import ./problem { Problem }
import ./tally { max_height, min_height }
import ./transpose

// Where the header has each field that's read, by the LAS 1.4 specification.
table Field     | at: Size {
  major_version | 24
  minor_version | 25
  points_at     | 96
  point_format  | 104
  record_size   | 105
  short_count   | 107  // 1.4 has `count` in its place
  x_scale       | 131
  y_scale       | 139
  z_scale       | 147
  x_offset      | 155
  y_offset      | 163
  z_offset      | 171
  east          | 179
  west          | 187
  north         | 195
  south         | 203
  waveforms_at  | 227  // since 1.3
  extended_at   | 235  // since 1.4
  count         | 247  // since 1.4
}

// The size of the shortest header, which versions 1.0 to 1.2 have.
const min_header_size = 227

// The size of the longest header, which is version 1.4's.
pub const max_header_size = 375

// The size of each point format's record. A file may add bytes of its own to each.
const record_sizes = [20, 28, 26, 34, 57, 63, 30, 36, 38, 59, 67]

// A record's number stands for `number * scale + offset` millimetres.
data Axis { scale: F64, offset: F64 }

// A rectangle in the numbers that records hold for x and y, before an Axis makes millimetres of
// them. It includes its edges.
data RawBounds { least_x: Int, most_x: Int, least_y: Int, most_y: Int }

inline fn RawBounds.has(self, x: i32, y: i32) -> Bool {
  @least_x <= x <= @most_x and @least_y <= y <= @most_y
}

fn RawBounds.covers(self, other: RawBounds) -> Bool {
  @least_x <= other.least_x
    and other.most_x <= @most_x
    and @least_y <= other.least_y
    and other.most_y <= @most_y
}

pub type Header {
  pub readonly points_at: u32,
  pub readonly record_size: u16,
  pub readonly count: Size,
  is_extended: Bool,  // Formats 6 to 10 keep a point's class and flags in other bits.
  x: Axis,
  y: Axis,
  z: Axis,
  whole: WholeAxes?,
  allowed: RawBounds,  // A record outside these shows that the file is damaged.
} where record_size >= 20

pub fn is_las(start: [u8]) -> Bool { start.starts_with("LASF") }

// `start` is the file's first `max_header_size` bytes, or all of a shorter file.
pub fn read_header(start: [u8], file_size: Size) -> Header {
  claim never panics

  // The file has room for every point that its header lists.
  claim if succeeds {
    result.points_at + result.count * result.record_size <= file_size
  }

  // Nothing is left over: they end where the file does, or where its header puts waveforms or
  // extended records. These claims have the specification's own numbers, so they check `Field` too.
  claim if succeeds {
    end = result.points_at + result.count * result.record_size
    end == file_size
      or (start[25] >= 3 and end == start.load_le64(227))
      or (start[25] == 4 and end == start.load_le64(235))
  }

  // It's read for just as many points as it lists, in the field for its version.
  claim if succeeds {
    result.count == if start[25] == 4 { start.load_le64(247) } else { start.load_le32(107) }
  }

  if start.size < min_header_size { fail Problem("the LAS header is cut short") }
  minor = start[Field.minor_version.at]
  if start[Field.major_version.at] != 1 or minor > 4 {
    fail Problem("only LAS 1.0 to 1.4 can be read")
  }

  header_size = match minor {
    3 => 235
    4 => max_header_size
    else => min_header_size
  }

  if start.size < header_size { fail Problem("the LAS header is cut short") }

  format = start[Field.point_format.at]
  if format >= 64 {
    fail Problem("it's compressed (LAZ), so convert it to LAS first")
  }

  least_size = record_sizes.get(format) else fail Problem("point format {format} is unknown")

  record_size = start.load_le16(Field.record_size.at)
  if record_size < least_size { fail Problem("the records are too short for their format") }

  points_at = start.load_le32(Field.points_at.at)
  if points_at < header_size { fail Problem("the points start inside the header") }

  // Waveforms and extended records may follow the points. An offset of 0 means that there are none.
  var points_end = file_size
  if minor >= 3 {
    points_end = end_before(start.load_le64(Field.waveforms_at.at), points_end)
  }

  if minor == 4 {
    points_end = end_before(start.load_le64(Field.extended_at.at), points_end)
  }

  if points_end < points_at { fail Problem("the file is cut short") }

  // Too many records is damage too: a writer that is stopped early never fills in the count.
  listed = if minor == 4 {
    start.load_le64(Field.count.at)
  } else {
    u64(start.load_le32(Field.short_count.at))
  }

  count = (points_end - points_at) / record_size
  if listed != u64(count) {
    fail Problem("the header lists {listed} points, but the file holds {count}")
  }

  if points_at + count * record_size != points_end {
    fail Problem("part of a record is left over after the points")
  }

  x = read_axis(start, :x_scale, :x_offset)
  y = read_axis(start, :y_scale, :y_offset)
  z = read_axis(start, :z_scale, :z_offset)
  Header {
    points_at,
    record_size,
    count,
    is_extended: format >= 6,
    x,
    y,
    z,
    whole: whole_axes(x, y, z),
    allowed: read_allowed(start, x, y),
  }
}

fn end_before(offset: u64, end: Size) -> Size {
  if 0 < offset < u64(end) { Int(offset) } else { end }
}

// Reads a scale, an offset or a bound.
fn read_metres(start: [u8], field: Field) -> F64 {
  require start.size >= field.at + 8

  F64.from_bits(start.load_le64(field.at))
}

fn read_axis(start: [u8], scale_field: Field, offset_field: Field) -> Axis {
  require start.size >= scale_field.at + 8, start.size >= offset_field.at + 8

  (scale, offset) = (read_metres(start, scale_field), read_metres(start, offset_field))
  if not (0.0 < scale <= 1.0 and offset.abs() <= F64(max_metres)) {
    fail Problem("the header's scales or offsets are damaged")
  }

  Axis { scale: scale * 1000.0, offset: offset * 1000.0 }
}

// How many millimetres a record may lie outside the header's bounds. The extra micrometre keeps a
// float's error from refusing one that's exactly 1 m out.
const bounds_margin = 1000.001

fn read_allowed(start: [u8], x: Axis, y: Axis) -> RawBounds {
  require start.size >= min_header_size

  (west, east) = (read_metres(start, :west), read_metres(start, :east))
  (south, north) = (read_metres(start, :south), read_metres(start, :north))
  (least, most) = (Int(i32.min_value()), Int(i32.max_value()))
  if [west, east, south, north].all(bound => bound == 0.0) {
    return RawBounds { least_x: least, most_x: most, least_y: least, most_y: most }
  }

  // These are inside out, so they hold no record.
  if [west, east, south, north].any(bound => bound.is_nan()) {
    return RawBounds { least_x: most, most_x: least, least_y: most, most_y: least }
  }

  RawBounds {
    least_x: x.number_at(west * 1000.0 - bounds_margin).ceil().to_int_clamped(),
    most_x: x.number_at(east * 1000.0 + bounds_margin).floor().to_int_clamped(),
    least_y: y.number_at(south * 1000.0 - bounds_margin).ceil().to_int_clamped(),
    most_y: y.number_at(north * 1000.0 + bounds_margin).floor().to_int_clamped(),
  }
}

fn Axis.number_at(self, millimetres: F64) -> F64 { (millimetres - @offset) / @scale }

// Floats from 2^52 to 2^53 are the whole numbers, in the order of their bits. So adding this rounds
// a float and converts it at once, which AVX2 has no instruction for. It's exact up to 2^51, and
// the limits on a scale and an offset keep a coordinate below 2^42.
const rounder = 1.5 * F64(1 << 52)

inline fn Axis.millimetres(self, number: u32) -> Int {
  Int.wrap((F64(i32.wrap(number)) * @scale + @offset + rounder).bits() -% rounder.bits())
}

// Whether the survey company withheld the point, or classed it as low (7) or high (18) noise.
// `flags` starts with bytes 15 and 16 of the record.
inline fn Header.is_noise(self, flags: u32) -> Bool {
  (class_bits, class_unit, withheld_bit) = if @is_extended {
    (u32(0xff00), u32(0x100), u32(0x04))
  } else {
    (u32(0x1f), u32(1), u32(0x80))
  }

  class = flags & class_bits
  (flags & withheld_bit != 0) | (class == 7 * class_unit) | (class == 18 * class_unit)
}

inline fn Header.position(self, record: [u8]) -> Position {
  require record.size >= 20

  Position { x: @x.millimetres(record.load_le32(0)), y: @y.millimetres(record.load_le32(4)) }
}

// Bytes that were never written read as zeros, which would be ground points at the header's offset.
// One record of zeros may be a real point, so this looks for two together. To save time it tries
// only every 16th pair, which still finds any 17 in a row among `records`.
//
// In a whole file it can take 19 records' worth of zeros: one more where a pair is split between
// two calls, and another if they start inside a record. NOTES.md rounds that up, and promises 20.
pub fn Header.refuse_zeros(self, records: [u8]) {
  for stretch in records.chunks(16 * Int(@record_size)) {
    if stretch.slice(0, 2 * Int(@record_size)) is some(pair) and pair.all(byte => byte == 0) {
      fail Problem("some records are all zeros, as if a download or a copy didn't finish")
    }
  }
}

spec fn Header.lies_within(self, bounds: RawBounds, record: Int, bytes: [u8]) -> Bool {
  at = record * @record_size
  0 <= at <= bytes.size - 8
    and bounds.least_x <= i32.wrap(bytes.load_le32(at)) <= bounds.most_x
    and bounds.least_y <= i32.wrap(bytes.load_le32(at + 4)) <= bounds.most_y
}

spec fn Header.allows(self, record: Int, bytes: [u8]) -> Bool {
  @lies_within(@allowed, record, bytes)
}

inline fn Header.refuse_outside(self, record: [u8]) {
  require record.size >= 20

  if not @allowed.has(i32.wrap(record.load_le32(0)), i32.wrap(record.load_le32(4))) {
    fail Problem("a record at {@position(record).text()} is over 1 m outside the header's bounds")
  }
}

// Replaces the points with those of the first `count` records, or fails if one is too far outside
// the header's bounds. It's quickest on a full batch that has `transpose.span` bytes to spare after
// it.
pub fn Header.decode(self, bytes: [u8], count: Size, edit points: Points) {
  require count <= batch_size, count * @record_size <= bytes.size
  claim points.is_sound()

  // Every record is held to the bounds, even if it's set aside, and however it's read.
  claim succeeds == every record in 0..count { @allows(record, bytes) }

  is_full = count == batch_size and count * @record_size + transpose.span <= bytes.size
  if is_full
      and @whole is some(axes)
      and @decode_in_lanes(bytes, axes, edit points) is some(extent) {
    if @allowed.covers(extent) { return }

    // The file is damaged, and this finds the record to name.
    for next in 0..count {
      @refuse_outside(bytes[next * @record_size..][..@record_size])
    }
  } else {
    @decode_singly(bytes, count, edit points)
  }
}

fn Header.decode_singly(self, bytes: [u8], count: Size, edit points: Points) {
  require count * @record_size <= bytes.size
  claim points.is_sound()
  claim succeeds == every record in 0..count { @allows(record, bytes) }

  points.clear()
  for next in 0..count {
    record = bytes[next * @record_size..][..@record_size]
    @refuse_outside(record)
    if @is_noise(record.load_le16(15)) {
      points.set_aside.noise += 1
    } else {
      points.push(@position(record), @z.millimetres(record.load_le32(8)))
    }
  }
}

// An axis whose scale is a whole number of millimetres, as nearly all are, needs no floats.
data WholeAxis {
  scale: Int where 1 <= it <= 1000,
  offset: Int where -max_offset <= it <= max_offset,
}

const max_offset = max_metres * 1000

fn Axis.whole(self) -> WholeAxis? {
  // The sum of floats is off by under 0.001, which matters only if the offset is near a half.
  if @scale != @scale.floor() or (@offset - @offset.round()).abs() > 0.49 { return none }
  WholeAxis {
    scale: try @scale.to_int(1, 1000),
    offset: try @offset.round().to_int(-max_offset, max_offset),
  }
}

inline fn WholeAxis.millimetres(self, number: i32) -> Int { Int(number) * @scale + @offset }

// The least number that stands for this many millimetres or more, if a record can hold it.
fn WholeAxis.first_reaching(self, millimetres: Int) -> i32? {
  i32.of((millimetres - @offset).ceil_div(@scale))
}

// The millimetres from `origin` to the number's place, modulo 2^32.
inline fn WholeAxis.distance(self, number: u32, origin: Int) -> u32 {
  claim result == (@millimetres(i32.wrap(number)) - origin).floor_mod(1 << 32)

  number *% u32(@scale) +% (u32.wrap(@offset) -% u32.wrap(origin))
}

// A record's height is possible if its number is from `lowest` up to, but not including,
// `too_high`.
type WholeAxes { x: WholeAxis, y: WholeAxis, z: WholeAxis, lowest: i32, too_high: i32 }
  claim every number: i32 {
    (@lowest <= number < @too_high) == is_possible(@z.millimetres(number))
  }

fn whole_axes(x: Axis, y: Axis, height: Axis) -> WholeAxes? {
  z = try height.whole()
  WholeAxes {
    x: try x.whole(),
    y: try y.whole(),
    z,
    lowest: try z.first_reaching(min_height * 10),
    too_high: try z.first_reaching((max_height + 1) * 10),
  }
}

spec data Numbers { x: i32, y: i32, z: i32, is_noise: Bool }

// What's in the record that goes to this slot. The slots are filled a lane at a time.
spec fn Header.record_for(self, slot: Int, bytes: [u8]) -> Numbers {
  opaque

  require 0 <= slot < batch_size, batch_size * @record_size <= bytes.size

  at = (slot % lanes * rows + slot / lanes) * @record_size
  Numbers {
    x: i32.wrap(bytes.load_le32(at)),
    y: i32.wrap(bytes.load_le32(at + 4)),
    z: i32.wrap(bytes.load_le32(at + 8)),
    is_noise: @is_noise(bytes.load_le16(at + 15)),
  }
}

spec fn WholeAxes.height_of(self, record: Numbers) -> Int {
  if record.is_noise { absent } else { height_in_slot(@z.millimetres(record.z)) }
}

inline fn WholeAxes.keeps(self, z: u32, is_noise: Bool) -> Bool {
  (not is_noise) & (@lowest <= i32.wrap(z)) & (i32.wrap(z) < @too_high)
}

inline fn WholeAxes.slot_height(self, z: u32, is_noise: Bool) -> SlotHeight {
  claim result == if is_noise { absent } else { height_in_slot(@z.millimetres(i32.wrap(z))) }

  if @keeps(z, is_noise) { slot_height(@z.distance(z, min_height * 10)) } else { absent }
}

proof fn flags_of_record(header: Header, bytes: [u8], at: Int) {
  require 0 <= at, at + 20 <= bytes.size
  claim header.is_noise((bytes.load_le32(at + 12) >> 24) | (bytes.load_le32(at + 16) <<% 8))
    == header.is_noise(bytes.load_le16(at + 15))
}

// Returns the extent of all the records, even those that are set aside. If they're too spread out
// to fit in the batch's square, it returns none and leaves nonsense in `points`.
simd fn Header.decode_in_lanes(
  self,
  bytes: [u8],
  axes: WholeAxes,
  edit points: Points,
) -> RawBounds? {
  require batch_size * Int(@record_size) + transpose.span <= bytes.size
  claim if result is not none { points.is_sound() and points.strays.is_empty() }
  claim if result is some(extent) {
    every record in 0..batch_size { @lies_within(extent, record, bytes) }
  }

  claim if result is not none {
    every slot in 0..batch_size {
      record = @record_for(slot, bytes)
      points.x(slot) == axes.x.millimetres(record.x)
        and points.y(slot) == axes.y.millimetres(record.y)
        and points.heights[slot] == axes.height_of(record)
    }
  }

  // A record that has no point in its slot is counted as set aside.
  claim points.set_aside.noise + points.set_aside.impossible
    == points.heights.count(height => height == absent)

  simd512.enable()
  size = Int(@record_size)
  corner = corner_around(@position(bytes))
  var wests = [i32.max_value(); lanes], easts = [i32.min_value(); lanes]
  var souths = [i32.max_value(); lanes], norths = [i32.min_value(); lanes]
  var noise = [u32(0); lanes], kept = [u32(0); lanes]
  for row in 0..rows {
    // This keeps the guards on these counts out of the vector code.
    invariant every k in 0..lanes { noise[k] <= row and kept[k] <= row }
    invariant kept.sum() + points.heights[..row * lanes].count(height => height == absent)
      == row * lanes
    invariant every slot in 0..row * lanes {
      (record, k) = (@record_for(slot, bytes), slot % lanes)
      wests[k] <= record.x <= easts[k]
        and souths[k] <= record.y <= norths[k]
        and points.easts[slot] == (axes.x.millimetres(record.x) - corner.x).floor_mod(square_width)
        and points.norths[slot] == (axes.y.millimetres(record.y) - corner.y).floor_mod(square_width)
        and points.heights[slot] == axes.height_of(record)
    }

    first = row * lanes
    words = transpose.words(bytes[row * size..], rows * size)
    prove every k in 0..lanes {
      record = @record_for(first + k, bytes)
      record.x == i32.wrap(words[0][k])
        and record.y == i32.wrap(words[1][k])
        and record.z == i32.wrap(words[2][k])
        and record.is_noise == @is_noise((words[3][k] >> 24) | (words[4][k] <<% 8))
    } by {
      at = (k * rows + row) * size
      prove k * (rows * size) + row * size == at
      prove ((first + k) % lanes * rows + (first + k) / lanes) == k * rows + row
      prove words[3][k] == bytes.load_le32(at + 12) and words[4][k] == bytes.load_le32(at + 16)
      flags_of_record(self, bytes, at)
    }

    for k in 0..lanes {
      (x, y) = (i32.wrap(words[0][k]), i32.wrap(words[1][k]))
      (wests[k], easts[k]) = (min(wests[k], x), max(easts[k], x))
      (souths[k], norths[k]) = (min(souths[k], y), max(norths[k], y))
    }

    for k in 0..lanes {
      points.easts[first + k] = axes.x.distance(words[0][k], corner.x) % square_width
    }

    for k in 0..lanes {
      points.norths[first + k] = axes.y.distance(words[1][k], corner.y) % square_width
    }

    for k in 0..lanes {
      invariant kept.sum() + points.heights[..first + k].count(height => height == absent)
        == first + k

      is_noise = @is_noise((words[3][k] >> 24) | (words[4][k] <<% 8))
      noise[k] += u32(is_noise)
      kept[k] += u32(axes.keeps(words[2][k], is_noise))
      points.heights[first + k] = axes.slot_height(words[2][k], is_noise)
    }
  }

  var west = wests[0], east = easts[0], south = souths[0], north = norths[0]
  for k in 0..lanes {
    invariant every done in 0..k {
      west <= wests[done]
        and easts[done] <= east
        and south <= souths[done]
        and norths[done] <= north
    }

    (west, east) = (min(west, wests[k]), max(east, easts[k]))
    (south, north) = (min(south, souths[k]), max(north, norths[k]))
  }

  in_millimetres = Bounds {
    west: axes.x.millimetres(west),
    east: axes.x.millimetres(east),
    south: axes.y.millimetres(south),
    north: axes.y.millimetres(north),
  }

  prove every slot in 0..batch_size {
    record = @record_for(slot, bytes)
    in_millimetres.has(axes.x.millimetres(record.x), axes.y.millimetres(record.y))
  } by {
    prove west <= @record_for(slot, bytes).x <= east
      and south <= @record_for(slot, bytes).y <= north
  }

  extent = RawBounds { least_x: west, most_x: east, least_y: south, most_y: north }
  prove every record in 0..batch_size { @lies_within(extent, record, bytes) } by {
    slot = record % rows * lanes + record / rows
    prove 0 <= slot < batch_size and slot % lanes * rows + slot / lanes == record
    prove west <= @record_for(slot, bytes).x <= east
      and south <= @record_for(slot, bytes).y <= north
  }

  set_aside = SetAside { noise: noise.sum(), impossible: batch_size - noise.sum() - kept.sum() }
  if points.mark_filled(corner, in_millimetres, set_aside) { extent } else { none }
}
