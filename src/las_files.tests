// Writes LAS files for tests, from the offsets in the LAS 1.4 specification.

// Coordinates are in centimetres, from a point 500 km east and 4,000 km north of the origin.
pub data Record { x: i32, y: i32, z: i32, class: u8 = 1, is_withheld: Bool = false }

pub fn las_file(
  records: [Record],
  minor: u8 = 2,
  format: u8 = 1,
  extra_bytes: Size = 0,
) -> List<u8> {
  header_size = [227, 227, 227, 235, 375][minor]
  record_size = [20, 28, 26, 34, 57, 63, 30, 36, 38, 59, 67][format] + extra_bytes
  points_at = header_size + 54  // There's room for a variable-length record.

  var file = List.filled(points_at, u8(0))
  file[..4].copy_from("LASF")
  (file[24], file[25], file[104]) = (1, minor, format)
  file.store_le16(94, u16(header_size))
  file.store_le32(96, u32(points_at))
  file.store_le16(105, u16(record_size))
  if minor == 4 { file.store_le64(247, u64(records.size)) }
  if format < 6 { file.store_le32(107, u32(records.size)) }
  for axis in Coordinate.all { set_scale(edit file, axis, 0.01) }
  set_offset(edit file, :x, 500_000.0)
  set_offset(edit file, :y, 4_000_000.0)

  for record in records {
    var bytes = List.filled(record_size, u8(0xff))
    for at, number in [record.x, record.y, record.z] { bytes.store_le32(4 * at, u32.wrap(number)) }
    if format < 6 {
      bytes[15] = record.class | 0x60 | (u8(record.is_withheld) << 7)
    } else {
      (bytes[15], bytes[16]) = (0xfb | (u8(record.is_withheld) << 2), record.class)
    }

    file.extend(bytes)
  }

  file
}

pub type Coordinate = x | y | z

pub fn set_scale(edit file: [u8], axis: Coordinate, metres: F64) {
  file.store_le64(131 + 8 * Int(axis), metres.bits())
}

pub fn set_offset(edit file: [u8], axis: Coordinate, metres: F64) {
  file.store_le64(155 + 8 * Int(axis), metres.bits())
}

// These are in the header's order.
pub type Bound = east | west | north | south | top | bottom

pub fn set_bound(edit file: [u8], bound: Bound, metres: F64) {
  file.store_le64(179 + 8 * Int(bound), metres.bits())
}

// The bounds are in metres. `las_file` leaves them at zero, which means that there are none.
pub fn with_bounds(take file: List<u8>, west: F64, east: F64, south: F64, north: F64) -> List<u8> {
  set_bound(edit file, :west, west)
  set_bound(edit file, :east, east)
  set_bound(edit file, :south, south)
  set_bound(edit file, :north, north)
  file
}

// What may follow the points. Waveforms came with LAS 1.3, and extended records with 1.4.
pub type Appendix = waveforms | extended_records

pub fn append(edit file: List<u8>, appendix: Appendix, size: Size) {
  file.store_le64(227 + 8 * Int(appendix), u64(file.size))
  file.grow_by(size, 0)
}
