import random
import ./grid { Position }
import ./las_files {
  Appendix, Bound, Coordinate, Record, append, las_file, set_bound, set_offset, set_scale,
  with_bounds,
}
import ./lookups { is_within_bounds, points_in }
import ./points { SetAside }

fn read(file: [u8]) -> Points {
  header = read_header(file.first_items(max_header_size), file.size)
  var points = Points()
  header.decode(file[header.points_at..], header.count, edit points)
  points
}

// A batch doesn't keep distant points in order.
fn sorted_numbers(points: Points) -> List<(Int, Int, Int)> {
  points_in(points).map(point => (point.position.x, point.position.y, Int(point.height))).sorted()
}

const records = [
  Record { x: 1, y: -2, z: 1825 },
  Record { x: 0, y: 0, z: 5, class: 7 },
  Record { x: 0, y: 0, z: 5, class: 18 },
  Record { x: 0, y: 0, z: 5, is_withheld: true },
  Record { x: 0, y: 0, z: 12_001 },
  Record { x: 2000, y: 0, z: -3, class: 2 },
]

test "every LAS version and point format gives the same points" {
  (minor, format) = each((0, 0), (2, 3), (3, 5), (4, each(0..11)))
  points = read(las_file(records, u8(minor), u8(format), each(0, 3)))
  expect points_in(points).map(point => point.position) == [
    Position { x: 500_000_010, y: 3_999_999_980 },
    Position { x: 500_020_000, y: 4_000_000_000 },
  ]
  expect points_in(points).map(point => point.height) == [1825, -3]
  expect points.set_aside == SetAside { noise: 3, impossible: 1 }
}

test "coordinates are read exactly, as integer arithmetic gives them" (raw: List<(i32, i32, i16)>) {
  points = read(las_file(raw.map(((x, y, z)) => Record { x, y, z })))
  kept = raw.filter(((_, _, z)) => -500 <= z <= 12_000)
  expect sorted_numbers(points)
    == kept
      .map(((x, y, z)) => (500_000_000 + 10 * Int(x), 4_000_000_000 + 10 * Int(y), Int(z)))
      .sorted()
  expect points.set_aside.impossible == raw.size - kept.size
}

test "waveforms and extended records after the points aren't points" {
  (minor, appendix) =
    each((3, Appendix.waveforms), (4, Appendix.waveforms), (4, Appendix.extended_records))
  var file = las_file(records, minor: u8(minor), format: if minor == 3 { 4 } else { 6 })
  append(edit file, appendix, 100)
  expect points_in(read(file)).map(point => point.height) == [1825, -3]
}

test "a file that's cut short anywhere is refused" {
  file = las_file(records, minor: each(2, 3, 4))
  for size in 0..file.size { expect read(file[..size]) fails Problem { .. } }
}

test "a file that has gained bytes anywhere among its records is refused" {
  file = las_file(records, minor: each(2, 3, 4))
  stray = List.filled(each(1, 27, 28, 29), u8(0))
  for at in file.size - 28 * records.size..=file.size {
    expect read(concat([file[..at], stray, file[at..]])) fails Problem { .. }
  }
}

fn bounded(some_records: [Record]) -> List<u8> {
  with_bounds(las_file(some_records), 500_000.0, 500_020.0, 3_999_999.98, 4_000_000.0)
}

test "a bound that isn't a number holds no record, but the height's are ignored" {
  (bound, not_a_number) = (each(Bound.all), F64.from_bits(u64.max_value()))
  var file = bounded(records), empty = bounded([])
  set_bound(edit file, bound, not_a_number)
  set_bound(edit empty, bound, not_a_number)
  expect points_in(read(empty)).is_empty()
  if bound is not :top | :bottom {
    expect read(file) fails Problem { .. }
  } else {
    expect points_in(read(file)).size == 2
  }
}

test "the bounds are skipped only if all four are zero" {
  bound: Bound = each(:east, :west, :north, :south)
  var file = las_file(records)
  set_bound(edit file, :top, 90.0)
  set_bound(edit file, bound, -0.0)
  expect points_in(read(file)).size == 2
  set_bound(edit file, bound, 0.0001)
  expect read(file) fails Problem { .. }
}

test "the margin is 1 m even in a file that's finer than a millimetre" {
  (x, is_within) = each((-10_000, true), (-10_001, false), (210_000, true), (210_001, false))
  var file = bounded([Record { x: i32(x), y: 0, z: 0 }])
  set_scale(edit file, :x, 0.0001)
  if is_within {
    expect points_in(read(file)).size == 1
  } else {
    expect read(file) fails Problem { .. }
  }
}

test "a damaged header is refused" {
  (at, byte, message) = each(
    (24, 2, "only LAS 1.0 to 1.4 can be read"),
    (97, 0, "the points start inside the header"),
    (104, 0x81, "it's compressed (LAZ), so convert it to LAS first"),
    (104, 11, "point format 11 is unknown"),
    (105, 27, "the records are too short for their format"),
    (107, 0, "the header lists 0 points, but the file holds 6"),
  )

  var file = las_file(records)
  file[at] = u8(byte)
  _ = read(file) catch problem {
    expect problem.message == message
    return
  }

  panic("the file was accepted")
}

test "a scale or an offset that no survey has is refused" {
  var file = las_file(records)
  axis = each(Coordinate.all)
  if each(true, false) {
    set_scale(edit file, axis, -1e306)
  } else {
    set_offset(edit file, axis, 1e304)
  }

  expect read(file) fails Problem { message: "the header's scales or offsets are damaged" }
}

test "no damage makes the reader panic" (changes: List<(u16, u8)>) {
  var file = las_file(records, minor: 4, format: 6)
  for (at, byte) in changes { file[Int(at) % file.size] = byte }
  _ = read(file) catch _ { return }
}

test "a scale that isn't a whole number of millimetres gives the nearest millimetre" {
  var file = las_file([Record { x: 2_000_000_003, y: 0, z: 7996 }])
  set_scale(edit file, :x, 0.00025)
  set_scale(edit file, :z, 0.00025)
  expect points_in(read(file)).map(point => point.position)[0].x == 1_000_000_001
  expect points_in(read(file)).map(point => point.height) == [199]
}

// A batch of records within 10 m of each other, with any class and flags, and heights that are at
// the limits in one scale or another.
fn random_batch(edit rng: random.Rng) -> List<u8> {
  (x, y) = (rng.below(1 << 31) - (1 << 30), rng.below(100) - 50)
  heights = [-5000, -500, -50, 0, 200, 2000, 12_001, 120_010, 429_496_730, -2_147_483_647]
  batch = List.filled_by(batch_size + 2, _ => Record {
    x: i32(x + rng.below(1000)),
    y: i32(y - rng.below(1000)),
    z: i32(heights[rng.below(heights.size)] - rng.below(2)),
    class: [u8(1), 2, 5, 7, 18, 39, 135][rng.below(7)],
    is_withheld: rng.below(9) == 0,
  })

  var file = las_file(batch, 4, u8(rng.below(11)), rng.below(3))
  for axis in Coordinate.all {
    set_scale(edit file, axis, [0.001, 0.01, 0.025, 0.1, 1.0][rng.below(5)])
    set_offset(edit file, axis, [0.0, 0.0, -3.0, 0.0004, 17.1236, 512_000.123][rng.below(6)])
  }

  file
}

test "the vector code gives the points that the plain code does" (seed: u32) {
  var rng = random.new(seed), fast = Points(), plain = Points()
  file = random_batch(edit rng)
  header = read_header(file[..max_header_size], file.size)
  bytes = file[header.points_at..]
  axes = header.whole else panic("the scales are whole")
  expect header.decode_in_lanes(bytes, axes, edit fast) is some(extent)
    and header.allowed.covers(extent)

  header.decode_singly(bytes, batch_size, edit plain)
  expect points_in(fast) == points_in(plain) and fast.set_aside == plain.set_aside
  expect plain.used_slots == 0 or fast.bounds.covers(plain.bounds)
}

test "a distant point in a full batch keeps its place" {
  far: i32 = each(20_000, -20_000, 838_860, 838_861, -838_860, -838_861, 1 << 24, i32.min_value())
  (x, y) = each((far, i32(0)), (i32(0), far))
  var batch = List.filled(batch_size + 2, Record { x: 0, y: 0, z: 0 }), points = Points()
  batch[700] = Record { x, y, z: 900 }
  file = las_file(batch)
  header = read_header(file[..max_header_size], file.size)
  header.decode(file[header.points_at..], batch_size, edit points)
  expect points_in(points).size == batch_size and is_within_bounds(points)
  expect sorted_numbers(points).has((500_000_000 + 10 * Int(x), 4_000_000_000 + 10 * Int(y), 900))
}

// Floats round these to an even number, which is sometimes up and sometimes down.
expect Axis { scale: 1.0, offset: 0.5 }.whole() is none
expect Axis { scale: 2.5, offset: 0.0 }.whole() is none
