import random
import system { FakeDisk }
import ./grid { Cell }
import ./las_files { Coordinate, Record, las_file, set_offset, set_scale, with_bounds }
import ./lookups { tallies_in }
import ./tally { Tally }
import ./xyz

with Fs, Disk, FileInfo, FileControl = FakeDisk.new()

test "the parts follow each other, and cover everything" (total: u16, limit: u8) {
  var at = 0
  for part in parts(total, Int(limit) + 1) {
    expect part.first == at and 0 < part.size() <= Int(limit) + 1
    at = part.end
  }

  expect at == total
}

type Outcome = tallies(Map<Cell, Tally>) | refused(Text)

fn outcome(take surveyor: Surveyor) -> Outcome {
  var survey = Survey([])
  survey.add(surveyor.finish())
  :tallies(tallies_in(survey.cells))
}

fn read_text_in_parts(file: io.File, part_size: Size, step: Size) -> Outcome {
  var surveyor = Surveyor(Grid { metres: 1 }, [], 100)
  for part in parts(file.size(), part_size) {
    read_text(file, file.size(), part, step, edit surveyor) catch Problem(problem) {
      return :refused(problem.message)
    }
  }

  outcome(surveyor)
}

// The plain version.
fn read_text_by_lines(file: io.File) -> Outcome {
  var surveyor = Surveyor(Grid { metres: 1 }, [], 0), points = Points(), number = 0
  file.each_line(line => {
    number += 1
    xyz.read_line(line, number == 1, edit points)
  }) catch Problem(problem) {
    return :refused("line {number}: {problem.message}")
  }

  surveyor.add(points)
  outcome(surveyor)
}

test "however a text file is cut up, each line is read once" (choices: [u8; 5], middle: List<u8>) {
  mark = byte_order_mark[..3 * Int(choices[0] % 2)]
  starts: [Str] = ["", "x,y,z\r\n", "\n", "9 9 9\n", "\nx y z\n"]
  lines: [Str] = ["1 2 3\n", "4.5,6,17.25\r\n", "\n", "\r\n", "1e1 2 3.00001\n"]
  ends: [Str] = ["\n", "7 7 7", "7 7 7\r", "\r", "7 7\n", "x y z", "7 7 7\r\r\n"]
  body = middle.first_items(8).map(choice => Text(lines[choice % 5])).join("")
  io.save("points", concat([mark, starts[choices[1] % 5], body, ends[choices[2] % 7]]))

  file = io.open("points")
  expect read_text_in_parts(file, Int(choices[3] % 40) + 1, Int(choices[4] % 40) + 1)
    == read_text_by_lines(file)
}

test "a line that's longer than a read is read once, wherever a part ends" {
  io.save("points", "1 2 3\n4 5" + " ".repeat(each(4080, 4096, 9000)) + "6\n7 8 9\n")
  file = io.open("points")
  expect read_text_in_parts(file, each(7, 4096, 5000), 100) == read_text_by_lines(file)
}

test "a text file that shrinks after its jobs were planned is refused" {
  text = "1 2 3\n".repeat(100)
  io.save("points", text[..text.size - each(1, 6, 300)])
  var surveyor = Surveyor(Grid { metres: 1 }, [], 100)
  whole = Part { first: 0, end: text.size }
  expect read_text(io.open("points"), text.size, whole, 64, edit surveyor) fails io.Error {
    reason: :changed,
    ..,
  }
}

test "a LAS file that shrinks after its jobs were planned is refused" {
  bytes = las_file(List.filled(100, Record { x: 0, y: 0, z: 0 }))
  header = las.read_header(bytes[..las.max_header_size], bytes.size)
  io.save("points", bytes[..bytes.size - each(1, 28)])
  var surveyor = Surveyor(Grid { metres: 1 }, [], 100)
  expect read_records(
    io.open("points"),
    header,
    Part { first: 0, end: 100 },
    edit surveyor,
  ) fails io.Error { reason: :changed, .. }
}

// Each record has a cell of its own, and the largest part takes two reads.
test "however a LAS file is cut up, each record is read once" {
  records =
    List.filled_by(11_000, n => Record { x: i32(n % 100 * 100), y: i32(n / 100 * 100), z: i32(n) })
  bytes = las_file(records)
  io.save("points", bytes)
  header = las.read_header(bytes[..las.max_header_size], bytes.size)
  var surveyor = Surveyor(Grid { metres: 1 }, [], 50_000)
  for part in parts(records.size, each(1100, 11_000)) {
    read_records(io.open("points"), header, part, edit surveyor)
  }

  expect outcome(surveyor) == :tallies(
    Map.of(
      records,
      record => (
        Cell { row: 4_000_000 + record.y / 100, column: 500_000 + record.x / 100 },
        Tally.of([i16(record.z)]),
      ),
    )
  )
}

fn read_las_in_parts(bytes: [u8], part_size: Size) -> Outcome {
  io.save("points", bytes)
  header = las.read_header(bytes[..las.max_header_size], bytes.size)
  var surveyor = Surveyor(Grid { metres: 1 }, [], 1000)
  for part in parts(header.count, part_size) {
    read_records(io.open("points"), header, part, edit surveyor) catch Problem(problem) {
      return :refused(problem.message)
    }
  }

  outcome(surveyor)
}

test "bytes that were never written don't become points, wherever they are" (
  format: u8,
  place: u16,
  more: u8,
  part_size: u8,
) {
  var bytes = las_file(List.filled(300, Record { x: 5000, y: 0, z: 2000 }), 4, format % 11)
  header = las.read_header(bytes[..las.max_header_size], bytes.size)
  size = 20 * Int(header.record_size) + more
  first = min(Int(header.points_at) + Int(place) % bytes.size, bytes.size - size)
  bytes[first..first + size].fill(0)
  expect read_las_in_parts(bytes, Int(part_size) + 50) is :refused(_)
}

// A writer may set no field but x, y and z, and take its offsets from a corner point.
test "a single record of zeros is a point" {
  var bytes = las_file(List.filled(40, Record { x: 5000, y: 0, z: 2000 }))
  bytes[bytes.size - each(1..41) * 28..][..28].fill(0)
  :tallies(cells) = read_las_in_parts(bytes, 40) else panic("the file was refused")
  expect cells.get(Cell { row: 4_000_000, column: 500_000 }) == Tally.of([i16(0)])
}

// Centimetres from the middle of bounds that reach 10 m each way.
const distances = [0, 1000, 1099, 1100, 1101, 900_000, 2_147_483_647]

// The file has two full batches and part of a third. With a finer scale, all are read singly.
test "a LAS file is read just when no record of any kind, anywhere, is over 1 m outside its bounds" (
  seed: u32,
) {
  var rng = random.new(seed)
  (distance, is_finer) = (distances[rng.below(distances.size)], rng.below(3) == 0)
  number = if is_finer and distance < 1_000_000 { 4 * distance } else { distance }
  (x, y) = [(number, 0), (-number, 0), (0, number), (0, -number)][rng.below(4)]
  var records = List.filled(2100, Record { x: 7, y: 7, z: 2000 })
  records[[0, 2099, rng.below(2100), rng.below(2100)][rng.below(4)]] = Record {
    x: i32(x),
    y: i32(y),
    z: [i32(2000), 50_000][rng.below(2)],
    class: [u8(1), 1, 7, 18][rng.below(4)],
    is_withheld: rng.below(4) == 0,
  }

  // Few of these numbers have an exact float.
  (east, north) = (rng.below(200_000_000) - 100_000_000, rng.below(1_000_000_000))
  edges = [east - 1000, east + 1000, north - 1000, north + 1000].map(cm => F64(cm) / 100.0)
  var bytes =
    with_bounds(las_file(records, 4, u8(rng.below(11))), edges[0], edges[1], edges[2], edges[3])
  for (axis, offset) in [(Coordinate.x, east), (Coordinate.y, north)] {
    if is_finer { set_scale(edit bytes, axis, 0.0025) }
    set_offset(edit bytes, axis, F64(offset) / 100.0)
  }

  expect (read_las_in_parts(bytes, [700, 2100, 2100][rng.below(3)]) is :tallies(_))
    == (distance <= 1100)
}
