import random
import ./grid { metres_text }
import ./lookups { stands_by_cell }

const ten_metres = Grid { metres: 10 }

// The edges fall on cell edges and on cell centres by turns, and then each may move a little.
type Fives = Int where 0 <= it <= 6
type Nudge = Int where 0 <= it < nudges.size
data Rectangle { west: Fives, south: Fives, width: Fives, depth: Fives, moves: [Nudge; 4] = [0; 4] }

const nudges = [0, 1, -1, 20, -20, 21, -21]  // in millimetres

// West, south, east and north, in millimetres.
fn Rectangle.edges(self) -> (Int, Int, Int, Int) {
  fives = [@west, @south, @west + @width + 1, @south + @depth + 1]
  edges = List.filled_by(4, side => 5000 * fives[side] + nudges[@moves[side]])
  (edges[0], edges[1], edges[2], edges[3])
}

// The corners are in millimetres.
fn polygon_row(name: Str, corners: [(Int, Int)]) -> Text {
  ring = (corners + [corners[0]]).map(((x, y)) => "{metres_text(x)} {metres_text(y)}")
  "{name},\"POLYGON (({ring.join(", ")}))\"\n"
}

fn Rectangle.row(self, name: Str) -> Text {
  (w, s, e, n) = @edges()
  polygon_row(name, [(w, s), (e, s), (e, n), (w, n)])
}

// How many millimetres inside the rectangle the cell's centre is, if it's enclosed.
fn Rectangle.inset(self, cell: Cell) -> Int? {
  (w, s, e, n) = @edges()
  (x, y) = (10_000 * cell.column + 5000, 10_000 * cell.row + 5000)
  if w <= x < e and s <= y < n { [x - w, e - x, y - s, n - y].min() } else { none }
}

fn overlap_at(rectangles: [Rectangle], cell: Cell) -> Bool {
  insets = rectangles.filter_map(rectangle => rectangle.inset(cell))
  insets.size > 1 and insets.any(inset => inset > 20)
}

fn problem_in(rows: Str) -> Text {
  _ = parse("Stand,WKT\n{rows}", ten_metres) catch problem { return problem.message }
  "none"
}

fn check_against_plain_version(rectangles: [Rectangle]) {
  rows = List.filled_by(rectangles.size, at => rectangles[at].row("{at}")).join("")
  all = List.filled_by(81, i => Cell { row: i / 9 - 1, column: i % 9 - 1 })
  if all.any(cell => overlap_at(rectangles, cell)) {
    // The two stands that it names really overlap there.
    problem = problem_in(rows)
    [a, b, x, y] = problem.words().filter_map(word => word.trim_suffix(",").to_int())
      else panic("no overlap is named")
    expect problem == "stands {a} and {b} overlap at {x}, {y}" and a != b
    expect overlap_at([rectangles[a], rectangles[b]], Cell { row: y / 10, column: x / 10 })
    return
  }

  map = parse("stand,wkt\n{rows}", ten_metres)
  owners = stands_by_cell(map)
  for cell in all {
    expect owners.get(cell) == rectangles.find_where(rectangle => rectangle.inset(cell) is not none)
  }

  expect owners.keys() == all.filter(cell => owners.has(cell))
  for at, stand in map.stands {
    expect stand.cell_count == owners.count((_, owner) => owner == at)
  }
}

test "each cell goes to the first stand that encloses it, and a map with an overlap is refused" (
  rectangles: [Rectangle; 3],
) {
  check_against_plain_version(rectangles)
}

// Most maps that are drawn freely have a wide overlap, so these four meet along lines of centres.
test "where four stands meet at a centre, the first gets it or they're refused as overlapping" (
  seed: u32,
) {
  var rng = random.new(seed)
  choices = nudges.size - 2 * rng.below(2)
  var quarters = [(0, 0), (0, 5), (5, 0), (5, 5)].map(((west, south)) => {
    var moves: [Nudge; 4] = [0; 4]
    for edit move in moves { move = rng.below(choices) }
    Rectangle { west, south, width: 4, depth: 4, moves }
  })

  rng.shuffle(edit quarters)
  check_against_plain_version(quarters)
}

// The boundary slants through a cell's centre, and each stand has a corner of its own on it.
test "stands that only touch are accepted, though their corners are rounded" (seed: u32) {
  var rng = random.new(seed)
  (slope, unit) = (rng.float() - 0.5, [1, 10][rng.below(2)])
  on_line = [0, 1 + rng.below(59_999), 1 + rng.below(59_999), 60_000].map(x => {
    y = 25_000.0 + slope * F64(x - 25_000)
    ((x + unit / 2) / unit * unit, (y / F64(unit)).round().to_int_clamped() * unit)
  })

  var rows = [
    polygon_row("South", [(0, 0), on_line[0], on_line[1], on_line[3], (60_000, 0)]),
    polygon_row("North", [(0, 60_000), on_line[0], on_line[2], on_line[3], (60_000, 60_000)]),
  ]
  rng.shuffle(edit rows)
  expect problem_in(rows.join("")) == "none"
}

test "a stand may fill another's hole, and reach 2 cm beyond it" {
  outer = "A,\"POLYGON ((0 0, 50 0, 50 50, 0 50, 0 0), (15 15, 35 15, 35 35, 15 35, 15 15))\"\n"
  inner = "B,\"POLYGON ((15 15, 35.02 15, 35.02 35, 15 35, 15 15))\"\n"
  expect parse("stand,wkt\n{outer}{inner}", ten_metres).stands.map(stand => stand.cell_count)
    == [21, 4]
  expect parse("stand,wkt\n{inner}{outer}", ten_metres).stands.map(stand => stand.cell_count)
    == [6, 19]
  expect problem_in(outer + inner.replace("35.02", "35.021")) == "stands B and A overlap at 35, 25"
}

const small = Rectangle { west: 0, south: 0, width: 3, depth: 3 }

expect problem_in("") == "there are no stands"
expect problem_in(small.row("")) == "line 2: the stand has no name"
expect problem_in(small.row("A") + small.row("A")) == "line 3: stand A is listed twice"
expect problem_in(small.row("A") + small.row("B")) == "stands A and B overlap at 5, 5"
expect problem_in(`A,"POLYGON ((0 0, 9 9, 5 5, 0 0))"`) == "line 2: stand A has no area"

test "the first problem in the file is the one reported" {
  count = each(0, 62, 63, 64, 70)
  good = List.filled_by(count, n => small.row("S{n}")).join("")
  later = each(small.row(""), "B,\"POLYGON", "B,POINT\n")
  expect problem_in(good + "A,LINE\n" + later)
    == "line {count + 2}: expected POLYGON or MULTIPOLYGON"
  expect problem_in(good + later).starts_with("line {count + 2}: ")
}

test "a stand has a type only if its column is asked for, and then it needs one" {
  text = "Kind,stand,wkt\n Oak ," + small.row("A")
  expect parse(text, ten_metres, "kind").stands[0].forest_type == "Oak"
  expect parse(text, ten_metres).stands[0].forest_type is none
  expect parse(text, ten_metres, "species") fails Problem {
    message: "there's no column called species",
  }

  expect parse(text + " ," + small.row("B"), ten_metres, "kind") fails Problem {
    message: "line 3: the stand has no type",
  }
}

// Two squares, and a hole in the first. In x and in y, they reach from 0 to 100 m.
const sound_rings = [
  [[0, 0], [60, 0], [60, 60], [0, 60]],
  [[20, 20], [40, 20], [40, 40], [20, 40]],
  [[80, 80], [100, 80], [100, 100], [80, 100]],
]

test "a stand is too long just when a slip in any corner makes it span over 100 km" {
  slipped = (each(0..3), each(0..4))
  axis = each(0, 1)
  (number, is_too_long) = each(
    ("100000", false),
    ("-99900", false),
    ("100000.001", true),
    ("-99900.001", true),
    ("540040000", true),
  )

  rings = List.filled_by(3, ring => {
    corners = [0, 1, 2, 3, 0].map(corner => {
      var numbers = sound_rings[ring][corner].map(metres => "{metres}")
      if (ring, corner) == slipped { numbers[axis] = number }
      numbers.join(" ")
    })

    "({corners.join(", ")})"
  })

  row = "A,\"MULTIPOLYGON (({rings[0]}, {rings[1]}), ({rings[2]}))\""
  expect (problem_in(row) == "line 2: stand A spans over 100 km") == is_too_long
}
