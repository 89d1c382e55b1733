import ./lookups { stands_by_cell }

const ten_metres = Grid { metres: 10 }

// The edges fall on cell edges and on cell centres by turns.
type Fives = Int where 0 <= it <= 6
data Rectangle { west: Fives, south: Fives, width: Fives, depth: Fives }

fn Rectangle.row(self, name: Str) -> Text {
  (w, s) = (5 * @west, 5 * @south)
  (e, n) = (w + 5 * @width + 5, s + 5 * @depth + 5)
  "{name},\"POLYGON (({w} {s}, {e} {s}, {e} {n}, {w} {n}, {w} {s}))\"\n"
}

fn Rectangle.has(self, cell: Cell) -> Bool {
  @west <= 2 * cell.column + 1 <= @west + @width and @south <= 2 * cell.row + 1 <= @south + @depth
}

fn problem_in(rows: Str) -> Text {
  _ = parse("Stand,WKT\n{rows}", ten_metres) catch problem { return problem.message }
  "none"
}

test "each cell goes to its own stand, and a map with a cell in two is refused" (
  a: Rectangle,
  b: Rectangle,
  c: Rectangle,
) {
  rectangles = [a, b, c]
  rows = a.row("A") + b.row("B") + c.row("C")
  all = List.filled_by(81, i => Cell { row: i / 9 - 1, column: i % 9 - 1 })
  if all.any(cell => rectangles.count(rectangle => rectangle.has(cell)) > 1) {
    expect problem_in(rows).contains("overlap")
    return
  }

  map = parse("stand,wkt\n{rows}", ten_metres)
  owners = stands_by_cell(map)
  for cell in all {
    expect owners.get(cell) == rectangles.find_where(rectangle => rectangle.has(cell))
  }

  expect owners.keys() == all.filter(cell => owners.has(cell))
  expect map.stands.map(stand => stand.cell_count)
    == rectangles.map(rectangle => all.count(cell => rectangle.has(cell)))
}

const small = Rectangle { west: 0, south: 0, width: 3, depth: 3 }

expect problem_in("") == "there are no stands"
expect problem_in(small.row("")) == "line 2: the stand has no name"
expect problem_in(small.row("A") + small.row("A")) == "line 3: stand A is listed twice"
expect problem_in(small.row("A") + small.row("B")) == "stands A and B overlap at 5, 5"
expect problem_in(`A,"POLYGON ((0 0, 9 9, 5 5, 0 0))"`) == "line 2: stand A has no area"

test "the first problem in the file is the one reported" {
  count = each(0, 62, 63, 64, 70)
  good = List.filled_by(count, n => small.row("S{n}")).join("")
  later = each(small.row(""), "B,\"POLYGON", "B,POINT\n")
  expect problem_in(good + "A,LINE\n" + later)
    == "line {count + 2}: expected POLYGON or MULTIPOLYGON"
  expect problem_in(good + later).starts_with("line {count + 2}: ")
}

test "a stand has a type only if its column is asked for, and then it needs one" {
  text = "Kind,stand,wkt\n Oak ," + small.row("A")
  expect parse(text, ten_metres, "kind").stands[0].forest_type == "Oak"
  expect parse(text, ten_metres).stands[0].forest_type == ""
  expect parse(text, ten_metres, "species") fails Problem {
    message: "there's no column called species",
  }

  expect parse(text + " ," + small.row("B"), ten_metres, "kind") fails Problem {
    message: "line 3: the stand has no type",
  }
}

// Two squares, and a hole in the first. In x and in y, they reach from 0 to 100 m.
const sound_rings = [
  [[0, 0], [60, 0], [60, 60], [0, 60]],
  [[20, 20], [40, 20], [40, 40], [20, 40]],
  [[80, 80], [100, 80], [100, 100], [80, 100]],
]

test "a stand is too long just when a slip in any corner makes it span over 100 km" {
  slipped = (each(0..3), each(0..4))
  axis = each(0, 1)
  (number, is_too_long) = each(
    ("100000", false),
    ("-99900", false),
    ("100000.001", true),
    ("-99900.001", true),
    ("540040000", true),
  )

  rings = List.filled_by(3, ring => {
    corners = [0, 1, 2, 3, 0].map(corner => {
      var numbers = sound_rings[ring][corner].map(metres => "{metres}")
      if (ring, corner) == slipped { numbers[axis] = number }
      numbers.join(" ")
    })

    "({corners.join(", ")})"
  })

  row = "A,\"MULTIPOLYGON (({rings[0]}, {rings[1]}), ({rings[2]}))\""
  expect (problem_in(row) == "line 2: stand A spans over 100 km") == is_too_long
}
