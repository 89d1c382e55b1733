import random

const two_metres = Grid { metres: 2 }

fn ring(metres: [(Int, Int)], is_hole: Bool = false) -> Ring {
  corners = (metres + [metres[0]]).map(((x, y)) => Position { x: 1000 * x, y: 1000 * y })
  Ring { corners, is_hole }
}

fn square(low: Int, high: Int, is_hole: Bool = false) -> Ring {
  ring([(low, low), (high, low), (high, high), (low, high)], is_hole)
}

fn cells_of(rings: [Ring]) -> List<Cell> {
  var cells = List<Cell>()
  for span in (Outline { rings }).spans(two_metres) {
    for column in span.first..span.end { cells.push(Cell { row: span.row, column }) }
  }

  cells
}

expect Outline { rings: [square(0, 200), square(50, 150, is_hole: true)] }.hectares() == 3.0
expect cells_of([square(0, 6), square(2, 4, is_hole: true)]).size == 8
expect cells_of([square(1, 3)]) == [Cell { row: 0, column: 0 }]

test "a boundary that would give the wrong area is refused" {
  expect cells_of([ring([(0, 0), (20, 20), (20, 0), (0, 30)])]) fails Problem { .. }
  expect cells_of([square(0, 10), square(20, 24, is_hole: true)]) fails Problem { .. }
  expect cells_of([square(0, 10), square(2, 6)]) fails Problem { .. }
}

type Metres = Int where -9 <= it <= 9
type Corner = (Metres, Metres)

// The plain version: a point is in a triangle if it's on the same side of all three edges. It's
// moved a little east, and less north, so that it's never on one.
fn is_in_triangle(triangle: Ring, centre: Position) -> Bool {
  sides = [0, 1, 2].map(at => {
    (from, to) = (triangle.corners[at], triangle.corners[at + 1])
    ((to.x - from.x) * (centre.y + 1 - from.y) - (to.y - from.y) * (centre.x + 30 - from.x)).sign()
  })

  sides.sum().abs() == 3
}

test "a triangle gets the cells that a plain test of each centre gives" (
  a: Corner,
  b: Corner,
  c: Corner,
) {
  triangle = ring([(a.0, a.1), (b.0, b.1), (c.0, c.1)])
  all = List.filled_by(100, i => Cell { row: i / 10 - 5, column: i % 10 - 5 })
  expect cells_of([triangle])
    == all.filter(cell => is_in_triangle(triangle, two_metres.centre(cell)))
}

test "stands that share edges get each cell once" (middle: Corner) {
  corners = [(-10, -10), (10, -10), (10, 10), (-10, 10), (-10, -10)]
  var cells = List<Cell>()
  for at in 0..4 {
    cells.append(cells_of([ring([corners[at], corners[at + 1], (middle.0, middle.1)])]))
  }

  expect cells.size == 100 and Set.of(cells).size == 100
}

// The plain version, which measures to the edge's nearest point.
fn distance_to_edge(point: Position, from: Position, to: Position) -> F64 {
  (dx, dy) = (F64(to.x - from.x), F64(to.y - from.y))
  (x, y) = (F64(point.x - from.x), F64(point.y - from.y))
  share = if from == to { 0.0 } else { ((x * dx + y * dy) / (dx * dx + dy * dy)).clamp(0.0, 1.0) }
  ((x - share * dx).powi(2) + (y - share * dy).powi(2)).sqrt()
}

// Each corner is close to a centre, so the edges pass close to others.
test "the fringe has the cells that a plain test of each centre gives" (seed: u32) {
  var rng = random.new(seed)
  nudges = [0, 0, 1, 12, 15, 16, 20, 21, 45]
  all = List.filled_by(49, i => Cell { row: i / 7 - 3, column: i % 7 - 3 })
  for _ in 0..20 {
    numbers = List.filled_by(6, _ => {
      2000 * rng.below(5) - 3000 + nudges[rng.below(nudges.size)] * (2 * rng.below(2) - 1)
    })

    corners = [0, 2, 4, 0].map(at => Position { x: numbers[at], y: numbers[at + 1] })
    triangle = Outline { rings: [Ring { corners, is_hole: rng.below(2) == 0 }] }
    expect triangle.fringe(two_metres) == all.filter(cell => {
      centre = two_metres.centre(cell)
      [0, 1, 2].any(at => distance_to_edge(centre, corners[at], corners[at + 1]) < 20.0 + 1e-10)
    })
  }
}
