// A stand's boundary: its area, and the cells whose centres are inside it.
import ./grid { Cell, Grid, Position, Span }
import ./problem { Problem }

// The last corner repeats the first. A ring may run either way round.
pub data Ring { corners: List<Position>, is_hole: Bool }

pub data Outline { rings: List<Ring> }

// No two corners are over 100 km apart in x or in y, whichever rings they're in.
spec fn Outline.is_compact(self) -> Bool {
  corners = @rings.flat_map(ring => ring.corners)
  every a in corners {
    every b in corners { a.x - b.x <= 100_000_000 and a.y - b.y <= 100_000_000 }
  }
}

pub const max_kilometres = 100

pub fn Outline.is_too_long(self) -> Bool {
  claim result == not @is_compact()

  corners = @rings.flat_map(ring => ring.corners)
  span_too_far(corners.map(corner => corner.x)) or span_too_far(corners.map(corner => corner.y))
}

fn span_too_far(coordinates: [Int]) -> Bool {
  least = coordinates.min() else return false
  coordinates.any(coordinate => coordinate - least > max_kilometres * 1_000_000)
}

// Twice the area in square millimetres, which is positive if the ring runs anticlockwise.
fn Ring.double_area(self) -> i128 {
  var total = i128(0)
  for at in 1..@corners.size {
    (from, to) = (@corners[at - 1], @corners[at])
    total += i128(from.x) * i128(to.y) - i128(to.x) * i128(from.y)
  }

  total
}

pub fn Outline.hectares(self) -> F64 {
  var total = 0.0
  for ring in @rings {
    hectares = F64(ring.double_area()).abs() / 2e10
    total += if ring.is_hole { -hectares } else { hectares }
  }

  total
}

// Going east along a row of cell centres, the boundary is crossed just before this cell. The step
// is 1 on the way in, and -1 on the way out.
data Crossing { cell: Cell, step: Int }

// A centre that's on a boundary goes to the side that lies east or north of it. The arithmetic is
// exact, so two stands that share an edge never both get a cell, and never both miss it.
pub fn Outline.spans(self, grid: Grid) -> List<Span> {
  // The work grows with the outline's length, so a mistyped corner has to be refused first.
  proved require @is_compact()

  var crossings = @rings.flat_map(ring => ring.crossings(grid))
  crossings.sort_by(crossing => (crossing.cell.row, crossing.cell.column))

  var spans = List<Span>(), depth = 0
  for at in 1..crossings.size {
    (here, next) = (crossings[at - 1].cell, crossings[at].cell)
    depth += crossings[at - 1].step
    if depth == 0 or here == next { continue }

    // Ground that's enclosed twice, or inside out, would make the area wrong.
    if depth != 1 {
      fail Problem(
        "the boundary crosses itself or has a stray ring near {grid.centre(here).text()}"
      )
    }

    spans.push(Span { row: here.row, first: here.column, end: next.column })
  }

  spans
}

fn Ring.crossings(self, grid: Grid) -> List<Crossing> {
  // An outer ring that runs anticlockwise is entered where it heads south.
  southward_step = if (@double_area() > 0) != @is_hole { 1 } else { -1 }

  var crossings = List<Crossing>()
  for at in 1..@corners.size {
    (from, to) = (@corners[at - 1], @corners[at])
    (south, north) = if to.y < from.y { (to, from) } else { (from, to) }
    step = if to.y < from.y { southward_step } else { -southward_step }
    for row in first_centre_from(south.y, grid)..first_centre_from(north.y, grid) {
      x = edge_x(south, north, grid.centre(Cell { row, column: 0 }).y)
      crossings.push(Crossing { cell: Cell { row, column: first_centre_from(x, grid) }, step })
    }
  }

  crossings
}

// Rounding can move a corner off a neighbour's edge, so stands may share this many millimetres.
const fringe_width = 20

// The cells whose centres are within `fringe_width` of the boundary, on either side of it. They go
// by row and then by column.
pub fn Outline.fringe(self, grid: Grid) -> List<Cell> {
  proved require @is_compact()

  var cells = List<Cell>()
  for ring in @rings {
    for at in 1..ring.corners.size {
      add_fringe(ring.corners[at - 1], ring.corners[at], grid, edit cells)
    }
  }

  cells.sort_by(cell => (cell.row, cell.column))
  cells.dedup()
  cells
}

fn add_fringe(from: Position, to: Position, grid: Grid, edit cells: List<Cell>) {
  (south, north) = if to.y < from.y { (to, from) } else { (from, to) }
  (first_row, end_row) = centres_near(south.y, north.y, grid)
  for row in first_row..end_row {
    // Only the stretch of the edge that's near the row can be near one of its centres.
    y = grid.centre(Cell { row, column: 0 }).y
    (low, high) = (y - fringe_width, y + fringe_width)
    (first, end) = centres_near(
      if low <= south.y { south.x } else { edge_x(south, north, low) },
      if high >= north.y { north.x } else { edge_x(south, north, high) },
      grid,
    )

    for column in first..end {
      cell = Cell { row, column }
      if is_near_edge(grid.centre(cell), from, to) { cells.push(cell) }
    }
  }
}

// The rows or columns whose centres are between two coordinates, or within `fringe_width` of one.
// It returns the first, and the one after the last.
fn centres_near(a: Int, b: Int, grid: Grid) -> (Int, Int) {
  (
    first_centre_from(min(a, b) - fringe_width, grid),
    first_centre_from(max(a, b) + fringe_width + 1, grid),
  )
}

// This compares the squares of distances, which are exact.
fn is_near_edge(point: Position, from: Position, to: Position) -> Bool {
  (dx, dy) = (i128(to.x - from.x), i128(to.y - from.y))
  (x, y) = (i128(point.x - from.x), i128(point.y - from.y))
  (along, across, length_squared) = (x * dx + y * dy, x * dy - y * dx, dx * dx + dy * dy)
  limit = fringe_width * fringe_width
  if along <= 0 { return x * x + y * y <= limit }
  if along >= length_squared { return (x - dx) * (x - dx) + (y - dy) * (y - dy) <= limit }
  across * across <= limit * length_squared
}

// The first row or column whose centre is at or beyond this coordinate.
fn first_centre_from(coordinate: Int, grid: Grid) -> Int {
  (coordinate - grid.width() / 2).ceil_div(grid.width())
}

// Where the edge reaches y, rounded up to a millimetre. No centre lies in what the rounding skips.
fn edge_x(south: Position, north: Position, y: Int) -> Int {
  require south.y <= y <= north.y, south.y < north.y

  south.x
    + ((north.x - south.x).mul_div(y - south.y, north.y - south.y, :ceiling)
      else panic("it's no more than the edge's width"))
}
