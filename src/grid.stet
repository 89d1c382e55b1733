// Map positions, and the square cells that divide the map.

// Whole millimetres east and north of the map's origin, so that tests at an edge are exact.
pub data Position { x: Int, y: Int }

// No map of the Earth reaches this many metres from its origin. The limit keeps the arithmetic on
// positions from overflowing.
pub const max_metres = 1_000_000_000

// Reads a coordinate in metres, and rounds it to millimetres.
pub fn parse_coordinate(text: [u8]) -> Int? {
  metres = try text.to_float()
  (metres * 1000.0).round().to_int(-max_metres * 1000, max_metres * 1000)
}

pub fn metres_text(millimetres: Int) -> Text { (F64(millimetres) / 1000.0).without_exponent() }

pub fn Position.text(self) -> Text { "{metres_text(@x)}, {metres_text(@y)}" }

// A rectangle that includes its edges.
pub data Bounds { west: Int, east: Int, south: Int, north: Int }

pub fn Bounds.at(position: Position) -> Bounds {
  Bounds { west: position.x, east: position.x, south: position.y, north: position.y }
}

pub fn Bounds.including(self, position: Position) -> Bounds {
  Bounds {
    west: min(@west, position.x),
    east: max(@east, position.x),
    south: min(@south, position.y),
    north: max(@north, position.y),
  }
}

pub fn Bounds.widened(self, margin: Int) -> Bounds {
  Bounds {
    west: @west - margin,
    east: @east + margin,
    south: @south - margin,
    north: @north + margin,
  }
}

pub fn Bounds.width(self) -> Int { @east - @west + 1 }

pub fn Bounds.depth(self) -> Int { @north - @south + 1 }

pub spec fn Bounds.has(self, x: Int, y: Int) -> Bool {
  @west <= x <= @east and @south <= y <= @north
}

pub fn Bounds.covers(self, other: Bounds) -> Bool {
  @west <= other.west and other.east <= @east and @south <= other.south and other.north <= @north
}

// Whether the rectangle would have the position if each of its sides moved out by `margin`.
pub fn Bounds.is_near(self, position: Position, margin: Int) -> Bool {
  @west - margin <= position.x <= @east + margin
    and @south - margin <= position.y <= @north + margin
}

pub data Cell { row: Int, column: Int }

// The cells of one row, from column `first` up to, but not including, column `end`.
pub data Span { row: Int, first: Int, end: Int }

pub fn Span.size(self) -> Int { @end - @first }

pub spec fn Span.has(self, cell: Cell) -> Bool { cell.row == @row and @first <= cell.column < @end }

pub spec fn Span.is_before(self, other: Span) -> Bool {
  @row < other.row or (@row == other.row and @end <= other.first)
}

pub type CellMetres = Int where 1 <= it <= 1000

// Cell edges lie on multiples of the cell size, so the cells don't depend on the points.
pub data Grid { metres: CellMetres }

// A cell's width in millimetres.
pub fn Grid.width(self) -> Int { @metres * 1000 }

// A cell has its south and west edges, and its neighbours have the other two.
pub spec fn Grid.has(self, cell: Cell, x: Int, y: Int) -> Bool {
  cell.column * @metres * 1000 <= x < (cell.column + 1) * @metres * 1000
    and cell.row * @metres * 1000 <= y < (cell.row + 1) * @metres * 1000
}

pub fn Grid.cell_of(self, position: Position) -> Cell {
  // A position is in this cell, and in no other.
  claim every cell: Cell { @has(cell, position.x, position.y) == (cell == result) }

  Cell { row: position.y.floor_div(@width()), column: position.x.floor_div(@width()) }
}

pub fn Grid.cell_hectares(self) -> F64 { F64(@metres * @metres) / 10_000.0 }

pub fn Grid.south_west(self, cell: Cell) -> Position {
  Position { x: cell.column * @width(), y: cell.row * @width() }
}

pub fn Grid.centre(self, cell: Cell) -> Position {
  corner = @south_west(cell)
  Position { x: corner.x + @width() / 2, y: corner.y + @width() / 2 }
}
