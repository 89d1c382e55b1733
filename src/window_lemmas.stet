// Why the window finds the right place for each point.
part of window

// The cells of a rectangle have a place each, and share none.
proof fn places_differ(extent: Bounds, cell: Cell, row: Int, column: Int) {
  require extent.has(cell.column, cell.row), extent.has(column, row)
  claim 0 <= place_in(extent, row, column) < place_in(extent, extent.north + 1, extent.west)
  claim (place_in(extent, cell.row, cell.column) == place_in(extent, row, column))
    == (cell.row == row and cell.column == column)
}

// A point is in a cell just when its place is that cell's. `low` and `high` are the cells at the
// corners of the batch's bounds.
proof fn slot_has_its_place(
  points: Points,
  slot: Int,
  grid: Grid,
  low: Cell,
  high: Cell,
  extent: Bounds,
  cell: Cell,
) {
  require points.is_sound(), 0 <= slot < batch_size
  require grid.has(low, points.bounds.west, points.bounds.south)
  require grid.has(high, points.bounds.east, points.bounds.north)
  require extent.west <= low.column, high.column <= extent.east
  require extent.south <= low.row, high.row <= extent.north
  claim if points.heights[slot] != absent {
    grid.has(cell, points.x(slot), points.y(slot))
      == (extent.has(cell.column, cell.row)
        and place_in(extent, cell.row, cell.column)
          == place_of_position(grid, extent, points.x(slot), points.y(slot)))
  }

  if points.heights[slot] != absent {
    (row, column) =
      (points.y(slot).floor_div(grid.metres * 1000), points.x(slot).floor_div(grid.metres * 1000))
    prove low.row <= row <= high.row and low.column <= column <= high.column
    prove grid.has(cell, points.x(slot), points.y(slot))
      == (cell.row == row and cell.column == column)
    if extent.has(cell.column, cell.row) { places_differ(extent, cell, row, column) }
  }
}

// Rounding the reciprocal up adds less than 1 / width to the quotient.
proof fn multiplying_divides(number: Int, width: Int, reciprocal: Int, unit: Int) {
  require 0 <= number, 0 < width, number * width < unit, unit <= reciprocal * width < unit + width
  claim number * reciprocal / unit == number / width

  // The excess, times the width, is less than one unit.
  prove number * unit <= number * reciprocal * width <= number * unit + number * width
}
