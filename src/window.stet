// A rectangle of cells side by side, to which vector code adds whole batches of points.
//
// It finds the cells of 16 points at a time. One vector addition then gives a cell all that a point
// adds to its layers and moments, so the order of the points hardly matters.
import cpu/simd512
import ./cells { Cells }
import ./grid { Bounds, Cell, Grid, Position }
import ./points { Points, SlotHeight, absent, batch_size, lanes }
import ./tally { SmallTally, max_height }

// `extent` counts in rows and columns. The tallies go row by row, and at first there are none.
pub type Window {
  grid: Grid,
  max_cells: Size,
  extent: Bounds = Bounds { west: 0, east: -1, south: 0, north: -1 },
  tallies: List<SmallTally> = [],
  places: [i32; batch_size] = [0; batch_size],  // scratch space
}

// It takes time to make and to read each cell, so `max_cells` should be in step with the points.
pub fn Window.new(grid: Grid, max_cells: Size) -> Window { Window { grid, max_cells } }

// Adds the points that are in slots, or returns false if there's no room for their cells. A tally
// that gets full is moved to `cells`.
pub fn Window.add(edit self, points: Points, edit cells: Cells) -> Bool {
  low = @grid.cell_of(Position { x: points.bounds.west, y: points.bounds.south })
  high = @grid.cell_of(Position { x: points.bounds.east, y: points.bounds.north })
  needed = Bounds { west: low.column, east: high.column, south: low.row, north: high.row }
  if not @extent.covers(needed) and not @grow(needed) { return false }

  Locator(@grid, points.corner, @extent).find_places(points, edit @places)
  var from: Size = 0
  while add_slots(points.heights, @places, from, edit @tallies) is some(slot) {
    cells.add(@cell(@places[slot]), replace(edit @tallies[@places[slot]], SmallTally()))
    from = slot
  }

  true
}

// What a point adds to a tally, for each height from `absent` up.
const increments: List<SmallTally> =
  List.filled_by(max_height + 1 - absent, at => increment(i32(at + absent)))

fn increment(height: SlotHeight) -> SmallTally {
  if height == absent { SmallTally() } else { SmallTally.of(i16(height)) }
}

// Returns the slot that it stopped before, if that one's tally is full.
simd fn add_slots(
  heights: [SlotHeight; batch_size],
  places: [i32; batch_size],
  from: Size,
  edit tallies: [SmallTally],
) -> Size? {
  for slot in from..batch_size {
    if not tallies[places[slot]].add(increments[Int(heights[slot]) - absent]) { return slot }
  }

  none
}

// This keeps a place within 32 bits while it's worked out.
const max_side = 1 << 14

// A side that has to move goes further than it needs to, so that the copying costs little in all.
fn Window.grow(edit self, needed: Bounds) -> Bool {
  was = @extent
  (across, up) = (was.width() / 2, was.depth() / 2)
  extent = if @tallies.is_empty() {
    needed.widened(4)
  } else {
    Bounds {
      west: if needed.west < was.west { needed.west - across } else { was.west },
      east: if needed.east > was.east { needed.east + across } else { was.east },
      south: if needed.south < was.south { needed.south - up } else { was.south },
      north: if needed.north > was.north { needed.north + up } else { was.north },
    }
  }

  (width, depth) = (extent.width(), extent.depth())
  if max(width, depth) > max_side or width * depth > @max_cells { return false }

  var tallies = List.filled(width * depth, SmallTally())
  for row in 0..was.depth() {
    start = (was.south + row - extent.south) * width + was.west - extent.west
    tallies[start..start + was.width()].copy_from(@tallies.chunk(row, was.width()))
  }

  (@extent, @tallies) = (extent, tallies)
  true
}

fn Window.cell(self, place: Size) -> Cell {
  Cell {
    row: @extent.south + place / @extent.width(),
    column: @extent.west + place % @extent.width(),
  }
}

pub fn Window.empty_into(take self, edit cells: Cells) {
  for row in 0..@extent.depth() {
    for column, tally in @tallies.chunk(row, @extent.width()) {
      if tally.points() > 0 {
        cells.add(Cell { row: @extent.south + row, column: @extent.west + column }, tally)
      }
    }
  }
}

// Finds cells by multiplying, since vectors can't divide. `east` and `north` are how far the
// batch's corner is into its cell, and `start` is the place that this cell would have in the
// window.
data Locator {
  east: u32 where it < 1_000_000,
  north: u32 where it < 1_000_000,
  start: i32 where -(1 << 30) <= it <= 1 << 30,
  columns: i32 where 0 <= it <= max_side,
  reciprocal: u32,
  shift: Int where 9 <= it <= 19,
}

fn Locator.new(grid: Grid, corner: Position, extent: Bounds) -> Locator {
  first = grid.cell_of(corner)
  edges = grid.south_west(first)
  shift = grid.width().bit_width() - 1
  Locator {
    east: u32(corner.x - edges.x),
    north: u32(corner.y - edges.y),
    start: i32((first.row - extent.south) * extent.width() + first.column - extent.west),
    columns: i32(extent.width()),
    reciprocal: u32((1 << (32 + shift)).ceil_div(grid.width())),
    shift,
  }
}

// The reciprocal is too large by under one part in 2^31, so this is exact up to 2^31.
inline fn Locator.cells_in(self, millimetres: u32) -> i32 {
  i32(u32((u64(millimetres) * u64(@reciprocal)) >> 32) >> @shift)
}

// Where each slot's cell is in the window. An empty slot adds nothing, so any place will do for it.
simd fn Locator.find_places(self, points: Points, edit places: [i32; batch_size]) {
  simd512.enable()
  for first in 0..batch_size by lanes {
    var row = [i32(0); lanes]
    for k in 0..lanes {
      row[k] = @cells_in(points.norths[first + k] + @north) * @columns
        + @cells_in(points.easts[first + k] + @east)
    }

    for k in 0..lanes {
      places[first + k] = if points.heights[first + k] == absent { 0 } else { row[k] + @start }
    }
  }
}
