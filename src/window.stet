// A rectangle of cells side by side, to which vector code adds whole batches of points.
//
// It finds the cells of 16 points at a time. One vector addition then gives a cell all that a point
// adds to its layers and moments, so the order of the points hardly matters.
part window_lemmas

import cpu/simd512
import ./cells { Cells }
import ./grid { Bounds, Cell, Grid, Position }
import ./points { Offset, Points, SlotHeight, absent, batch_size, lanes }
import ./tally { Layer, SmallTally, max_height }

// `extent` counts in rows and columns. The tallies go row by row, and at first there are none.
pub type Window {
  pub readonly grid: Grid,
  max_cells: Size,
  extent: Bounds = Bounds { west: 0, east: -1, south: 0, north: -1 },
  tallies: List<SmallTally> = [],
  places: [i32; batch_size] = [0; batch_size],  // scratch space
}
  claim is_laid_out(@extent, @tallies)

spec fn is_laid_out(extent: Bounds, tallies: [SmallTally]) -> Bool {
  (width, depth) = (extent.east - extent.west + 1, extent.north - extent.south + 1)
  0 <= width and 0 <= depth and (width == 0) == (depth == 0) and tallies.size == width * depth
}

// Where a cell's tally is in the list.
spec fn place_in(extent: Bounds, row: Int, column: Int) -> Int {
  (row - extent.south) * (extent.east - extent.west + 1) + column - extent.west
}

spec fn points_at(extent: Bounds, tallies: [SmallTally], cell: Cell, layer: Layer) -> Int {
  if not extent.has(cell.column, cell.row) { return 0 }
  if tallies.get(place_in(extent, cell.row, cell.column)) is some(tally) {
    tally.points_in(layer)
  } else {
    0
  }
}

pub spec fn Window.points_in(self, cell: Cell, layer: Layer) -> Int {
  points_at(@extent, @tallies, cell, layer)
}

// It takes time to make and to read each cell, so `max_cells` should be in step with the points.
pub fn Window.new(grid: Grid, max_cells: Size) -> Window {
  claim result.grid == grid
  claim every cell: Cell, layer: Layer { result.points_in(cell, layer) == 0 }

  Window { grid, max_cells }
}

// Adds the points that are in slots, or returns false if there's no room for their cells. A tally
// that gets full is moved to `cells`.
pub fn Window.add(edit self, points: Points, edit cells: Cells) -> Bool {
  proved require points.is_sound()
  claim terminates
  claim @grid == old @grid
  claim every cell: Cell, layer: Layer {
    @points_in(cell, layer) + cells.points_in(cell, layer)
      == (old self).points_in(cell, layer)
        + (old cells).points_in(cell, layer)
        + if result { points.count_slots(batch_size, @grid, cell, layer) } else { 0 }
  }

  low = @grid.cell_of(Position { x: points.bounds.west, y: points.bounds.south })
  high = @grid.cell_of(Position { x: points.bounds.east, y: points.bounds.north })
  needed = Bounds { west: low.column, east: high.column, south: low.row, north: high.row }
  if not @extent.covers(needed) and not @grow(needed) { return false }

  Locator(@grid, points.corner, @extent).find_places(points, edit @places)
  prove every cell: Cell, layer: Layer {
    points.count_slots(batch_size, @grid, cell, layer)
      == count_for(cell, layer, @extent, points.heights, @places, batch_size)
  } by {
    place = place_in(@extent, cell.row, cell.column)
    prove every slot in 0..batch_size {
      points.slot_is_in(slot, @grid, cell, layer)
        == (@extent.has(cell.column, cell.row)
          and is_placed(points.heights, @places, slot, place, layer))
    } by {
      slot_has_its_place(points, slot, @grid, low, high, @extent, cell)
    }
  }

  add_placed(points.heights, @places, @extent, edit @tallies, edit cells)
  true
}

spec fn place_of_position(grid: Grid, extent: Bounds, x: Int, y: Int) -> Int {
  place_in(extent, y.floor_div(grid.metres * 1000), x.floor_div(grid.metres * 1000))
}

spec fn is_placed(
  heights: [SlotHeight; batch_size],
  places: [i32; batch_size],
  slot: Int,
  place: Int,
  layer: Layer,
) -> Bool {
  0 <= slot < batch_size
    and places[slot] == place
    and heights[slot] != absent
    and layer.has(heights[slot])
}

// How many of the slots from `from` up to `end` have a point for this place and layer.
spec fn count_placed(
  heights: [SlotHeight; batch_size],
  places: [i32; batch_size],
  from: Int,
  end: Int,
  place: Int,
  layer: Layer,
) -> Int {
  range_list(0, end).count(slot => is_placed(heights, places, slot, place, layer))
    - range_list(0, from).count(slot => is_placed(heights, places, slot, place, layer))
}

// The same for a cell, from the first slot.
spec fn count_for(
  cell: Cell,
  layer: Layer,
  extent: Bounds,
  heights: [SlotHeight; batch_size],
  places: [i32; batch_size],
  end: Int,
) -> Int {
  if not extent.has(cell.column, cell.row) { return 0 }
  count_placed(heights, places, 0, end, place_in(extent, cell.row, cell.column), layer)
}

// A tally that has no room for a point is emptied, and the point is tried again.
fn add_placed(
  heights: [SlotHeight; batch_size],
  places: [i32; batch_size],
  extent: Bounds,
  edit tallies: [SmallTally],
  edit cells: Cells,
) {
  proved require is_laid_out(extent, tallies)
  claim terminates
  claim every cell: Cell, layer: Layer {
    points_at(extent, tallies, cell, layer) + cells.points_in(cell, layer)
      == points_at(extent, old tallies, cell, layer)
        + (old cells).points_in(cell, layer)
        + count_for(cell, layer, extent, heights, places, batch_size)
  }

  var from: Size = 0
  loop {
    invariant every cell: Cell, layer: Layer {
      points_at(extent, tallies, cell, layer) + cells.points_in(cell, layer)
        == points_at(extent, old tallies, cell, layer)
          + (old cells).points_in(cell, layer)
          + count_for(cell, layer, extent, heights, places, from)
    }

    decreases (batch_size - from, Int(tallies.get(places[from]) != SmallTally()))

    prove every cell: Cell {
      if extent.has(cell.column, cell.row) {
        0 <= place_in(extent, cell.row, cell.column) < tallies.size
      }
    } by {
      places_differ(extent, cell, cell.row, cell.column)
    }

    from = add_slots(heights, places, from, edit tallies) else return
    carry_over(places[from], extent, edit tallies, edit cells)
  }
}

fn carry_over(place: Size, extent: Bounds, edit tallies: [SmallTally], edit cells: Cells) {
  proved require is_laid_out(extent, tallies)
  claim tallies.get(place) == SmallTally()
  claim every cell: Cell, layer: Layer {
    points_at(extent, tallies, cell, layer) + cells.points_in(cell, layer)
      == points_at(extent, old tallies, cell, layer) + (old cells).points_in(cell, layer)
  }

  cells.add(cell_at(extent, place), replace(edit tallies[place], SmallTally()))
}

// What a point adds to a tally, for each height from `absent` up.
type Increments { by_height: List<SmallTally> }
  claim every at, tally in @by_height {
    every layer: Layer {
      tally.points_in(layer) == Int(at != 0 and layer.has(at + absent))
    }
  }

const increments = Increments.new()

fn Increments.new() -> Increments {
  Increments {
    by_height: List.filled_by(max_height + 1 - absent, at => increment(i32(at + absent))),
  }
}

fn increment(height: SlotHeight) -> SmallTally {
  if height == absent { SmallTally() } else { SmallTally.of(i16(height)) }
}

// Returns the slot that it stopped before, if that one's tally is full.
simd fn add_slots(
  heights: [SlotHeight; batch_size],
  places: [i32; batch_size],
  from: Size,
  edit tallies: [SmallTally],
) -> Size? {
  require from < batch_size
  claim if result is some(slot) {
    from <= slot < batch_size and (slot > from or (old tallies).get(places[from]) != SmallTally())
  }

  claim every place in 0..tallies.size {
    every layer: Layer {
      tallies[place].points_in(layer)
        == (old tallies)[place].points_in(layer)
          + count_placed(heights, places, from, result else batch_size, place, layer)
    }
  }

  for slot in from..batch_size {
    invariant slot > from or tallies == old tallies
    invariant every place in 0..tallies.size {
      every layer: Layer {
        tallies[place].points_in(layer)
          == (old tallies)[place].points_in(layer)
            + count_placed(heights, places, from, slot, place, layer)
      }
    }

    if not tallies[places[slot]].add(increments.by_height[Int(heights[slot]) - absent]) {
      return slot
    }
  }

  none
}

// This keeps a place within 32 bits while it's worked out.
const max_side = 1 << 14

// A side that has to move goes further than it needs to, so that the copying costs little in all.
fn Window.grow(edit self, needed: Bounds) -> Bool {
  require needed.west <= needed.east, needed.south <= needed.north
  claim @grid == old @grid
  claim if result { @extent.covers(needed) }
  claim every cell: Cell, layer: Layer {
    @points_in(cell, layer) == (old self).points_in(cell, layer)
  }

  was = @extent
  (across, up) = (was.width() / 2, was.depth() / 2)
  extent = if @tallies.is_empty() {
    needed.widened(4)
  } else {
    Bounds {
      west: if needed.west < was.west { needed.west - across } else { was.west },
      east: if needed.east > was.east { needed.east + across } else { was.east },
      south: if needed.south < was.south { needed.south - up } else { was.south },
      north: if needed.north > was.north { needed.north + up } else { was.north },
    }
  }

  (width, depth) = (extent.width(), extent.depth())
  if max(width, depth) > max_side or width * depth > @max_cells { return false }

  (@extent, @tallies) = (extent, moved(@tallies, was, extent))
  true
}

// Lays the tallies out for a larger rectangle.
fn moved(tallies: [SmallTally], from: Bounds, to: Bounds) -> List<SmallTally> {
  proved require is_laid_out(from, tallies), to.west <= to.east, to.south <= to.north
  proved require tallies.is_empty() or to.covers(from)
  claim is_laid_out(to, result)
  claim every cell: Cell, layer: Layer {
    points_at(to, result, cell, layer) == points_at(from, tallies, cell, layer)
  }

  var larger = List.filled(to.width() * to.depth(), SmallTally())
  for row in 0..from.depth() {
    invariant every cell: Cell, layer: Layer {
      points_at(to, larger, cell, layer)
        == if cell.row < from.south + row { points_at(from, tallies, cell, layer) } else { 0 }
    }

    start = (from.south + row - to.south) * to.width() + from.west - to.west
    larger[start..start + from.width()].copy_from(tallies.chunk(row, from.width()))
  }

  larger
}

fn cell_at(extent: Bounds, place: Size) -> Cell {
  require extent.west <= extent.east
  claim every cell: Cell {
    (cell == result)
      == (extent.west <= cell.column <= extent.east
        and place_in(extent, cell.row, cell.column) == place)
  }

  Cell { row: extent.south + place / extent.width(), column: extent.west + place % extent.width() }
}

pub fn Window.empty_into(take self, edit cells: Cells) {
  claim every cell: Cell, layer: Layer {
    cells.points_in(cell, layer)
      == (old cells).points_in(cell, layer) + (old self).points_in(cell, layer)
  }

  for row in 0..@extent.depth() {
    for column, tally in @tallies.chunk(row, @extent.width()) {
      invariant every cell: Cell, layer: Layer {
        cells.points_in(cell, layer)
          == (old cells).points_in(cell, layer)
            + if (cell.row, cell.column) < (@extent.south + row, @extent.west + column) {
              @points_in(cell, layer)
            } else {
              0
            }
      }

      if tally.points() > 0 {
        cells.add(Cell { row: @extent.south + row, column: @extent.west + column }, tally)
      }
    }
  }
}

// Finds cells by multiplying, since vectors can't divide. `east` and `north` are how far the
// batch's corner is into its cell, and `start` is the place that this cell would have in the
// window.
data Locator {
  east: u32 where it < 1_000_000,
  north: u32 where it < 1_000_000,
  start: i32 where -(1 << 30) <= it <= 1 << 30,
  columns: i32 where 0 <= it <= max_side,
  reciprocal: u32,
  shift: Int where 9 <= it <= 19,
}

fn Locator.new(grid: Grid, corner: Position, extent: Bounds) -> Locator {
  claim every east: Offset, north: Offset {
    result.place(east, north) + result.start
      == place_of_position(grid, extent, corner.x + east, corner.y + north)
  }

  first = grid.cell_of(corner)
  edges = grid.south_west(first)
  shift = grid.width().bit_width() - 1
  locator = Locator {
    east: u32(corner.x - edges.x),
    north: u32(corner.y - edges.y),
    start: i32((first.row - extent.south) * extent.width() + first.column - extent.west),
    columns: i32(extent.width()),
    reciprocal: u32((1 << (32 + shift)).ceil_div(grid.width())),
    shift,
  }

  prove every millimetres in 0..1 << 25 {
    locator.quotient(millimetres) == millimetres / grid.width()
  } by {
    multiplying_divides(millimetres, grid.width(), locator.reciprocal, 1 << (32 + shift))
  }

  prove every east: Offset {
    (corner.x + east).floor_div(grid.width()) == first.column + (east + locator.east) / grid.width()
  }

  prove every north: Offset {
    (corner.y + north).floor_div(grid.width()) == first.row + (north + locator.north) / grid.width()
  }

  locator
}

spec fn Locator.quotient(self, millimetres: Int) -> Int {
  millimetres * @reciprocal / (1 << (32 + @shift))
}

spec fn Locator.place(self, east: Int, north: Int) -> Int {
  @quotient(north + @north) * @columns + @quotient(east + @east)
}

inline fn Locator.cells_in(self, millimetres: u32) -> i32 {
  claim result == @quotient(millimetres)

  i32(u32((u64(millimetres) * u64(@reciprocal)) >> 32) >> @shift)
}

// Where each slot's cell is in the window. An empty slot adds nothing, so any place will do for it.
simd fn Locator.find_places(self, points: Points, edit places: [i32; batch_size]) {
  claim every slot in 0..batch_size {
    points.heights[slot] == absent
      or places[slot] == @place(points.easts[slot], points.norths[slot]) + @start
  }

  simd512.enable()
  for first in 0..batch_size by lanes {
    var row = [i32(0); lanes]
    for k in 0..lanes {
      row[k] = @cells_in(points.norths[first + k] + @north) * @columns
        + @cells_in(points.easts[first + k] + @east)
    }

    for k in 0..lanes {
      places[first + k] = if points.heights[first + k] == absent { 0 } else { row[k] + @start }
    }
  }
}
