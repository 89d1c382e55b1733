// Adds a batch of points to their cells, with vector instructions.
//
// Each lane keeps a running tally for as long as its points stay in one cell. So a cell is looked
// up and written once for each such run, and not for each point.
import masks
import cpu/simd512
import ./cells { Cells }
import ./grid { Cell, Grid }
import ./points { Offset, Points, batch_size, lanes, rows }
import ./tally { SmallTally, canopy_height, count_pair }

// Finds a cell by multiplying, since vectors can't divide. A *key* is a cell's row and column,
// counted from `first`, in 16 bits each.
data Locator { first: Cell, east: Margin, north: Margin, reciprocal: u32, shift: Shift }

// How far the batch's corner is into the first cell.
type Margin = u32 where it < 1_000_000
type Shift = Int where 9 <= it <= 19

fn Locator.new(grid: Grid, points: Points) -> Locator {
  first = grid.cell_of(points.corner)
  edges = grid.south_west(first)
  shift = grid.width().bit_width() - 1
  Locator {
    first,
    east: u32(points.corner.x - edges.x),
    north: u32(points.corner.y - edges.y),
    reciprocal: u32((1 << (32 + shift)).ceil_div(grid.width())),
    shift,
  }
}

// The reciprocal is too large by under one part in 2^31, so this is exact up to 2^31.
inline fn Locator.cells_in(self, millimetres: u32) -> u32 {
  u32((u64(millimetres) * u64(@reciprocal)) >> 32) >> @shift
}

inline fn Locator.key(self, east: Offset, north: Offset) -> u32 {
  (@cells_in(north + @north) << 16) | @cells_in(east + @east)
}

inline fn Locator.cell(self, key: u32) -> Cell {
  Cell { row: @first.row + (key >> 16), column: @first.column + (key & 0xffff) }
}

// No cell has this key. It follows the last row, and so ends each lane's last run.
const end_key = u32.max_value()

// The slots that one 64-bit mask covers.
const group_size = 64

// Small tallies side by side, with an array for each of their numbers.
data Tallies<n> {
  pairs: [[u32; n]; 3] = [[0; n]; 3],
  sums: [u32; n] = [0; n],
  squares: [u64; n] = [0; n],
  cubes: [u64; n] = [0; n],
}

inline fn Tallies.get<n>(self, k: Size) -> SmallTally {
  SmallTally {
    pairs: [@pairs[0][k], @pairs[1][k], @pairs[2][k]],
    sum: @sums[k],
    squares: @squares[k],
    cubes: @cubes[k],
  }
}

pub simd fn add(points: Points, grid: Grid, edit cells: Cells) {
  simd512.enable()
  locator = Locator(grid, points)
  var keys = [end_key; batch_size + lanes]
  for slot in 0..batch_size {
    keys[slot] = locator.key(points.easts[slot], points.norths[slot])
  }

  var running = Tallies<lanes> {}, totals = Tallies<group_size> {}
  for group in 0..batch_size by group_size {
    var ends = masks.bitmask_x64(k => keys[group + k] != keys[group + lanes + k])
    for row in 0..group_size by lanes {
      at = group + row
      for k in 0..lanes {
        height = points.heights[at + k]
        canopy = canopy_height(height)
        totals.pairs[0][row + k] = running.pairs[0][k] + count_pair(height, :ground, :shrub)
        totals.pairs[1][row + k] = running.pairs[1][k] + count_pair(height, :low, :middle)
        totals.pairs[2][row + k] = running.pairs[2][k] + count_pair(height, :high, :top)
        totals.sums[row + k] = running.sums[k] + canopy
        totals.squares[row + k] = running.squares[k] + u64(canopy * canopy)
        totals.cubes[row + k] = running.cubes[k] + u64(canopy * canopy) * u64(canopy)
      }

      for k in 0..lanes {
        goes_on = keys[at + k] == keys[at + lanes + k]
        running.pairs[0][k] = if goes_on { totals.pairs[0][row + k] } else { 0 }
        running.pairs[1][k] = if goes_on { totals.pairs[1][row + k] } else { 0 }
        running.pairs[2][k] = if goes_on { totals.pairs[2][row + k] } else { 0 }
        running.sums[k] = if goes_on { totals.sums[row + k] } else { 0 }
        running.squares[k] = if goes_on { totals.squares[row + k] } else { 0 }
        running.cubes[k] = if goes_on { totals.cubes[row + k] } else { 0 }
      }
    }

    while ends != 0 {
      k = masks.first_set_bit(ends)
      ends = masks.clear_first_set_bit(ends)
      cells.add(locator.cell(keys[group + k]), totals.get(k))
    }
  }
}
