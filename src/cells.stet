// The tallies of the map's cells, kept in square patches wherever there are points.
import hint
import parallel
import ./grid { Bounds, Cell, Span }
import ./tally { SmallTally, Tally }

// A patch is 8 cells wide and deep. Its place is a row and a column that are counted in patches.
const patch_bits = 3
pub const patch_width = 1 << patch_bits
const patch_size = patch_width * patch_width

data Patch { place: Cell, tallies: Box<[SmallTally; patch_size]> }

inline fn place_of(cell: Cell) -> Cell {
  Cell { row: cell.row >> patch_bits, column: cell.column >> patch_bits }
}

inline fn index_in_patch(cell: Cell) -> Size {
  (cell.row & (patch_width - 1)) * patch_width + (cell.column & (patch_width - 1))
}

const recent_width = 32

pub type Cells {
  patches: List<Patch> = [],
  by_place: Map<Cell, u32> = Map(),

  // For each place on a map that wraps around, the patch that was last wanted there. This is only
  // a guess, which saves most lookups in `by_place`.
  recent: [u32; recent_width * recent_width] = [0; recent_width * recent_width],

  // A small tally is emptied into this when it gets full. Its cell's tally is the sum of the two.
  large: Map<Cell, Tally> = Map(),
}

pub fn Cells.new() -> Cells { Cells {} }

pub inline fn Cells.add(edit self, cell: Cell, more: SmallTally) {
  place = place_of(cell)
  slot = (place.row & (recent_width - 1)) * recent_width + (place.column & (recent_width - 1))
  var at = @recent[slot]
  if at >= @patches.size or @patches[at].place != place {
    at = @find_or_add_patch(place)
    @recent[slot] = at
  }

  edit small = @patches[at].tallies[index_in_patch(cell)]
  if not small.add(more) { @add_large(cell, replace(edit small, more).widened()) }
}

fn Cells.find_or_add_patch(edit self, place: Cell) -> u32 {
  hint.no_inline()
  at = @by_place.get_or_insert(place, u32(@patches.size))
  if at == @patches.size {
    @patches.push(Patch { place, tallies: Box.of([SmallTally {}; patch_size]) })
  }

  at
}

fn Cells.add_large(edit self, cell: Cell, tally: Tally) {
  @large.get_or_insert(cell, Tally {}).add(tally)
}

pub fn Cells.add_all(edit self, take other: Cells) {
  for cell, tally in other.large { @add_large(cell, tally) }
  for patch in take other.patches {
    if @by_place.get_or_insert(patch.place, u32(@patches.size)) == @patches.size {
      @patches.push(patch)
    } else {
      for index in 0..patch_size { @add(patch.cell(index), patch.tallies[index]) }
    }
  }
}

fn Patch.cell(self, index: Size) -> Cell {
  Cell {
    row: @place.row * patch_width + index / patch_width,
    column: @place.column * patch_width + index % patch_width,
  }
}

// A cell that no point fell in has an empty tally.
pub fn Cells.tally(self, cell: Cell) -> Tally {
  at = @by_place.get(place_of(cell)) else return Tally {}
  @tally_in(@patches[at], cell)
}

// Passes on each cell of the span and its tally, from west to east.
pub inline fn Cells.each_in(self, span: Span, handle: fn(Cell, Tally)) {
  var first = span.first
  while first < span.end {
    place = place_of(Cell { row: span.row, column: first })
    end = min((place.column + 1) * patch_width, span.end)
    found = @by_place.get(place)
    for column in first..end {
      cell = Cell { row: span.row, column }
      handle(cell, if found is some(at) { @tally_in(@patches[at], cell) } else { Tally {} })
    }

    first = end
  }
}

inline fn Cells.tally_in(self, patch: Patch, cell: Cell) -> Tally {
  tally = patch.tallies[index_in_patch(cell)].widened()
  if @large.is_empty() { tally } else { @with_large(cell, tally) }
}

fn Cells.with_large(self, cell: Cell, take tally: Tally) -> Tally {
  if @large.get(cell) is some(rest) { tally.add(rest) }
  tally
}

// Rectangles of cells that have every point between them. Each is a row of patches that touch, and
// they go from south to north, and then west to east.
pub fn Cells.strips(self) -> List<Bounds> {
  var corners = @patches.map(patch => patch.cell(0)), strips = List<Bounds>()
  corners.sort_by_int(corner => corner.column)
  corners.sort_by_int(corner => corner.row)
  for corner in corners {
    (east, north) = (corner.column + patch_width - 1, corner.row + patch_width - 1)
    if edit strips.last() is some(last) and last.north == north and last.east + 1 == corner.column {
      last.east = east
    } else {
      strips.push(Bounds { west: corner.column, east, south: corner.row, north })
    }
  }

  strips
}

// `cells` counts those that have a point.
pub data Totals { cells: Int = 0, points: Int = 0, ground_points: Int = 0 }

fn Totals.plus(self, other: Totals) -> Totals {
  Totals {
    cells: @cells + other.cells,
    points: @points + other.points,
    ground_points: @ground_points + other.ground_points,
  }
}

pub fn Cells.totals(self) -> Totals {
  parallel.reduce(
    @patches,
    Totals {},
    (sum, patch) => sum.plus(@totals_in(patch)),
    (a, b) => a.plus(b),
  )
}

fn Cells.totals_in(self, patch: Patch) -> Totals {
  var sum = Totals {}
  for index in 0..patch_size {
    tally = @tally_in(patch, patch.cell(index))
    points = tally.points()
    sum = sum.plus(Totals {
      cells: Int(points > 0),
      points,
      ground_points: tally.points_in(:ground),
    })
  }

  sum
}

// The cells that have a point, in no special order.
pub fn Cells.occupied(self) -> List<Cell> {
  var found = List<Cell>()
  for patch in @patches {
    for index in 0..patch_size {
      cell = patch.cell(index)
      if patch.tallies[index].points() > 0 or @large.has(cell) { found.push(cell) }
    }
  }

  found
}
