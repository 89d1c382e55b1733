// The tallies of all the map's cells. The cores' patches are gathered here, and kept packed.
import parallel
import ./cells { Cells, Patch, cell_in_patch, index_in_patch, patch_size, patch_width, place_of }
import ./grid { Bounds, Cell, Span }
import ./packed { Packed }
import ./tally { Tally }

// As in Cells, a cell's tally is the sum of its small one and any that it has in `large`.
pub type CellStore { patches: Map<Cell, Packed> = Map(), large: Map<Cell, Tally> = Map() }

pub fn CellStore.new() -> CellStore { CellStore {} }

pub fn CellStore.add(edit self, take cells: Cells) {
  for cell, tally in cells.large { @large.get_or_insert(cell, Tally {}).add(tally) }
  for edit patch in cells.patches {
    @add_earlier_to(edit patch)
    @patches[patch.place] = Packed.of(patch.tallies.value)
  }
}

simd fn CellStore.add_earlier_to(edit self, edit patch: Patch) {
  earlier = @patches.get(patch.place) else return
  for index in 0..patch_size {
    tally = earlier.get(index)
    if not patch.tallies[index].add(tally) {
      @large.get_or_insert(cell_in_patch(patch.place, index), Tally {}).add(tally.widened())
    }
  }
}

// Passes on each cell of the span and its tally, from west to east.
pub inline fn CellStore.each_in(self, span: Span, handle: fn(Cell, Tally)) {
  var first = span.first
  while first < span.end {
    place = place_of(Cell { row: span.row, column: first })
    end = min((place.column + 1) * patch_width, span.end)
    found = @patches.get(place)
    for column in first..end {
      cell = Cell { row: span.row, column }
      handle(cell, if found is some(patch) { @tally_in(patch, cell) } else { Tally {} })
    }

    first = end
  }
}

inline fn CellStore.tally_in(self, patch: Packed, cell: Cell) -> Tally {
  tally = patch.get(index_in_patch(cell)).widened()
  if @large.is_empty() { tally } else { @with_large(cell, tally) }
}

fn CellStore.with_large(self, cell: Cell, take tally: Tally) -> Tally {
  if @large.get(cell) is some(rest) { tally.add(rest) }
  tally
}

// Rectangles of cells that have every point between them. Each is a row of patches that touch, and
// they go from south to north, and then west to east.
pub fn CellStore.strips(self) -> List<Bounds> {
  var corners = @patches.map((place, _) => cell_in_patch(place, 0)), strips = List<Bounds>()
  corners.sort_by_int(corner => corner.column)
  corners.sort_by_int(corner => corner.row)
  for corner in corners {
    (east, north) = (corner.column + patch_width - 1, corner.row + patch_width - 1)
    if edit strips.last() is some(last) and last.north == north and last.east + 1 == corner.column {
      last.east = east
    } else {
      strips.push(Bounds { west: corner.column, east, south: corner.row, north })
    }
  }

  strips
}

// `cells` counts those that have a point.
pub data Totals { cells: Int = 0, points: Int = 0, ground_points: Int = 0 }

fn Totals.plus(self, other: Totals) -> Totals {
  Totals {
    cells: @cells + other.cells,
    points: @points + other.points,
    ground_points: @ground_points + other.ground_points,
  }
}

pub fn CellStore.totals(self) -> Totals {
  parallel.reduce(
    @patches.keys(),
    Totals {},
    (sum, place) => sum.plus(@totals_in(place)),
    (a, b) => a.plus(b),
  )
}

simd fn CellStore.totals_in(self, place: Cell) -> Totals {
  patch = @patches.get(place) else return Totals {}
  var sum = Totals {}
  for index in 0..patch_size {
    tally = @tally_in(patch, cell_in_patch(place, index))
    points = tally.points()
    sum = sum.plus(Totals {
      cells: Int(points > 0),
      points,
      ground_points: tally.points_in(:ground),
    })
  }

  sum
}
