// The tallies of all the map's cells. The cores' patches are gathered here, and kept packed.
import parallel
import ./cells {
  Cells, LargeTallies, Patch, cell_in_patch, index_in_patch, patch_size, patch_width, place_of,
}
import ./grid { Bounds, Cell }
import ./packed { Packed }
import ./tally { Layer, SmallTally, Tally }

pub type CellStore { patches: Map<Cell, Packed> = Map(), large: LargeTallies = LargeTallies() }

pub fn CellStore.new() -> CellStore {
  claim every cell: Cell, layer: Layer { result.points_in(cell, layer) == 0 }

  CellStore {}
}

pub spec fn CellStore.points_in(self, cell: Cell, layer: Layer) -> Int {
  @large.points_in(cell, layer)
    + if @patches.get(place_of(cell)) is some(patch) {
      patch.tallies[index_in_patch(cell)].points_in(layer)
    } else {
      0
    }
}

pub fn CellStore.add(edit self, cells: Cells) {
  claim every cell: Cell, layer: Layer {
    @points_in(cell, layer) == (old self).points_in(cell, layer) + cells.points_in(cell, layer)
  }

  for full, tally in cells.large.by_cell {
    invariant every cell: Cell, layer: Layer {
      @points_in(cell, layer)
        == (old self).points_in(cell, layer)
          + if _rest.has(cell) { 0 } else { cells.large.points_in(cell, layer) }
    }

    @large.add(full, tally)
  }

  spec before = self
  for done, patch in cells.patches {
    invariant every cell: Cell, layer: Layer {
      @points_in(cell, layer)
        == before.points_in(cell, layer)
          + if cells.by_place.get(place_of(cell)) is some(at) and at < done {
            cells.small_points_in(cell, layer)
          } else {
            0
          }
    }

    @add_patch(patch)
  }
}

fn CellStore.add_patch(edit self, patch: Patch) {
  claim every cell: Cell, layer: Layer {
    @points_in(cell, layer)
      == (old self).points_in(cell, layer)
        + if place_of(cell) == patch.place {
          patch.tallies[index_in_patch(cell)].points_in(layer)
        } else {
          0
        }
  }

  packed = if @patches.get(patch.place) is some(earlier) {
    Packed.of(joined(earlier, patch, edit @large))
  } else {
    Packed.of(patch.tallies.value)
  }

  @patches[patch.place] = packed
}

// What a small tally has no room for goes to `large`.
simd fn joined(
  earlier: Packed,
  patch: Patch,
  edit large: LargeTallies,
) -> [SmallTally; patch_size] {
  claim every cell: Cell, layer: Layer {
    index = index_in_patch(cell)
    large.points_in(cell, layer) - (old large).points_in(cell, layer)
      == if place_of(cell) == patch.place {
        earlier.tallies[index].points_in(layer)
          + patch.tallies[index].points_in(layer)
          - result[index].points_in(layer)
      } else {
        0
      }
  }

  var sums = patch.tallies.value
  for next in 0..patch_size {
    invariant every cell: Cell, layer: Layer {
      index = index_in_patch(cell)
      large.points_in(cell, layer) - (old large).points_in(cell, layer)
        == if place_of(cell) == patch.place and index < next {
          earlier.tallies[index].points_in(layer)
            + patch.tallies[index].points_in(layer)
            - sums[index].points_in(layer)
        } else {
          0
        }
    }

    tally = earlier.get(next)
    if not sums[next].add(tally) { large.add(cell_in_patch(patch.place, next), tally.widened()) }
  }

  sums
}

pub fn CellStore.tally(self, cell: Cell) -> Tally {
  claim every layer: Layer { result.points_in(layer) == @points_in(cell, layer) }

  if @patches.get(place_of(cell)) is some(patch) {
    @tally_in(patch, cell)
  } else {
    @with_large(cell, Tally {})
  }
}

// Reads cells that are side by side, with one lookup for each patch.
pub type CellReader { pub readonly store: read CellStore, place: Cell, patch: read Packed? }
  claim @patch == @store.patches.get(@place)

pub fn CellStore.reader_at(self, cell: Cell) -> CellReader {
  CellReader { store: self, place: place_of(cell), patch: @patches.get(place_of(cell)) }
}

pub inline fn CellReader.tally(edit self, cell: Cell) -> Tally {
  claim identical(@store, old @store)
  claim result == @store.tally(cell)

  place = place_of(cell)
  if place != @place { (@place, @patch) = (place, @store.patches.get(place)) }
  if @patch is some(patch) {
    @store.tally_in(patch, cell)
  } else {
    @store.with_large(cell, Tally {})
  }
}

inline fn CellStore.tally_in(self, patch: Packed, cell: Cell) -> Tally {
  tally = patch.get(index_in_patch(cell)).widened()
  if @large.by_cell.is_empty() { tally } else { @with_large(cell, tally) }
}

fn CellStore.with_large(self, cell: Cell, take tally: Tally) -> Tally {
  if @large.by_cell.get(cell) is some(rest) { tally.add(rest) }
  tally
}

// Rectangles of cells that have every point between them. Each is a row of patches that touch, and
// they go from south to north, and then west to east.
pub fn CellStore.strips(self) -> List<Bounds> {
  var corners = @patches.map((place, _) => cell_in_patch(place, 0)), strips = List<Bounds>()
  corners.sort_by_int(corner => corner.column)
  corners.sort_by_int(corner => corner.row)
  for corner in corners {
    (east, north) = (corner.column + patch_width - 1, corner.row + patch_width - 1)
    if edit strips.last() is some(last) and last.north == north and last.east + 1 == corner.column {
      last.east = east
    } else {
      strips.push(Bounds { west: corner.column, east, south: corner.row, north })
    }
  }

  strips
}

// `cells` counts those that have a point.
pub data Totals { cells: Int = 0, points: Int = 0, ground_points: Int = 0 }

fn Totals.plus(self, other: Totals) -> Totals {
  Totals {
    cells: @cells + other.cells,
    points: @points + other.points,
    ground_points: @ground_points + other.ground_points,
  }
}

pub fn CellStore.totals(self) -> Totals {
  parallel.reduce(
    @patches.keys(),
    Totals {},
    (sum, place) => sum.plus(@totals_in(place)),
    (a, b) => a.plus(b),
  )
}

simd fn CellStore.totals_in(self, place: Cell) -> Totals {
  patch = @patches.get(place) else return Totals {}
  var sum = Totals {}
  for index in 0..patch_size {
    tally = @tally_in(patch, cell_in_patch(place, index))
    points = tally.points()
    sum = sum.plus(Totals {
      cells: Int(points > 0),
      points,
      ground_points: tally.points_in(:ground),
    })
  }

  sum
}
