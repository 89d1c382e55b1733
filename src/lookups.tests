// Plain ways for tests to look at single points and cells.
import ./cell_store { CellStore }
import ./cells { Cells }
import ./grid { Bounds, Cell }
import ./points { Point, Points, batch_size, lanes, rows }
import ./stands { StandMap }
import ./tally { Tally }

// In the order that they came, which is a lane at a time, but with the strays last.
pub fn points_in(batch: Points) -> List<Point> {
  List
      .filled_by(batch_size, n => n % rows * lanes + n / rows)
      .filter_map(slot => batch.in_slot(slot))
    + batch.strays
}

// Windows and plots go by a batch's bounds, so those have to have each point that's in a slot.
pub fn is_within_bounds(batch: Points) -> Bool {
  every slot in 0..batch_size {
    batch.in_slot(slot).map(point => batch.bounds.covers(Bounds.at(point.position))) else true
  }
}

pub fn store_of(cells: Cells) -> CellStore {
  var store = CellStore()
  store.add(cells)
  store
}

// The cells that have a point.
pub fn tallies_in(store: CellStore) -> Map<Cell, Tally> {
  var found = Map<Cell, Tally>()
  for strip in store.strips() {
    for row in strip.south..=strip.north {
      for column in strip.west..=strip.east {
        tally = store.tally(Cell { row, column })
        if tally.points() > 0 { found[Cell { row, column }] = tally }
      }
    }
  }

  found
}

// Every cell that's in a stand, with the position of that stand, in the order of the map.
pub fn stands_by_cell(map: StandMap) -> Map<Cell, Size> {
  var found = Map<Cell, Size>()
  for row in map.rows() {
    for owned in map.in_row(row) {
      for column in owned.span.first..owned.span.end { found[Cell { row, column }] = owned.stand }
    }
  }

  found
}
