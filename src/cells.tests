import ./cell_store { CellStore, Totals }
import ./lookups { store_of, tallies_in }
import ./tally { Height, max_height }

// These are at the edges of patches, and some share a slot among the recent ones.
table Line | number: Int {
  far_back | -256
  before   | -1
  origin   | 0
  last     | 7
  next     | 8
  far      | 256
}

data Sample { row: Line, column: Line, height: Height }

fn Sample.cell(self) -> Cell { Cell { row: @row.number, column: @column.number } }

test "each cell gets just its own heights, however the points are shared out" (
  parts: List<List<Sample>>,
) {
  var whole = CellStore()
  for part in parts {
    var cells = Cells()
    for sample in part { cells.add(sample.cell(), SmallTally.of(sample.height)) }
    expect cells.total() == Tally.of(part.map(sample => sample.height))
    whole.add(cells)
  }

  by_cell = parts.flatten().group_by(sample => sample.cell())
  found = tallies_in(whole)
  for cell, inside in by_cell {
    expect found.get(cell) == Tally.of(inside.map(sample => sample.height))
  }

  expect whole.totals() == Totals {
    cells: by_cell.size,
    points: parts.flatten().size,
    ground_points: parts.flatten().count(sample => sample.height < 50),
  }
}

test "a cell can have more points than a small tally holds" {
  count = each(16_384, 32_767, 32_768, 70_000)
  cell = Cell { row: -3, column: 9 }
  var cells = Cells()
  for _ in 0..count { cells.add(cell, SmallTally.of(max_height)) }
  expect cells.total().points() == count
  var whole = store_of(cells)
  whole.add(cells)
  expect tallies_in(whole).get(cell) == Tally.of(List<Height>.filled(2 * count, max_height))
  expect whole.totals() == Totals { cells: 1, points: 2 * count }
}
