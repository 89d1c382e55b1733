import ./assessment { MeasuredCell }
import ./grid { Span }
import ./stands { Stand }

const closed = Canopy { cover: 8500, height: 800, spread: 0 }
const open = Canopy { ..closed, cover: 8499 }
const thicket = Canopy { cover: 10_000, height: 799, spread: 0 }

fn stand(name: Str, canopies: [Canopy]) -> StandResult {
  StandResult {
    stand: Stand { name, hectares: 1.0, cell_count: 25 },
    cells: canopies.map(each_canopy => MeasuredCell(each_canopy)),
    spans: [Span { row: 0, first: 0, end: canopies.size }],
    per_hectare: none,
    marked_cells: 0,
  }
}

test "stands that are at least half closed are listed, the most closed first" {
  all = [
    stand("half", [closed, open]),
    stand("a third", [closed, open, open]),
    stand("young", [thicket]),
    stand("unmeasured", []),
    stand("whole", [closed]),
  ]

  expect crowded_stands(all, 85).map(crowded => crowded.result.stand.name) == ["whole", "half"]
  expect crowded_stands(all, 86).is_empty()
}
