import ./assessment { MeasuredCell }
import ./fit { Sample }
import ./grid { Span }
import ./model { Model }
import ./stands { Stand }

const closed = Canopy { cover: 8500, height: 800, spread: 0 }
const open = Canopy { ..closed, cover: 8499 }
const thicket = Canopy { cover: 10_000, height: 799, spread: 0 }

fn stand(name: Str, canopies: [Canopy], unmeasured: Size = 1) -> StandResult {
  StandResult(
    Stand { name, hectares: 1.0, cell_count: canopies.size + unmeasured },
    canopies.map(each_canopy => MeasuredCell(each_canopy)),
    [Span { row: 0, first: 0, end: canopies.size }],
    Model(List.filled(3, Sample { canopy: closed, m3_per_ha: 100.0 })),
  )
}

test "stands that are at least half closed are listed, the most closed first" {
  all = [
    stand("half", [closed, open]),
    stand("a third", [closed, open, open]),
    stand("young", [thicket]),
    stand("unmeasured", []),
    stand("a third measured", [closed], unmeasured: 2),
    stand("whole", [closed]),
  ]

  expect crowded_stands(all, 85).map(crowded => crowded.result.stand.name) == ["whole", "half"]
  expect crowded_stands(all, 86).is_empty()
}
