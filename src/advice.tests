import ./assessment { MeasuredCell, PlotResult, StandResult }
import ./fit { Sample }
import ./grid { Cell, Grid, Span }
import ./model { Model }
import ./plots { Plot }
import ./stands { Stand }

fn canopy_of(metres: Length) -> Canopy { Canopy { cover: 8000, height: metres * 100, spread: 0 } }

type Length = Int where 0 <= it <= 50

// One row of cells with these heights, where 0 is a clearing. The plots are 10, 12 and 30 m high,
// and each is at the centre of the cell in `plot_column`.
fn woodland(heights: [Length], plot_column: Int = -5) -> Assessment {
  twenty_metres = Grid { metres: 20 }
  samples =
    [10, 12, 30].map(metres => Sample { canopy: canopy_of(metres), m3_per_ha: 10.0 * F64(metres) })
  circle = Circle {
    centre: twenty_metres.centre(Cell { row: 0, column: plot_column }),
    radius: 9000,
  }

  cells = heights.map(metres => MeasuredCell(canopy_of(metres), metres == 0))
  stand = Stand { name: "S", hectares: 1.0, cell_count: cells.size }
  Assessment(
    twenty_metres,
    samples.map(sample => PlotResult {
      plot: Plot { name: "P", circle, m3_per_ha: sample.m3_per_ha },
      points: 1,
      canopy: sample.canopy,
    }),
    Model(samples),
    [stand],
    _ => (cells, [Span { row: 0, first: 0, end: cells.size }]),
  )
}

fn outcomes(found: Assessment) -> List<(Int, Reason)> {
  suggest(found, 3).map(next => (next.site.canopy.height / 100, next.reason))
}

test "the most timber comes first, then the rest of the marked canopy, then the widest gap" {
  expect outcomes(woodland([4, 5, 6, 11, 20, 28, 35, 40, 0]))
    == [(40, :widens_range(2)), (4, :widens_range(3)), (20, :fills_gap)]
}

test "nobody is sent to a clearing, to a plot that's there already, or to one cell twice" {
  expect outcomes(woodland([0, 40, 35], plot_column: 1)) == [(35, :widens_range(1))]
  expect outcomes(woodland([])).is_empty()
}

test "no other plot would take the mark off more timber" (heights: List<Length>) {
  // With one measure varying, a new plot stretches the range of 10 to 30 m to its own height.
  gains = heights.filter(new => new > 0).map(new => {
    heights.sum(height => if new <= height < 10 or 30 < height <= new { Int(height) } else { 0 })
  })

  (new, _) = outcomes(woodland(heights)).first() else {
    expect gains.is_empty()
    return
  }

  expect heights.sum(height => if new <= height < 10 or 30 < height <= new {
    Int(height)
  } else {
    0
  }) == gains.max()
}

test "a sample of many sites is spread from end to end" {
  site = Site { stand: 0, centre: Position { x: 0, y: 0 }, canopy: canopy_of(1), m3_per_ha: 0.0 }
  sample = spread_sample(List.filled_by(3 * max_sample, stand => Site { ..site, stand }))
  expect sample.map(picked => picked.stand) == List.filled_by(max_sample, at => 3 * at)
}
