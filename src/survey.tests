import random
import ./grid { Cell, CellMetres }
import ./lookups { store_of, tallies_in }
import ./points { square_width }

fn circle(x: Int, y: Int) -> Circle { Circle { centre: Position { x, y }, radius: 5000 } }

// The first two overlap.
const circles = [circle(0, 0), circle(4000, 0), circle(-20_000, 30_000)]

// All three are in millimetres.
data Sample { x: Int, y: Int, height: Int }

fn piece_of(samples: [Sample], grid: Grid, window_cells: Size = 5000) -> Piece {
  var surveyor = Surveyor(grid, circles, window_cells), points = Points()
  for sample in samples {
    points.push(Position { x: sample.x, y: sample.y }, sample.height)
    if points.is_full() {
      surveyor.add(points)
      points.clear()
    }
  }

  surveyor.add(points)
  surveyor.finish()
}

fn tally_of(samples: [Sample]) -> Tally {
  Tally.of(List<Height>.filled_by(samples.size, at => i16(samples[at].height.floor_div(10))))
}

// The plain version sorts all the points into lists, and tallies each list with the proved code.
fn expect_plain_answers(parts: [List<Sample>], metres: CellMetres) {
  var whole = Survey(circles)
  for part in parts { whole.add(piece_of(part, Grid { metres })) }

  kept = parts.flatten().filter(sample => -5000 <= sample.height < 120_010)
  expect whole.cells.totals().points == kept.size
  expect whole.cells.totals().points + whole.set_aside.impossible == parts.sum(part => part.size)

  width = 1000 * metres
  by_cell = kept.group_by(p => Cell { row: p.y.floor_div(width), column: p.x.floor_div(width) })
  found = tallies_in(whole.cells)
  for cell, inside in by_cell { expect found.get(cell) == tally_of(inside) }
  for at, plot in circles {
    inside =
      kept.filter(p => (p.x - plot.centre.x).pow(2) + (p.y - plot.centre.y).pow(2) <= 25_000_000)
    expect whole.plots[at] == tally_of(inside)
  }
}

// Each point is on whole metres, so that many are on the edge of a circle or a cell.
test "parts add up to what a plain pass over all the points gives" (
  parts: List<List<(i8, i8, u16)>>,
) {
  samples = parts.map(part => part.map(((x, y, height)) => Sample {
    x: 1000 * Int(x),
    y: 1000 * Int(y),
    height: 2 * Int(height),
  }))

  expect_plain_answers(samples, 10)
}

const edge_heights = [-5000, 500, 2000, 10_000, 20_000, 30_000, 120_010]

// It keeps to the edges of cells and layers, and sometimes leaps to the edge of the batch's square.
test "a wandering path over several batches gets the plain version's tallies" (
  seed: u32,
  metres: CellMetres,
  run: u8,
) {
  var rng = random.new(seed), samples = List<Sample>(), x = 0, y = 0
  width = 1000 * metres
  for _ in 0..rng.below(2500) {
    if rng.below(Int(run) + 1) == 0 {
      cells = if rng.below(8) == 0 { square_width / width + 2 } else { 3 }
      x = (rng.below(cells) - cells / 2) * width - rng.below(2)
      y = (rng.below(cells) - cells / 2) * width - rng.below(2)
    }

    samples.push(Sample { x, y, height: edge_heights[rng.below(7)] - rng.below(2) })
  }

  expect_plain_answers([samples], metres)
}

test "points at the edge of the batch's square, and beyond it, get the plain version's tallies" {
  away = each(-1, 1) * (square_width / 2 + each(-1, 0, 1, 100_000_000))
  (x, y) = each((away, 0), (0, away))
  expect_plain_answers([[Sample { x, y, height: 0 }, Sample { x: 0, y: 0, height: 9000 }]], 1)
}

test "points that the window has no room for get the same cells" (places: List<(i16, i16, u16)>) {
  samples = places.map(((x, y, height)) => Sample { x, y, height })
  (roomy, cramped) =
    (piece_of(samples, Grid { metres: 3 }), piece_of(samples, Grid { metres: 3 }, 0))
  expect store_of(cramped.cells).totals().points == samples.size and cramped.plots == roomy.plots
  expect tallies_in(store_of(cramped.cells)) == tallies_in(store_of(roomy.cells))
}

test "no tally overflows when every point is in one cell, and as high as can be" {
  expect_plain_answers([List.filled(70_000, Sample { x: 0, y: 0, height: 120_009 })], 20)
}

test "a plot is found again when the points come back to it" {
  batches =
    [0, 900_000, 0, 204_000, 4500].map(x => List.filled(batch_size, Sample { x, y: 0, height: 0 }))
  expect_plain_answers([batches.flatten()], 20)
}

test "a plot gets a lone point on each side of its edge" {
  (x, y) = each((-5000, 0), (5000, 0), (0, -5000), (0, 5000))
  expect piece_of([Sample { x, y, height: 0 }], Grid { metres: 10 }).plots[0].points() == 1
}
