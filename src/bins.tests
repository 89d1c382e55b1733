// With 1 m cells, these steps often land on an edge or just beside one.
table Offset | millimetres: Int {
  far_edge   | -1000
  before     | -1
  origin     | 0
  inside     | 999
  edge       | 1000
  beyond     | 2500
}

data Sample { x: Offset, y: Offset, height: Height }

fn points_of(samples: [Sample]) -> Points {
  var points = Points.new()
  for sample in samples {
    position = Position { x: sample.x.millimetres, y: sample.y.millimetres }
    points.push(position, 10 * Int(sample.height))
  }

  points
}

test "each cell gets just its own heights, however the points are batched" (
  batches: List<List<Sample>>,
) {
  var bins = Bins.new(Grid { metres: 1 })
  for batch in batches { bins.add(points_of(batch)) }

  samples = batches.flatten()
  for (cell, tally) in bins.tallies() {
    inside = samples.filter(sample => {
      0 <= sample.x.millimetres - 1000 * cell.column < 1000
        and 0 <= sample.y.millimetres - 1000 * cell.row < 1000
    })

    expect tally == Tally.of(inside.map(sample => sample.height))
  }

  expect bins.tallies().sum(((_, tally)) => tally.points()) == samples.size
}
