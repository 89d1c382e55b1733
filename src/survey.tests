import ./grid { Position }

fn circle(x: Int, y: Int) -> Circle { Circle { centre: Position { x, y }, radius: 5000 } }

// The first two overlap.
const circles = [circle(0, 0), circle(4000, 0), circle(-20_000, 30_000)]

// Each point is on whole metres, so that many are on the edge of a circle or a cell.
test "parts add up to what a plain pass over all the points gives" (
  parts: List<List<(i8, i8, u16)>>,
) {
  blank = Surveyor(Grid { metres: 10 }, circles)
  var whole = (copy blank).finish(), all = Points()
  for part in parts {
    var surveyor = copy blank, points = Points()
    for (x, y, height) in part {
      position = Position { x: 1000 * Int(x), y: 1000 * Int(y) }
      points.push(position, 2 * Int(height))
      all.push(position, 2 * Int(height))
    }

    surveyor.add(points)
    whole.add(surveyor.finish())
  }

  expect whole.points() + whole.set_aside.impossible == parts.sum(part => part.size)
  for cell in whole.cells.occupied() {
    expect whole.tally(cell) == tally_where(all, p => {
      p.x.floor_div(10_000) == cell.column and p.y.floor_div(10_000) == cell.row
    })
  }

  for at, plot in circles {
    expect whole.plots[at] == tally_where(
      all,
      p => (p.x - plot.centre.x).pow(2) + (p.y - plot.centre.y).pow(2) <= 25_000_000,
    )
  }
}

fn tally_where(points: Points, is_inside: fn(Position) -> Bool) -> Tally {
  var tally = Tally {}
  for at, position in points.positions {
    if is_inside(position) { tally.add(Tally.of([points.heights[at]])) }
  }

  tally
}

test "a plot gets a lone point on each side of its edge" {
  (x, y) = each((-5000, 0), (5000, 0), (0, -5000), (0, 5000))
  var surveyor = Surveyor(Grid { metres: 10 }, circles), points = Points()
  points.push(Position { x, y }, 0)
  surveyor.add(points)
  expect surveyor.finish().plots[0].points() == 1
}
