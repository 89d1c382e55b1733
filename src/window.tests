import ./lookups { store_of, tallies_in }
import ./points { square_width }

test "multiplying finds the same cell as dividing, on both sides of the edges" {
  for metres in 1..=1000 {
    locator = Locator(
      Grid { metres },
      Position { x: 0, y: 0 },
      Bounds { west: 0, east: 0, south: 0, north: 0 },
    )
    width = 1000 * metres
    last = square_width / width + 1
    for edge in [1, 2, 3, last / 2, last - 1, last] {
      expect locator.cells_in(u32(edge * width - 1)) == edge - 1
      expect locator.cells_in(u32(edge * width)) == edge
    }
  }
}

test "a window grows in any direction, until it has no more room" {
  (east, north) = each((1, 0), (-1, 0), (0, 1), (0, -1))
  var window = Window(Grid { metres: 1 }, 2000), cells = Cells()
  for metres in [0, 5, 100, 1000, 50] {
    var points = Points()
    points.push(Position { x: 1000 * metres * east, y: 1000 * metres * north }, 0)
    expect window.add(points, edit cells) == (metres < 1000)
  }

  window.empty_into(edit cells)
  expect Set.of(tallies_in(store_of(cells)).keys())
    == Set.of([0, 5, 50, 100].map(n => Cell { row: n * north, column: n * east }))
}
