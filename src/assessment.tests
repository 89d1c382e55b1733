import ./grid { Position }
import ./lookups { stands_by_cell }
import ./made_up_plots { flat_canopy, plot_result }
import ./plots { Circle }
import ./points { Points }
import ./stands
import ./survey { Surveyor }

const ten_metres = Grid { metres: 10 }

// The first is a staircase, where one row can end in the column that the next starts in.
const stand_list = """
  stand,wkt
  Stairs,"POLYGON ((0 0, 20 0, 100 60, 100 80, 80 80, 0 0))"
  Corner,"POLYGON ((0 40, 30 40, 30 80, 0 80, 0 40))"
  """

fn plot_at(n: Int) -> Plot {
  circle = Circle { centre: Position { x: 20_000 * n, y: -50_000 }, radius: 5000 }
  Plot { name: "P{n}", circle, m3_per_ha: 100.0 }
}

// A cell's height in metres says where it is.
fn metres_at(cell: Cell) -> Int { 2 + 10 * cell.row + cell.column }

test "each measured cell knows its place, whichever cells have too few points" (gaps: List<u8>) {
  plots = [0, 1, 2].map(n => plot_at(n))
  circles = plots.map(plot => plot.circle)
  all = List.filled_by(80, n => Cell { row: n / 10, column: n % 10 })
  measured = all.filter(cell => not gaps.any(gap => all[gap % 80] == cell))

  var points = Points()
  for circle in circles + circles { points.push(circle.centre, 9000) }
  for cell in all + measured { points.push(ten_metres.centre(cell), 1000 * metres_at(cell)) }

  var surveyor = Surveyor(ten_metres, circles, 1000), whole = Survey(circles)
  surveyor.add(points)
  whole.add(surveyor.finish())

  stand_map = stands.parse(stand_list, ten_metres)
  owners = stands_by_cell(stand_map)
  for at, result in assess(whole, plots, stand_map, ten_metres, 2).stands {
    expected = measured.filter(cell => owners.get(cell) == at)
    expect List.filled_by(result.cells.size, n => result.place(n)) == expected
    expect result.cells.map(cell => cell.canopy().height)
      == expected.map(cell => 100 * metres_at(cell))
  }
}

test "one canopy is valued by each stand's type, and a borrowed value marks the total" {
  found = Assessment(
    ten_metres,
    [10, 20, 30].flat_map(metres => [
      plot_result(flat_canopy(metres, full_cover), 20.0 * F64(metres), "fir"),
      plot_result(flat_canopy(metres, full_cover), 10.0 * F64(metres), "oak"),
    ]),
    ["Oak", "fir", "yew"].map(forest_type => Stand {
      name: "S",
      hectares: 1.0,
      cell_count: 1,
      forest_type,
    }),
    row => ([MeasuredCell(flat_canopy(20, full_cover))], [Span { row, first: 0, end: 1 }]),
  )
  expect found.stands.map(stand => stand.volume()?.text() else "-") == ["200 ", "400 ", "300*"]
  expect found.total()?.volume.text() == "900*"
}

test "the types add up to the total" (drawn: List<(u8, Canopy?, u8)>) {
  names = ["fir", "FIR", "oak", "yew"]
  found = Assessment(
    ten_metres,
    [10, 20, 30].map(
      metres => plot_result(flat_canopy(metres, full_cover), 20.0 * F64(metres), "fir")
    ) + [plot_result(flat_canopy(20, full_cover), 100.0, "oak")],
    drawn.map(((n, _, area)) => Stand {
      name: "S",
      hectares: 1.0 + F64(area),
      cell_count: 1,
      forest_type: names[n % 4],
    }),
    row => {
      measured = drawn[row].1 else return ([], [])
      ([MeasuredCell(measured)], [Span { row, first: 0, end: 1 }])
    },
  )
  parts = found.types.by_key.filter_map((_, forest_type) => found.sum(forest_type.stands))
  total = found.total() else {
    expect parts.is_empty()
    return
  }

  expect parts.sum(part => part.hectares) == total.hectares
  expect (parts.sum(part => part.volume.amount) - total.volume.amount).abs()
    <= 1e-12 * total.volume.amount
  expect parts.any(part => part.volume.is_marked) == total.volume.is_marked
}
