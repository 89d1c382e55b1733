import csv
import ./canopy { hundredths_text }
import ./cells { Cells }
import ./grid { Position, metres_text }
import ./lookups { stands_by_cell, store_of, tallies_in }
import ./plots { Circle, Plot, PlotResult }
import ./stands { Stand }
import ./tally { Height, SmallTally }

// The plain version sorts every cell, and makes a Text of each field.
fn plain_rows(map: CellMap) -> Text {
  (tallies, owners) = (tallies_in(map.cells), stands_by_cell(map.stand_map))
  cells = Set.of(tallies.keys() + owners.keys()).keys()
  var writer = csv.Writer.for_programs(',', line_ending: :lf)
  for cell in cells.sorted_by(cell => (cell.row, cell.column)) {
    stand = owners.get(cell).map(at => map.stand_map.stands[at])
      else Stand { name: "", hectares: 0.0 }
    writer.write_row(plain_row(cell, stand, tallies.get(cell) else Tally {}, map))
  }

  writer.take_text()
}

fn plain_row(cell: Cell, stand: Stand, tally: Tally, map: CellMap) -> List<Text> {
  centre = map.grid.centre(cell)
  reading = canopy.read(tally, map.min_points)
  [metres_text(centre.x), metres_text(centre.y), stand.name, status(reading), "{tally.points()}"]
    + Layer.all.map(layer => "{tally.points_in(layer)}")
    + canopy_fields(tally, reading, map.types.model_for(stand.forest_type))
    + type_field(stand, map.stand_map.stands)
}

fn type_field(stand: Stand, all: [Stand]) -> List<Text> {
  if all[0].forest_type == "" { return [] }
  first = all.first_where(other => other.forest_type.equals_no_case_ascii(stand.forest_type))
  [first?.forest_type else ""]
}

fn status(reading: Reading) -> Text {
  match reading {
    :too_few_points => "too_few_points"
    :clearing(_) => "clearing"
    :wooded(_) => "wooded"
  }
}

fn canopy_fields(tally: Tally, reading: Reading, model: Model) -> List<Text> {
  measured = reading.canopy() else return canopy_columns().map(_ => "")
  shares = Layer.all.map(layer => tally.points_in(layer) * canopy.full_cover / tally.points())
  estimate = model.per_hectare(measured)
  (shares + [measured.cover, measured.height, measured.spread]).map(n => hundredths_text(n)) + [
    canopy.skewness(tally).map(skew => skew.to_fixed(2)) else "",
    estimate.amount.to_fixed(1),
    if estimate.is_marked { "yes" } else { "no" },
  ]
}

const stand_list = """
  kind,stand,wkt
  "Oak, ""mixed""","Oak, ""old"" wood","POLYGON ((-30 -9, 4 -9, 4 20, -30 -9))"
  ash,Ash,"MULTIPOLYGON (((4 -9, 12 -9, 12 20, 4 20, 4 -9)), ((200 0, 230 0, 200 15, 200 0)))"
  ASH,Far,"POLYGON ((0 900, 9 900, 9 909, 0 900))"
  """

fn plot(forest_type: Str, cover: Int, height: Int, spread: Int, m3_per_ha: F64) -> PlotResult {
  circle = Circle { centre: Position { x: 0, y: 0 }, radius: 9000 }
  PlotResult {
    plot: Plot { name: "P", circle, m3_per_ha, forest_type },
    points: 2,
    canopy: Canopy { cover, height, spread },
  }
}

test "the map's rows are the plain version's" (
  places: List<(i8, i8, List<Height>)>,
  is_odd: Bool,
  has_types: Bool,
) {
  var cells = Cells()
  for (row, column, heights) in places {
    cell = Cell { row: Int(row) % 12, column: Int(column) % 50 }
    for height in heights { cells.add(cell, SmallTally.of(height)) }
  }

  grid = Grid { metres: if is_odd { 5 } else { 4 } }
  stand_map = stands.parse(stand_list, grid, if has_types { "kind" } else { none })
  (ash, yew) = if has_types { ("Ash", "yew") } else { ("", "") }
  measured = [
    plot(ash, 2000, 300, 0, 17.0),
    plot(ash, 7000, 2000, 500, 333.0),
    plot(ash, 10_000, 9000, 4000, 4000.0),
    plot(yew, 7000, 2000, 500, 900.0),
  ]
  types = ForestTypes(measured, stand_map.stands)

  store = store_of(cells)
  map = CellMap { cells: store, stand_map, types, grid, min_points: 2 }
  layout = map.layout()
  expect layout.rows.flat_map(row => map.row_text(row, layout)).utf8_lossy() == plain_rows(map)
}
