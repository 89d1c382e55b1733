import csv
import ./canopy { hundredths_text }
import ./cells { Cells }
import ./grid { metres_text }
import ./lookups { stands_by_cell, store_of, tallies_in }
import ./made_up_plots { plot_result }
import ./stands { Stand }
import ./tally { Height, SmallTally }

// The plain version sorts every cell, and makes a Text of each field.
fn plain_rows(map: CellMap) -> Text {
  (tallies, owners) = (tallies_in(map.cells), stands_by_cell(map.stand_map))
  cells = Set.of(tallies.keys() + owners.keys()).keys()
  var writer = csv.Writer.for_programs(',', line_ending: :lf)
  for cell in cells.sorted_by(cell => (cell.row, cell.column)) {
    stand = owners.get(cell).map(at => map.stand_map.stands[at])
    writer.write_row(plain_row(cell, stand, tallies.get(cell) else Tally {}, map))
  }

  writer.take_text()
}

fn plain_row(cell: Cell, stand: Stand?, tally: Tally, map: CellMap) -> List<Text> {
  centre = map.grid.centre(cell)
  reading = canopy.read(tally, map.min_points)
  [
    metres_text(centre.x),
    metres_text(centre.y),
    stand?.name else "",
    status(reading),
    "{tally.points()}",
  ]
    + Layer.all.map(layer => "{tally.points_in(layer)}")
    + canopy_fields(tally, reading, plain_model(stand, map))
    + plain_type_field(stand, map)
}

fn has_types(map: CellMap) -> Bool { map.stand_map.stands[0].forest_type is not none }

fn plain_model(stand: Stand?, map: CellMap) -> Model {
  if stand is some(owner) { return map.types.model_for(owner.forest_type) }
  if has_types(map) { map.types.all_plots.borrowed() } else { map.types.all_plots }
}

fn plain_type_field(stand: Stand?, map: CellMap) -> List<Text> {
  if not has_types(map) { return [] }
  own = stand?.forest_type else return [""]
  spellings = map.stand_map.stands.filter_map(other => other.forest_type)
  [spellings.first_where(other => other.equals_no_case_ascii(own)) else panic("it has its own")]
}

fn status(reading: Reading) -> Text {
  match reading {
    :too_few_points => "too_few_points"
    :clearing(_) => "clearing"
    :wooded(_) => "wooded"
  }
}

fn canopy_fields(tally: Tally, reading: Reading, model: Model) -> List<Text> {
  measured = reading.canopy() else return canopy_columns().map(_ => "")
  shares = Layer.all.map(layer => tally.points_in(layer) * canopy.full_cover / tally.points())
  estimate = model.per_hectare(measured)
  (shares + [measured.cover, measured.height, measured.spread]).map(n => hundredths_text(n)) + [
    canopy.skewness(tally).map(skew => skew.to_fixed(2)) else "",
    estimate.amount.to_fixed(1),
    if estimate.is_marked { "yes" } else { "no" },
  ]
}

const stand_list = """
  kind,stand,wkt
  "Oak, ""mixed""","Oak, ""old"" wood","POLYGON ((-30 -9, 4 -9, 4 20, -30 -9))"
  ash,Ash,"MULTIPOLYGON (((4 -9, 12 -9, 12 20, 4 20, 4 -9)), ((200 0, 230 0, 200 15, 200 0)))"
  ASH,Far,"POLYGON ((0 900, 9 900, 9 909, 0 900))"
  """

test "the map's rows are the plain version's" (
  places: List<(i8, i8, List<Height>)>,
  is_odd: Bool,
  is_typed: Bool,
) {
  var cells = Cells()
  for (row, column, heights) in places {
    cell = Cell { row: Int(row) % 12, column: Int(column) % 50 }
    for height in heights { cells.add(cell, SmallTally.of(height)) }
  }

  grid = Grid { metres: if is_odd { 5 } else { 4 } }
  stand_map = stands.parse(stand_list, grid, if is_typed { "kind" } else { none })
  (ash, yew): (Text?, Text?) = if is_typed { ("Ash", "yew") } else { (none, none) }
  measured = [
    plot_result(Canopy { cover: 2000, height: 300, spread: 0 }, 17.0, ash),
    plot_result(Canopy { cover: 7000, height: 2000, spread: 500 }, 333.0, ash),
    plot_result(Canopy { cover: 10_000, height: 9000, spread: 4000 }, 4000.0, ash),
    plot_result(Canopy { cover: 7000, height: 2000, spread: 500 }, 900.0, yew),
  ]
  types = ForestTypes(measured, stand_map.stands)

  store = store_of(cells)
  map = CellMap { cells: store, stand_map, types, grid, min_points: 2 }
  layout = map.layout()
  expect layout.rows.flat_map(row => map.row_text(row, layout)).utf8_lossy() == plain_rows(map)
}
