// Writes a CSV file with a row for each map cell, which a GIS can load as points.
import csv
import io
import ./assessment { Assessment }
import ./canopy { Reading, hundredths_text }
import ./grid { Cell, metres_text }
import ./model { Model }
import ./stands { StandMap }
import ./survey { Survey }
import ./tally { Layer, Tally }

// Each cell that has a point or is in a stand gets a row, from south to north and then west to
// east.
pub fn write(survey: Survey, stand_map: StandMap, found: Assessment, add: fn([u8]) fails io.Error) {
  var cells =
    survey.cells.occupied() + stand_map.cells().filter(cell => survey.tally(cell).points() == 0)
  cells.sort_by(cell => (cell.row, cell.column))

  var writer = csv.Writer.for_programs(',', line_ending: :lf)
  writer.write_row(
    ["x", "y", "stand", "status", "points"] + layer_columns("points") + canopy_columns()
  )
  for cell in cells {
    stand = stand_map.stand_of(cell).map(at => stand_map.stands[at].name) else ""
    writer.write_row(row(cell, stand, survey.tally(cell), found))
    if writer.pending_bytes() >= 1 << 16 { add(writer.take_text()) }
  }

  add(writer.take_text())
}

fn row(cell: Cell, stand: Str, tally: Tally, found: Assessment) -> List<Text> {
  centre = found.grid.centre(cell)
  reading = canopy.read(tally, found.min_points)
  [metres_text(centre.x), metres_text(centre.y), stand, status(reading), "{tally.points()}"]
    + Layer.all.map(layer => "{tally.points_in(layer)}")
    + canopy_fields(tally, reading, found.model)
}

fn status(reading: Reading) -> Text {
  match reading {
    :too_few_points => "too_few_points"
    :clearing(_) => "clearing"
    :wooded(_) => "wooded"
  }
}

fn layer_columns(unit: Str) -> List<Text> { Layer.all.map(layer => "{layer.name}_{unit}") }

fn canopy_columns() -> List<Text> {
  layer_columns("percent")
    + ["cover_percent", "height_m", "spread_m", "skewness", "m3_per_ha", "outside_range"]
}

// These are blank for a cell with too few points, where a cover of 0 would read as a clearing.
fn canopy_fields(tally: Tally, reading: Reading, model: Model) -> List<Text> {
  measured = reading.canopy() else return canopy_columns().map(_ => "")
  shares = Layer.all.map(layer => tally.points_in(layer) * canopy.full_cover / tally.points())
  estimate = model.per_hectare(measured)
  (shares + [measured.cover, measured.height, measured.spread]).map(n => hundredths_text(n)) + [
    canopy.skewness(tally).map(skew => skew.to_fixed(2)) else "",
    estimate.amount.to_fixed(1),
    if estimate.is_marked { "yes" } else { "no" },
  ]
}
