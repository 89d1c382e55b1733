// Writes a CSV file with a row for each map cell, which a GIS can load as points.
import csv
import ./canopy { MinPoints, Reading, hundredths_text }
import ./grid { Grid, metres_text }
import ./survey { Survey }
import ./tally { Layer, Tally }

// The rows go from south to north, and from west to east within that.
pub fn text(survey: Survey, grid: Grid, min_points: MinPoints) -> Text {
  var writer = csv.Writer.for_programs(',', line_ending: :lf)
  writer.write_row(["x", "y", "status", "points"] + layer_columns("points") + canopy_columns())
  for cell in survey.cells.keys().sorted_by(cell => (cell.row, cell.column)) {
    centre = grid.centre(cell)
    tally = survey.tally(cell)
    reading = canopy.read(tally, min_points)
    writer.write_row(
      [metres_text(centre.x), metres_text(centre.y), status(reading), "{tally.points()}"]
        + Layer.all.map(layer => "{tally.points_in(layer)}")
        + canopy_fields(tally, reading)
    )
  }

  writer.take_text()
}

fn status(reading: Reading) -> Text {
  match reading {
    :too_few_points => "too_few_points"
    :clearing(_) => "clearing"
    :wooded(_) => "wooded"
  }
}

fn layer_columns(unit: Str) -> List<Text> { Layer.all.map(layer => "{layer.name}_{unit}") }

fn canopy_columns() -> List<Text> {
  layer_columns("percent") + ["cover_percent", "height_m", "spread_m", "skewness"]
}

// These are blank for a cell with too few points, where a cover of 0 would read as a clearing.
fn canopy_fields(tally: Tally, reading: Reading) -> List<Text> {
  measured = reading.canopy() else return canopy_columns().map(_ => "")
  shares = Layer.all.map(layer => tally.points_in(layer) * canopy.full_cover / tally.points())
  (shares + [measured.cover, measured.height, measured.spread]).map(n => hundredths_text(n))
    + [canopy.skewness(tally).map(skew => skew.to_fixed(2)) else ""]
}
