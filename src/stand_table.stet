// Lists the stand volumes as CSV, for a spreadsheet or a GIS.
import ./assessment { Assessment, StandResult }
import ./cell_map { csv_line }
import ./forest_types { ForestTypes }

pub fn text(found: Assessment) -> Text {
  var out = csv_line(columns(found.types))
  for stand in found.stands { out.add(csv_line(row(stand, found.types))) }
  out
}

fn columns(types: ForestTypes) -> List<Text> {
  var names: List<Text> = ["stand", "hectares", "m3_per_ha", "volume_m3", "note"]
  if types.are_named() { names.insert(1, "type") }
  names
}

fn row(stand: StandResult, types: ForestTypes) -> List<Text> {
  var fields: List<Text> = [
    stand.stand.name,
    stand.stand.hectares.to_fixed(2),
    stand.per_hectare.map(estimate => estimate.amount.to_fixed(1)) else "",
    stand.volume().map(estimate => estimate.amount.to_fixed(1)) else "",
    note(stand, types),
  ]
  if types.are_named() { fields.insert(1, types.spelling(stand.stand.forest_type)) }
  fields
}

// A spreadsheet would leave a figure with a * out of its sums, so the mark goes here.
fn note(stand: StandResult, types: ForestTypes) -> Str {
  estimate = stand.per_hectare else return "no estimate"
  if not estimate.is_marked { return "" }
  if types.model_for(stand.stand.forest_type).is_borrowed() {
    "borrowed fit"
  } else {
    "outside range"
  }
}
