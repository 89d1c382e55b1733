// Lists the stand volumes as CSV, for a spreadsheet or a GIS.
import ./assessment { Assessment, StandResult }
import ./forest_types { ForestTypes, are_enough, plots_of }
import ./sheet { csv_line }

pub fn text(found: Assessment) -> Text {
  var out = csv_line(columns(found.types))
  for fields in rows(found) { out.add(csv_line(fields)) }
  out
}

fn columns(types: ForestTypes) -> List<Text> {
  ["stand"] + types.column("type") + ["hectares", "m3_per_ha", "volume_m3", "note"]
}

// The row has the stand's own figures, each rounded from the unrounded one.
spec fn shows(fields: [Text], stand: StandResult, types: ForestTypes) -> Bool {
  at = if types.are_named { 2 } else { 1 }
  fields.size == at + 4
    and fields[0] == stand.stand.name
    and fields[at] == stand.stand.hectares.to_fixed(2)
    and if stand.is_half_measured() {
      stand.per_hectare is some(estimate)
        and fields[at + 1] == estimate.amount.to_fixed(1)
        and fields[at + 2] == (estimate.amount * stand.stand.hectares).to_fixed(1)
        and (fields[at + 3] != "") == (stand.cells_outside(types) > 0)
    } else {
      fields[at + 1] == "" and fields[at + 2] == "" and fields[at + 3] == "no estimate"
    }
}

fn rows(found: Assessment) -> List<List<Text>> {
  claim result.size == found.stands.size
  claim every at, stand in found.stands { shows(result[at], stand, found.types) }

  List.filled_by(found.stands.size, at => row(found, at))
}

fn row(found: Assessment, at: Size) -> List<Text> {
  require at < found.stands.size
  claim shows(result, found.stands[at], found.types)

  // Nobody prices timber of a type for which they measured too few plots, without being told.
  claim if found.stands[at].is_half_measured()
      and not are_enough(plots_of(found.plots, found.stands[at].stand.forest_type?.lower_ascii())) {
    result.last() == "borrowed fit"
  }

  (stand, types) = (found.stands[at], found.types)
  prove are_enough(plots_of(found.plots, stand.stand.forest_type?.lower_ascii()))
    or types.model_for(stand.stand.forest_type).is_borrowed()
  [stand.stand.name] + types.column_for(stand.stand.forest_type) + [
    stand.stand.hectares.to_fixed(2),
    stand.per_hectare.map(estimate => estimate.amount.to_fixed(1)) else "",
    stand.volume().map(estimate => estimate.amount.to_fixed(1)) else "",
    note(stand, types),
  ]
}

// A spreadsheet would leave a figure with a * out of its sums, so the mark goes here.
fn note(stand: StandResult, types: ForestTypes) -> Str {
  estimate = stand.per_hectare else return "no estimate"
  if not estimate.is_marked { return "" }
  if types.model_for(stand.stand.forest_type).is_borrowed() {
    "borrowed fit"
  } else {
    "outside range"
  }
}
