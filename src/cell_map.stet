// Formats the map: CSV with a line for each cell, which a GIS can load as points.
//
// Each cell that has a point or is in a stand gets a line, from south to north and then west to
// east. map_file.stet saves them.
import ./canopy { Canopy, MinPoints, Reading, canopy_of, full_cover }
import ./canopy_range { is_outside }
import ./cell_store { CellStore }
import ./figures { put_bytes, put_centre, put_count, put_fixed, put_hundredths, wrote, wrote_field }
import ./forest_types { ForestTypes }
import ./grid { Bounds, Cell, Grid, Span }
import ./model { Model }
import ./sheet { csv_line }
import ./stands { Stand, StandMap }
import ./tally { Layer, Tally }

pub data CellMap {
  cells: read CellStore,
  stand_map: read StandMap,
  types: read ForestTypes,
  grid: Grid,
  min_points: MinPoints,
}

const first_columns: List<Text> = ["x", "y", "stand", "status", "points"]

// Every map begins with this, which is how an earlier one is known.
pub const opening: Text = first_columns.join(",") + ","

pub fn CellMap.header(self) -> Text {
  csv_line(first_columns + layer_columns("points") + canopy_columns() + @types.column("type"))
}

fn layer_columns(unit: Str) -> List<Text> { Layer.all.map(layer => "{layer.name}_{unit}") }

fn canopy_columns() -> List<Text> {
  layer_columns("percent")
    + ["cover_percent", "height_m", "spread_m", "skewness", "m3_per_ha", "outside_range"]
}

// What the lines of one stand have in common, or those of the cells in no stand.
data Label {
  name: Text,  // its field and a comma
  model: read Model,
  ending: Text,  // all that follows the mark
  is_in_stand: Bool,
}

fn CellMap.label_of(self, stand: Stand) -> Label {
  claim @types.are_named or result.ending == "\n"
  claim identical(result.model, @types.model_for(stand.forest_type))

  Label {
    name: csv_line([stand.name, ""]).trim_suffix("\n"),
    model: @types.model_for(stand.forest_type),
    ending: if @types.are_named {
      csv_line(["", @types.spelling(stand.forest_type)])
    } else {
      "\n"
    },
    is_in_stand: true,
  }
}

// The fields for the stand and the type are blank.
fn CellMap.label_outside_stands(self) -> Label {
  claim @types.are_named or result.ending == "\n"
  claim identical(result.model, @types.model_outside_stands())

  Label {
    name: ",",
    model: @types.model_outside_stands(),
    ending: if @types.are_named { ",\n" } else { "\n" },
    is_in_stand: false,
  }
}

// `rows` are those that may have a line.
pub type Layout {
  pub readonly rows: List<Int>,
  strips: List<Bounds>,
  stands: List<Label>,
  no_stand: Label,
}

pub fn CellMap.layout(self) -> Layout {
  strips = @cells.strips()
  var rows = @stand_map.rows()
  for band in strips.chunks_by(strip => strip.south) {
    for row in band[0].south..=band[0].north { rows.push(row) }
  }

  rows.sort()
  rows.dedup()
  stands = @stand_map.stands.map(stand => @label_of(stand))
  Layout { rows, strips, stands, no_stand: @label_outside_stands() }
}

// The first `size` bytes have been written, and the rest are room for more.
data Buffer { bytes: List<u8>, size: Size = 0 }

const typical_line_size = 128

// The lines for one row of cells.
pub fn CellMap.row_text(self, row: Int, layout: Layout) -> List<u8> {
  in_stands = @stand_map.in_row(row)
  cell_count = in_stands.sum(owned => owned.span.size())
  var out = Buffer { bytes: List.filled(cell_count * typical_line_size, u8(0)) }
  var column = Int.min_value()
  for owned in in_stands {
    @write_gap(Span { row, first: column, end: owned.span.first }, layout, edit out)
    @write_span(owned.span, layout.stands[owned.stand], edit out)
    column = owned.span.end
  }

  @write_gap(Span { row, first: column, end: Int.max_value() }, layout, edit out)
  out.bytes.truncate(out.size)
  take out.bytes
}

// Between stands, only the strips can have a cell that gets a line.
fn CellMap.write_gap(self, gap: Span, layout: Layout, edit out: Buffer) {
  if gap.first == gap.end { return }

  passed = layout.strips.partition_point(
    strip => strip.north < gap.row or (strip.south <= gap.row and strip.east < gap.first)
  )
  for strip in layout.strips[passed..] {
    if strip.south > gap.row or strip.west >= gap.end { break }
    span = Span { ..gap, first: max(gap.first, strip.west), end: min(gap.end, strip.east + 1) }
    @write_span(span, layout.no_stand, edit out)
  }
}

// A line has two floats, and its other figures take less room than a third would.
const line_room = 3 * figures.room

simd fn CellMap.write_span(self, span: Span, label: Label, edit out: Buffer) {
  // A line is made from its own cell's tally, and its label's model.
  claim before CellMap.write_line(_, cell, tally, used, _, ending, _) {
    span.has(cell)
      and tally == @cells.tally(cell)
      and identical(used, label.model)
      and ending == label.ending.bytes
  }

  var y = [u8(0); 32]
  y_size = put_centre(edit y, 0, @grid.centre(Cell { row: span.row, column: span.first }).y)
  shared = concat([y[..y_size], label.name])
  var reader = @cells.reader_at(Cell { row: span.row, column: span.first })
  for column in span.first..span.end {
    cell = Cell { row: span.row, column }
    tally = reader.tally(cell)
    if label.is_in_stand or tally.points() > 0 {
      @write_line(cell, tally, label.model, shared, label.ending, edit out)
    }
  }
}

// `shared` has the fields for y and the stand.
inline fn CellMap.write_line(
  self,
  cell: Cell,
  tally: Tally,
  model: Model,
  shared: [u8],
  ending: [u8],
  edit out: Buffer,
) {
  require out.size <= out.bytes.size

  // It leaves the earlier lines alone, and ends with the tally's fields and `ending`.
  claim old out.size <= out.size <= out.bytes.size
  claim out.bytes[..old out.size] == (old out.bytes)[..old out.size]
  claim out.bytes[..out.size].ends_with(ending)
  claim any from in old out.size..out.size - ending.size {
    @describes(out.bytes[from..out.size - ending.size], tally, model)
  }

  needed = out.size + shared.size + ending.size + line_room
  if out.bytes.size < needed { out.bytes.grow_to(needed + needed / 4, 0) }
  at = put_bytes(edit out.bytes, put_centre(edit out.bytes, out.size, @grid.centre(cell).x), shared)
  mark_end = @put_tally(edit out.bytes, at, tally, model)
  spec with_fields = out.bytes
  out.size = put_bytes(edit out.bytes, mark_end, ending)
  prove out.bytes[at..mark_end] == with_fields[at..mark_end]
}

// What a line has to say, from its status to its mark.
spec fn CellMap.describes(self, fields: [u8], tally: Tally, model: Model) -> Bool {
  opaque

  // A cell with too few points has its counts and nothing else: no cover, and no volume.
  if tally.points() < @min_points {
    return fields == "too_few_points," + counts_text(tally) + ",,,,,,,,,,,"
  }

  measured = canopy_of(tally, @min_points) else return false
  status = if 10 * tally.canopy_points() < tally.points() { "clearing," } else { "wooded," }
  fields.starts_with(status + counts_text(tally))
    and fields.ends_with(if is_outside(model.plots, measured) { ",yes" } else { ",no" })
}

spec fn counts_text(tally: Tally) -> [u8] {
  layers = tally.layers
  "{tally.points()},{layers[0]},{layers[1]},{layers[2]},{layers[3]},{layers[4]},{layers[5]},"
}

// Writes a line's fields from the status to the mark.
inline fn CellMap.put_tally(self, edit out: [u8], from: Size, tally: Tally, model: Model) -> Size {
  claim from < result <= out.size and out[..from] == (old out)[..from]
  claim @describes(out[from..result], tally, model)

  reading = canopy.read(tally, @min_points)
  status_end = match reading {
    :too_few_points => put_bytes(edit out, from, "too_few_points,")
    :clearing(_) => put_bytes(edit out, from, "clearing,")
    :wooded(_) => put_bytes(edit out, from, "wooded,")
  }

  counts_end = put_counts(edit out, status_end, tally)

  // The rest are blank for a cell with too few points, where a cover of 0 would read as a clearing.
  measured = reading.canopy() else return put_bytes(edit out, counts_end, ",,,,,,,,,,,")
  estimate = model.per_hectare(measured)
  at = put_measures(edit out, counts_end, tally, measured, estimate.amount)
  if estimate.is_marked { put_bytes(edit out, at, "yes") } else { put_bytes(edit out, at, "no") }
}

inline fn put_counts(edit out: [u8], from: Size, tally: Tally) -> Size {
  claim wrote(old out, out, from, result, counts_text(tally))

  var at = put_count(edit out, from, tally.points())
  for count in tally.layers { at = put_count(edit out, at, count) }
  at
}

inline fn put_measures(
  edit out: [u8],
  from: Size,
  tally: Tally,
  measured: Canopy,
  m3_per_ha: F64,
) -> Size {
  claim wrote_field(old out, out, from, result)

  (points, skewness) = (tally.points(), canopy.skewness(tally))
  var at = from
  for count in tally.layers {
    at = put_hundredths(edit out, at, count * full_cover / points)
  }

  at = put_hundredths(edit out, at, measured.cover)
  at = put_hundredths(edit out, at, measured.height)
  at = put_hundredths(edit out, at, measured.spread)
  at = if skewness is some(skew) {
    put_fixed(edit out, at, skew, 2)
  } else {
    put_bytes(edit out, at, ",")
  }

  put_fixed(edit out, at, m3_per_ha, 1)
}
