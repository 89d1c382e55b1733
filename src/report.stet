// Words the report.
import printf
import unicode
import ./advice
import ./assessment { Assessment, StandResult, Sum }
import ./canopy { Canopy }
import ./crowding { CoverPercent }
import ./forest_types { ForestType, ForestTypes }
import ./grid { metres_text }
import ./model { Model, min_plots }
import ./plots { PlotResult }
import ./survey { Summary, Tile }
import ./warnings

pub fn text(
  summary: Summary,
  tiles: [Tile],
  found: Assessment,
  closed_cover: CoverPercent,
) -> Text {
  [
    points_section(summary, tiles, found),
    plots_section(found),
    stands_section(found) + if found.types.are_named { "\n" + types_section(found) } else { "" },
    crowded_section(found, closed_cover),
    advice_section(found),
  ].join("\n")
}

fn points_section(summary: Summary, tiles: [Tile], found: Assessment) -> Text {
  var out = "{summary.totals.points.with_commas()} points in "
    + "{summary.totals.cells.with_commas()} cells of {found.grid.metres} m\n"
  out.add("Set aside: {summary.set_aside.noise.with_commas()} as noise, ")
  out.add("{summary.set_aside.impossible.with_commas()} with impossible heights\n")
  for warning in warnings.of_elevations(summary, tiles) { out.add("{warning}\n") }
  out
}

fn plots_section(found: Assessment) -> Text {
  header = Row {
    names: ["Plot"] + found.types.column("Type"),
    figures: ["Points", "Height", "Spread", "Cover", "Measured m3/ha", "Fitted "],
  }

  var out = "PLOTS\n" + table(header, found.plots.map(plot => plot_row(plot, found.types)))
  if found.types.are_named {
    for _, forest_type in found.types.by_key { out.add(type_lines(forest_type)) }
    out.add("All plots: ")
  }

  out + fit_lines(found.types.all_plots)
}

fn type_lines(forest_type: ForestType) -> Text {
  name = forest_type.name else panic("only a run with types has these lines")
  "{printf.replace_control_chars(name)}: "
    + if forest_type.model.is_borrowed() {
      "has {forest_type.usable_plots()} of the {min_plots} plots that it needs, so it borrows and is marked *\n"
    } else {
      fit_lines(forest_type.model)
    }
}

fn fit_lines(model: Model) -> Text {
  fit = model.fit
  "m3/ha = cover x ({fit.a.to_fixed(3)} x mean height + {fit.b.to_fixed(4)} x mean squared height)\n"
    + "Typical error for a plot that's left out of the fit: {model.error.to_fixed(0)} m3/ha\n"
}

fn plot_row(result: PlotResult, types: ForestTypes) -> Row {
  names = [result.plot.name] + types.column_for(result.plot.forest_type)
  points = result.points.with_commas()
  measured = result.plot.m3_per_ha.to_fixed(0).with_commas()
  found = result.canopy
    else return Row { names, figures: [points, "-", "-", "-", measured, "too few points "] }
  fitted = types.model_for(result.plot.forest_type).per_hectare(found).text()
  Row {
    names,
    figures: [points, metres(found.height), metres(found.spread), cover(found), measured, fitted],
  }
}

const stand_columns: List<Text> = [
  "Hectares", "m3/ha ", "Volume m3 ", "Outside range", "Clearing", "Too few points",
]

spec fn field(row: Row, column: Str) -> Str {
  at = stand_columns.find_where(name => name == column) else return ""
  row.figures.get(at) else ""
}

spec fn is_marked(row: Row, has_mark: Bool) -> Bool {
  field(row, "m3/ha ").ends_with("*") == has_mark
    and field(row, "Volume m3 ").ends_with("*") == has_mark
}

// Only a cell with enough points is among `result.cells`, so no other can count as a clearing.
spec fn shows(row: Row, result: StandResult, types: ForestTypes) -> Bool {
  (all, outside) = (result.stand.cell_count, result.cells_outside(types))
  row.names.first() == result.stand.name
    and row.names.size == (if types.are_named { 2 } else { 1 })
    and if all == 0 {
      field(row, "Volume m3 ") == "- " and field(row, "Clearing") == "-"
    } else {
      is_marked(row, result.is_half_measured() and outside > 0)
        and (if not result.is_half_measured() {
          field(row, "m3/ha ") == "- " and field(row, "Volume m3 ") == "- "
        })
        and is_share(field(row, "Outside range"), outside, all)
        and is_share(
          field(row, "Clearing"),
          result.cells.count(cell => cell.canopy().cover < 1000),
          all,
        )
        and is_share(field(row, "Too few points"), all - result.cells.size, all)
    }
}

fn stands_section(found: Assessment) -> Text {
  // Each stand has its row, and the total is marked if a stand in it has a cell outside the range.
  claim table.calls.size == 1
  claim before table(header, rows) {
    header.names.first() == "Stand"
      and header.figures == stand_columns
      and (every row in rows { row.names.size == header.names.size })
      and rows.size >= found.stands.size
      and (every at, stand in found.stands { shows(rows[at], stand, found.types) })
      and every row in rows[found.stands.size..] {
        is_marked(row, any stand in found.stands {
          stand.is_half_measured() and stand.cells_outside(found.types) > 0
        })
      }
  }

  var rows = List.filled_by(found.stands.size, at => stand_row(found, at))
  total = found.total()
  if total is some(sum) { rows.push(sum_row(["Total"] + found.types.column(""), sum)) }

  header = Row { names: ["Stand"] + found.types.column("Type"), figures: stand_columns }
  var out = "VOLUME BY STAND\n" + table(header, rows)
  if total is some(sum) and sum.volume.is_marked {
    out.add("* Includes canopy outside the range of the measured plots.\n")
  }

  if found.stands.any(stand => stand.has_estimate() and stand.cells.size < stand.stand.cell_count) {
    out.add("Cells with too few points are taken to be like the rest of their stand.\n")
  }

  if found.stands.any(stand => not stand.has_estimate()) {
    out.add("A stand needs half of its cells measured to have an estimate and be in the total.\n")
  }

  out
}

fn stand_row(found: Assessment, at: Size) -> Row {
  require at < found.stands.size
  claim shows(result, found.stands[at], found.types)

  stand = found.stands[at]
  names = [stand.stand.name] + found.types.column_for(stand.stand.forest_type)
  (area, all) = (hectares(stand.stand.hectares), stand.stand.cell_count)
  if all == 0 {
    return Row { names, figures: [area, "- ", "- ", "-", "-", "no cell fits"] }
  }

  Row {
    names,
    figures: [
      area,
      stand.per_hectare.map(estimate => estimate.text()) else "- ",
      stand.volume().map(estimate => estimate.text()) else "- ",
      share(stand.marked_cells, all),
      share(stand.cells.count(cell => cell.is_clearing()), all),
      share(all - stand.cells.size, all),
    ],
  }
}

fn sum_row(names: [Text], sum: Sum) -> Row {
  per_hectare = sum.volume.times(1.0 / sum.hectares)
  Row { names, figures: [hectares(sum.hectares), per_hectare.text(), sum.volume.text()] }
}

fn types_section(found: Assessment) -> Text {
  header = Row { names: ["Type"], figures: ["Hectares", "m3/ha ", "Volume m3 "] }
  var rows = List<Row>()
  for _, forest_type in found.types.by_key {
    if not forest_type.stands.is_empty() { rows.push(type_row(found, forest_type)) }
  }

  "VOLUME BY TYPE\n" + table(header, rows)
}

fn type_row(found: Assessment, forest_type: ForestType) -> Row {
  claim result.names.size == 1 and result.names[0] == forest_type.name and result.figures.size == 3
  claim result.figures[1].ends_with("*") == found.is_any_outside(forest_type.stands)
  claim result.figures[2].ends_with("*") == found.is_any_outside(forest_type.stands)

  names: List<Text> = [forest_type.name else panic("only a run with types has this table")]
  sum = found.sum(forest_type.stands)
    else return Row { names, figures: [hectares(0.0), "- ", "- "] }
  sum_row(names, sum)
}

fn crowded_section(found: Assessment, closed_cover: CoverPercent) -> Text {
  claim before table(_, rows) {
    every row in rows {
      any stand in found.stands {
        row.names == [stand.stand.name]
          and row.figures.size == 3
          and stand.is_half_measured()
          and row.figures[1].ends_with("*") == (stand.cells_outside(found.types) > 0)
      }
    }
  }

  header = Row { names: ["Stand"], figures: ["Hectares", "m3/ha ", "Closed"] }
  rows = crowding.crowded_stands(found.stands, closed_cover).map(crowded => {
    result = crowded.result
    estimate = result.per_hectare else panic("a crowded stand has an estimate")
    closed = share(crowded.closed_cells, result.cells.size)
    Row {
      names: [result.stand.name],
      figures: [hectares(result.stand.hectares), estimate.text(), closed],
    }
  })

  listing = if rows.is_empty() { "None.\n" } else { table(header, rows) }
  "CROWDED STANDS\n{listing}"
    + "Crowded: half or more of the measured cells have {closed_cover}% cover or more, "
    + "and are at least {metres(crowding.min_height)} high.\n"
}

const suggestion_count = 3

fn advice_section(found: Assessment) -> Text {
  header = Row {
    names: ["Stand"] + found.types.column("Type"),
    figures: ["x", "y", "Height", "Cover", "Why"],
  }

  rows = advice.suggest(found, suggestion_count).map(next => advice_row(next, found))
  "WHERE ANOTHER PLOT WOULD HELP MOST\n"
    + if rows.is_empty() { "No wooded cell is free for one.\n" } else { table(header, rows) }
}

fn advice_row(next: advice.Suggestion, found: Assessment) -> Row {
  (site, stand) = (next.site, found.stands[next.site.stand].stand)
  why = match next.reason {
    :widens_range(cells) =>
      "brings {hectares(F64(cells) * found.grid.cell_hectares())} ha into range"
    :fills_gap => "least like any plot"
    :lacks_plots => "needs more plots"
  }

  Row {
    names: [stand.name] + found.types.column_for(stand.forest_type),
    figures: [
      metres_text(site.centre.x),
      metres_text(site.centre.y),
      metres(site.canopy.height),
      cover(site.canopy),
      why,
    ],
  }
}

// A line of a table. Its names are aligned to the left, and its figures to the right.
data Row { names: List<Text>, figures: List<Text> }

fn table(header: Row, rows: [Row]) -> Text {
  alignments =
    header.names.map(_ => unicode.Align.left) + header.figures.map(_ => unicode.Align.right)
  lines = [header.names + header.figures] + rows.map(row => row.names + row.figures)
  aligned = unicode.format_table(lines, alignments)
  aligned.lines().map(line => "{line.trim_end()}\n").join("")
}

// The text is the nearest whole percentage, but rounding never turns some into none or all.
spec fn is_share(text: Str, part: Int, whole: Int) -> Bool {
  opaque

  if whole <= 0 { return false }
  if part > 0 and 200 * part < whole { return text == "<1%" }
  if part < whole and 200 * part >= 199 * whole { return text == ">99%" }
  text == "{(200 * part + whole) / (2 * whole)}%"
}

fn share(part: Int, whole: Int) -> Text {
  require 0 <= part <= whole, whole > 0
  claim is_share(result, part, whole)
  claim (result == "0%") == (part == 0) and (result == "100%") == (part == whole)

  percent = (200 * part + whole) / (2 * whole)
  if part > 0 and percent == 0 {
    "<1%"
  } else if part < whole and percent == 100 {
    ">99%"
  } else {
    "{percent}%"
  }
}

fn metres(centimetres: Int) -> Text { "{(F64(centimetres) / 100.0).to_fixed(1)} m" }

fn cover(measured: Canopy) -> Text { share(measured.cover, canopy.full_cover) }

fn hectares(area: F64) -> Text { area.to_fixed(2).with_commas() }

expect [0, 1, 5, 500, 999, 1000].map(part => share(part, 1000))
  == ["0%", "<1%", "1%", "50%", ">99%", "100%"]
