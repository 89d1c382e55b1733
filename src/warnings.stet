// Words the warnings: of heights that may be elevations, and of plots with too few points.
import unicode
import ./assessment { Assessment }
import ./survey { Summary, Tile }

// The stand table has no room for these, so they're printed beside it. The report has those of
// elevations at its top, and names the plots in its table of them.
pub fn for_csv(summary: Summary, tiles: [Tile], found: Assessment) -> List<Text> {
  // No plot is left out of the fit without a word.
  claim every listed in found.plots {
    listed.sample() is not none or result.has(plot_warning(listed.plot.name))
  }

  of_elevations(summary, tiles) + found.plots
    .filter(result => result.canopy is none)
    .map(result => plot_warning(result.plot.name))
}

fn plot_warning(name: Text) -> Text {
  // A table alters a name's control characters, and this has to match the table of plots.
  shown = unicode.format_table([[name]], [])
  "Warning: plot {shown.trim_end()} has too few points, so it's left out of the fit."
}

pub fn of_elevations(summary: Summary, tiles: [Tile]) -> List<Text> {
  if is_hardly_any(summary.totals.ground_points, summary.totals.points) {
    return ["Warning: hardly any points are on the ground. Are the heights elevations?"]
  }

  var warnings = List<Text>()
  for tile in tiles {
    (kept, impossible) = (tile.contents.kept, tile.contents.set_aside.impossible)
    if is_hardly_any(kept.points_in(:ground), kept.points() + impossible) {
      warnings.push(
        "Warning: hardly any points of {tile.name} are on the ground. Are its heights elevations?"
      )
    }
  }

  warnings
}

fn is_hardly_any(part: Int, whole: Int) -> Bool { 100 * part < whole }
