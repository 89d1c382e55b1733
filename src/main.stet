// The command line, and the files that it names.
import cli
import io
import system
import ./assessment { Assessment }
import ./canopy { MinPoints }
import ./cell_map { CellMap }
import ./crowding { CoverPercent }
import ./forest_types { ForestTypes }
import ./grid { CellMetres, Grid }
import ./loading { Loaded }
import ./map_file
import ./plots { Plot }
import ./printout { Printout }
import ./problem { LostOutput, Problem }
import ./report
import ./stand_table
import ./stands { StandMap }
import ./survey { Summary, Survey, Tile }
import ./warnings

// Estimates timber volume by stand, from airborne laser points and measured plots.
data Options {
  points: PointFiles,
  plots: cli.File,                  // CSV with the columns plot, x, y, radius_m and m3_per_ha
  stands: cli.File,                 // CSV with the columns stand and wkt
  map: cli.File?,                   // also write each cell's figures to this CSV file
  types: Column?,                   // fit each forest type in this column of the plots and stands
  csv: Bool,                        // print the stand volumes as CSV, in place of the report
  cell_size: CellMetres = 20,       // the width of a map cell, in metres
  min_points: MinPoints = 100,      // a cell or a plot with fewer points isn't judged
  closed_cover: CoverPercent = 85,  // the percentage of cover at which crowns count as closed
}

type PointFiles = List<cli.File> where it.size > 0
type Column = Text where not it.is_blank(), "needs the name of a column"

Options is cli.Cli { points as "POINTS", types as "--types COLUMN" }

fn run(options: Options) {
  if options.map is some(file) {
    map_file.refuse_losses(file.path(), options.points + [options.plots, options.stands])
  }

  inputs = read_inputs(options)
  found = inputs.assess() catch problem { fail problem.at(options.plots.text()) }
  output = printout_of(found, inputs, options)

  // The map can then use the assessment's memory.
  types = found.into_types()
  if options.map is some(file) { map_file.save(inputs.map(types), file.path()) }

  // This comes last, so that a run whose map is refused or lost prints no volume and no warning.
  output.print()
}

data Inputs {
  grid: Grid,
  min_points: MinPoints,
  plots: List<Plot>,
  stand_map: StandMap,
  survey: Survey,
  summary: Summary,
  tiles: List<Tile>,
}

fn read_inputs(options: Options) -> Inputs {
  grid = Grid { metres: options.cell_size }
  type_column = options.types?.trim()
  measured = parse_file(options.plots, text => plots.parse(text, type_column))
  stand_map = parse_file(options.stands, text => stands.parse(text, grid, type_column))
  Loaded { survey, tiles } =
    take loading.read_survey(options.points, grid, measured.map(plot => plot.circle))
  summary = survey.summary()
  if summary.set_aside.impossible > summary.totals.points {
    fail Problem("most heights are impossible: they have to be in metres above the ground")
  }

  Inputs {
    grid,
    min_points: options.min_points,
    plots: measured,
    stand_map,
    survey,
    summary,
    tiles,
  }
}

fn parse_file<T: Owned>(file: cli.File, parse: fn(Str) -> T fails Problem) -> T {
  parse(io.read_text(file.path())) catch Problem(problem) { fail problem.at(file.text()) }
}

fn Inputs.assess(self) -> Assessment {
  assessment.assess(@survey, @plots, @stand_map, @grid, @min_points)
}

fn Inputs.map(self, types: ForestTypes) -> CellMap {
  CellMap {
    cells: @survey.cells,
    stand_map: @stand_map,
    types,
    grid: @grid,
    min_points: @min_points,
  }
}

fn printout_of(found: Assessment, inputs: Inputs, options: Options) -> Printout {
  if options.csv {
    Printout {
      text: stand_table.text(found),
      warnings: warnings.for_csv(inputs.summary, inputs.tiles, found),
    }
  } else {
    Printout { text: report.text(inputs.summary, inputs.tiles, found, options.closed_cover) }
  }
}

fn report_error(exit_code: u8, message: Str) -> u8 {
  io.report(exit_code, "canopy: {system.unquoted_line(message)}")
}

fn main() -> u8 {
  run(cli.read<Options>("canopy", reject_repeats: true)) catch e {
    return match e {
      Problem(problem) => report_error(1, problem.message)
      cli.Error(error) => cli.report(error)
      io.Error(error) => report_error(2, error.unquoted())
      LostOutput(lost) => report_error(3, "output was lost: {lost.cause.unquoted()}")
    }
  }

  0
}
