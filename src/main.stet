// The command line, and the files that it names.
import cli
import io
import system
import ./assessment
import ./canopy { MinPoints }
import ./cell_map { CellMap }
import ./crowding { CoverPercent }
import ./grid { CellMetres, Grid }
import ./loading { Loaded }
import ./map_file
import ./plots
import ./problem { LostOutput, Problem }
import ./report
import ./stand_table
import ./stands

// Estimates timber volume by stand, from airborne laser points and measured plots.
data Options {
  points: PointFiles,
  plots: cli.File,                  // CSV with the columns plot, x, y, radius_m and m3_per_ha
  stands: cli.File,                 // CSV with the columns stand and wkt
  map: cli.File?,                   // also write each cell's figures to this CSV file
  types: Column?,                   // fit each forest type in this column of the plots and stands
  csv: Bool,                        // print the stand volumes as CSV, in place of the report
  cell_size: CellMetres = 20,       // the width of a map cell, in metres
  min_points: MinPoints = 100,      // a cell or a plot with fewer points isn't judged
  closed_cover: CoverPercent = 85,  // the percentage of cover at which crowns count as closed
}

type PointFiles = List<cli.File> where it.size > 0
type Column = Text where not it.is_blank(), "needs the name of a column"

Options is cli.Cli { points as "POINTS", types as "--types COLUMN" }

fn run(options: Options) {
  if options.map is some(file) {
    map_file.refuse_losses(file.path(), options.points + [options.plots, options.stands])
  }

  grid = Grid { metres: options.cell_size }
  type_column = options.types?.trim()
  measured = parse_file(options.plots, text => plots.parse(text, type_column))
  stand_map = parse_file(options.stands, text => stands.parse(text, grid, type_column))
  Loaded { survey, tiles } =
    loading.read_survey(options.points, grid, measured.map(plot => plot.circle))
  summary = survey.summary()
  if summary.set_aside.impossible > summary.totals.points {
    fail Problem("most heights are impossible: they have to be in metres above the ground")
  }

  // The assessment is dropped here, which leaves its memory for writing the map.
  (text, warnings, types) = {
    found = assessment.assess(survey, measured, stand_map, grid, options.min_points)
    output = if options.csv {
      stand_table.text(found)
    } else {
      report.text(summary, tiles, found, options.closed_cover)
    }

    (output, report.warnings(summary, tiles, found), copy found.types)
  } catch problem {
    fail problem.at(options.plots.text())
  }

  if options.map is some(file) {
    map = CellMap { cells: survey.cells, stand_map, types, grid, min_points: options.min_points }
    map_file.save(map, file.path())
  }

  {
    if options.csv {
      for warning in warnings { io.print_error(warning) }
    }

    io.with_stdout(add => add(text))
  } catch cause {
    fail LostOutput { cause }
  }
}

fn parse_file<T: Owned>(file: cli.File, parse: fn(Str) -> T fails Problem) -> T {
  parse(io.read_text(file.path())) catch Problem(problem) { fail problem.at(file.text()) }
}

fn report_error(exit_code: u8, message: Str) -> u8 {
  io.report(exit_code, "canopy: {system.unquoted_line(message)}")
}

fn main() -> u8 {
  run(cli.read<Options>("canopy", reject_repeats: true)) catch e {
    return match e {
      Problem(problem) => report_error(1, problem.message)
      cli.Error(error) => cli.report(error)
      io.Error(error) => report_error(2, error.unquoted())
      LostOutput(lost) => report_error(3, "output was lost: {lost.cause.unquoted()}")
    }
  }

  0
}
