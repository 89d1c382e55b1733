// The command line, and the files that it names.
import cli
import io
import system
import ./grid { CellMetres, Grid }
import ./loading
import ./problem { Problem }
import ./survey { Surveyor }

// Estimates timber volume by stand, from airborne laser points and measured plots.
data Options {
  points: PointFiles,
  cell_size: CellMetres = 20,  // the width of a map cell, in metres
}

type PointFiles = List<cli.File> where it.size > 0

Options is cli.Cli { points as "POINTS" }

fn run(options: Options) -> Text {
  grid = Grid { metres: options.cell_size }
  survey = loading.read_survey(options.points, Surveyor(grid))
  "{survey.points()} points in {survey.cells.size} cells\n"
}

fn report_error(exit_code: u8, message: Str) -> u8 {
  io.report(exit_code, "canopy: {system.unquoted_line(message)}")
}

fn main() -> u8 {
  options = cli.read<Options>("canopy") catch e { return cli.report(e) }
  text = run(options) catch e {
    return match e {
      Problem(problem) => report_error(1, problem.message)
      io.Error(error) => report_error(2, error.unquoted())
    }
  }

  io.with_stdout(add => add(text)) catch e { return report_error(3, "output was lost: {e}") }
  0
}
