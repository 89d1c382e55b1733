// The command line, and the files that it names.
import cli
import io
import system
import ./canopy { MinPoints }
import ./cell_map
import ./grid { CellMetres, Grid }
import ./loading
import ./problem { Problem }
import ./survey { Surveyor }

// Estimates timber volume by stand, from airborne laser points and measured plots.
data Options {
  points: PointFiles,
  map: cli.File?,               // also write each cell's figures to this CSV file
  cell_size: CellMetres = 20,   // the width of a map cell, in metres
  min_points: MinPoints = 100,  // a cell or a plot with fewer points isn't judged
}

type PointFiles = List<cli.File> where it.size > 0

Options is cli.Cli { points as "POINTS" }

type LostOutput { cause: io.Error }

fn run(options: Options) {
  refuse_overwriting_input(options)
  grid = Grid { metres: options.cell_size }
  survey = loading.read_survey(options.points, Surveyor(grid, []))
  {
    if options.map is some(file) {
      io.save_or_print(file.path(), add => add(cell_map.text(survey, grid, options.min_points)))
    }

    io.with_stdout(add => add("{survey.points()} points in {survey.cells.size} cells\n"))
  } catch cause {
    fail LostOutput { cause }
  }
}

fn refuse_overwriting_input(options: Options) {
  map = options.map else return
  for input in options.points {
    if io.is_same_file(map.path(), input.path()) {
      fail cli.invalid("canopy", "--map names one of the inputs")
    }
  }
}

fn report_error(exit_code: u8, message: Str) -> u8 {
  io.report(exit_code, "canopy: {system.unquoted_line(message)}")
}

fn main() -> u8 {
  run(cli.read<Options>("canopy")) catch e {
    return match e {
      Problem(problem) => report_error(1, problem.message)
      cli.Error(error) => cli.report(error)
      io.Error(error) => report_error(2, error.unquoted())
      LostOutput(lost) => report_error(3, "output was lost: {lost.cause.unquoted()}")
    }
  }

  0
}
