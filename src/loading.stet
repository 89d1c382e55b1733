// Reads the files of laser points, on all cores.
import cli
import cores
import io
import ./points { Points, batch_size }
import ./problem { Problem }
import ./survey { Survey, Surveyor }
import ./xyz

// `blank` is a Surveyor that has had no points. Each core works on a copy of it.
pub fn read_survey(files: [cli.File], blank: Surveyor) -> Survey {
  refuse_repeats(files)
  cores.fold(
    files,
    :in_order,
    (copy blank).finish(),
    file => read_text(file.path(), blank) catch Problem(problem) { fail problem.at(file.text()) },
    (edit whole, take piece) => whole.add(piece),
  )
}

// A file that was named twice would have each of its points counted twice.
fn refuse_repeats(files: [cli.File]) {
  var names = Map<(Int, Int), Text>()
  for file in files {
    stat = io.open(file.path()).stat()
    if names.get((stat.device, stat.inode)) is some(earlier) {
      fail Problem("it's the same file as {earlier}").at(file.text())
    }

    names[(stat.device, stat.inode)] = file.text()
  }
}

fn read_text(path: Path, take surveyor: Surveyor) -> Survey {
  var points = Points(), line_number = 0
  io.open(path).each_line(line => {
    line_number += 1
    xyz.read_line(line, line_number == 1, edit points) catch problem {
      fail problem.at("line {line_number}")
    }

    if points.heights.size == batch_size {
      surveyor.add(points)
      points.clear()
    }
  })

  surveyor.add(points)
  surveyor.finish()
}
