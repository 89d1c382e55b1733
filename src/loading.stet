// Reads the files of laser points, on all cores.
import cli
import cores
import io
import ./grid { Grid }
import ./plots { Circle }
import ./las
import ./points { Points, batch_size }
import ./problem { Problem }
import ./survey { Survey, Surveyor }
import ./transpose
import ./xyz

const job_size = 1 << 22

// This many bytes stay in a core's cache between being read and being decoded.
const read_size = 1 << 18

// One core's share of the work: a whole text file, or some of a LAS file's records.
type Job = text(file: Size) | records(file: Size, las.Header, first: Size, end: Size)

pub fn read_survey(files: [cli.File], grid: Grid, plots: [Circle]) -> Survey {
  refuse_repeats(files)
  blank = Surveyor(grid, plots, job_size / 2)
  cores.fold(
    plan_jobs(files),
    :in_order,
    (copy blank).finish(),
    job => match job {
      :text(at) => read_text(files[at], blank)
      :records(at, header, first, end) => read_records(files[at], header, first, end, blank)
    },
    (edit whole, take piece) => whole.add(piece),
  )
}

// A file that was named twice would have each of its points counted twice.
fn refuse_repeats(files: [cli.File]) {
  var names = Map<(Int, Int), Text>()
  for file in files {
    stat = io.open(file.path()).stat()
    if names.get((stat.device, stat.inode)) is some(earlier) {
      fail Problem("it's the same file as {earlier}").at(file.text())
    }

    names[(stat.device, stat.inode)] = file.text()
  }
}

fn plan_jobs(files: [cli.File]) -> List<Job> {
  var jobs = List<Job>()
  for at, file in files {
    opened = io.open(file.path())
    size = opened.size()
    start = opened.read_exact(0, min(size, las.max_header_size)) else fail opened.error(:changed)
    if size == 0 { fail Problem("it's empty").at(file.text()) }
    if not las.is_las(start) {
      jobs.push(:text(at))
      continue
    }

    header = las.read_header(start, size) catch problem { fail problem.at(file.text()) }
    for first in 0..header.count by job_size {
      jobs.push(:records(at, header, first, min(first + job_size, header.count)))
    }
  }

  jobs
}

fn read_records(
  file: cli.File,
  header: las.Header,
  first: Size,
  end: Size,
  take surveyor: Surveyor,
) -> Survey {
  opened = io.open(file.path())
  per_read = max(read_size / (batch_size * Int(header.record_size)), 1) * batch_size
  var buffer = List.filled(min(per_read, end - first) * header.record_size + transpose.span, u8(0))
  var points = Points()
  for at in first..end by per_read {
    count = min(per_read, end - at)
    size = count * header.record_size
    if opened.read_at(header.points_at + at * header.record_size, edit buffer[..size]) < size {
      fail opened.error(:changed)
    }

    for done in 0..count by batch_size {
      header.decode(buffer[done * header.record_size..], min(batch_size, count - done), edit points)
      surveyor.add(points)
    }
  }

  surveyor.finish()
}

fn read_text(file: cli.File, take surveyor: Surveyor) -> Survey {
  var points = Points(), line_number = 0
  io.open(file.path()).each_line(line => {
    line_number += 1
    xyz.read_line(line, line_number == 1, edit points) catch problem {
      fail problem.at("line {line_number}").at(file.text())
    }

    if points.is_full() {
      surveyor.add(points)
      points.clear()
    }
  })

  surveyor.add(points)
  surveyor.finish()
}
