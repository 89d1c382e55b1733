// Reads the files of laser points, on all cores.
import cli
import cores
import io
import ./copies { refuse_copies }
import ./grid { Grid }
import ./las
import ./plots { Circle }
import ./points { Points, batch_size }
import ./problem { Problem }
import ./survey { Contents, Piece, Survey, Surveyor, Tile }
import ./text_reader { TextReader, padding }
import ./transpose

// The most bytes in one job.
const job_size = 40 << 20

// A job's window has room for about half as many cells as the job has points.
const bytes_per_window_cell = 64

// This many bytes stay in a core's cache between being read and being decoded.
const read_size = 1 << 18

// One core's share of the work: the lines that start in some of a text file's bytes, or some of a
// LAS file's records.
type Job = text(file: Size, size: Size, Part) | records(file: Size, las.Header, Part)

fn Job.file(self) -> Size {
  match self {
    :text(file, _, _) | :records(file, _, _) => file
  }
}

spec fn Job.part(self) -> Part {
  match self {
    :text(_, _, part) | :records(_, _, part) => part
  }
}

data Part { first: Size, end: Size }

fn Part.size(self) -> Size { @end - @first }

// The parts follow each other from 0 to `total`, with no gap and no overlap.
spec fn divide(parts: [Part], total: Int) -> Bool {
  (every n, part in parts {
    part.first < part.end and part.first == if n == 0 { 0 } else { parts[n - 1].end }
  }) and total == if parts.is_empty() { 0 } else { parts[parts.size - 1].end }
}

// Divides 0..total into the fewest equal parts that each have at most `limit`.
fn parts(total: Size, limit: Size) -> List<Part> {
  claim divide(result, total)

  if total == 0 { return [] }

  size = total.ceil_div(total.ceil_div(limit))
  List.filled_by(total.ceil_div(size), n => Part {
    first: n * size,
    end: min((n + 1) * size, total),
  })
}

pub data Loaded { survey: Survey, tiles: List<Tile> }

pub fn read_survey(files: [cli.File], grid: Grid, plots: [Circle]) -> Loaded {
  stats = files.map(file => io.open(file.path()).stat())
  refuse_repeats(files, stats)
  loaded = cores.fold(
    plan_jobs(files),
    :in_order,
    Loaded { survey: Survey(plots), tiles: files.map(file => Tile { name: file.text() }) },
    job => run(job, files, grid, plots),
    (edit whole, take done) => {
      whole.survey.add(done.piece)
      whole.tiles[done.file].contents.add(done.contents)
    },
  )

  refuse_copies(files, stats, loaded.tiles)
  refuse_changes(files, stats)
  loaded
}

data JobResult { file: Size, contents: Contents, piece: Piece }

fn run(job: Job, files: [cli.File], grid: Grid, plots: [Circle]) -> JobResult {
  bytes = match job {
    :text(_, _, part) => part.size()
    :records(_, header, part) => part.size() * header.record_size
  }

  var surveyor = Surveyor(grid, plots, bytes / bytes_per_window_cell)
  at = job.file()
  file = io.open(files[at].path())
  {
    match job {
      :text(_, size, part) => read_text(file, size, part, read_size, edit surveyor)
      :records(_, header, part) => read_records(file, header, part, edit surveyor)
    }
  } catch Problem(problem) {
    fail problem.at(files[at].text())
  }

  piece = surveyor.finish()
  JobResult { file: at, contents: piece.contents(), piece }
}

// A file that was named twice would have each of its points counted twice.
fn refuse_repeats(files: [cli.File], stats: [io.Stat]) {
  var names = Map<(Int, Int), Text>()
  for at, file in files {
    stat = stats[at]
    if names.get((stat.device, stat.inode)) is some(earlier) {
      fail Problem("it's the same file as {earlier}").at(file.text())
    }

    names[(stat.device, stat.inode)] = file.text()
  }
}

// Each job opens its file afresh, and goes by the header and size that were found before it.
fn refuse_changes(files: [cli.File], earlier: [io.Stat]) {
  for at, file in files {
    opened = io.open(file.path())
    if opened.stat() != earlier[at] { fail opened.error(:changed) }
  }
}

fn plan_jobs(files: [cli.File]) -> List<Job> {
  var jobs = List<Job>()
  for at, file in files {
    opened = io.open(file.path())
    size = opened.size()
    start = opened.read_exact(0, min(size, las.max_header_size)) else fail opened.error(:changed)
    jobs.append(jobs_for(at, start, size) catch problem { fail problem.at(file.text()) })
  }

  jobs
}

// `start` is as `las.read_header` takes it.
fn jobs_for(file: Size, start: [u8], size: Size) -> List<Job> {
  // Each byte of a text file is in just one job, and so is each record of a LAS file.
  claim if succeeds {
    divide(
      result.map(job => job.part()),
      if las.is_las(start) { las.read_header(start, size).count } else { size },
    )
  }

  if size == 0 { fail Problem("it's empty") }
  if not las.is_las(start) {
    return parts(size, job_size).map(part => Job.text(file, size, part))
  }

  header = las.read_header(start, size)
  parts(header.count, job_size / Int(header.record_size))
    .map(part => Job.records(file, header, part))
}

fn fill(file: io.File, at: Size, edit buffer: [u8]) {
  if file.read_at(at, edit buffer) < buffer.size { fail file.error(:changed) }
}

fn read_records(file: io.File, header: las.Header, part: Part, edit surveyor: Surveyor) {
  record_size = Int(header.record_size)
  per_read = max(read_size / (batch_size * record_size), 1) * batch_size
  var buffer = List.filled(min(per_read, part.size()) * record_size + transpose.span, u8(0))
  var points = Points()
  for at in part.first..part.end by per_read {
    count = min(per_read, part.end - at)
    fill(file, header.points_at + at * record_size, edit buffer[..count * record_size])
    header.refuse_zeros(buffer[..count * record_size])
    for done in 0..count by batch_size {
      header.decode(buffer[done * record_size..], min(batch_size, count - done), edit points)
      surveyor.add(points)
    }
  }
}

const byte_order_mark = [u8(0xef), 0xbb, 0xbf]

// Reads the lines that start in the part, `step` bytes at a time, or more if a line needs it.
fn read_text(file: io.File, file_size: Size, part: Part, step: Size, edit surveyor: Surveyor) {
  var at = line_start(file, part.first, part.end)
  if at == part.end { return }

  end = line_start(file, part.end, file_size)
  var reader = TextReader(), buffer = List<u8>(), room = step
  while at < end {
    size = min(room, end - at)
    buffer.grow_to(size + padding, 0)
    fill(file, at, edit buffer[..size])
    used = read_lines(
      edit reader,
      buffer,
      size,
      at == 0,
      at + size == end,
      edit surveyor,
    ) catch bad {
      fail bad.problem.at("line {line_number(file, at + bad.at)}")
    }

    if used == 0 { room *= 2 }
    at += used
  }

  reader.finish(points => surveyor.add(points))
}

// Reads whole lines from `buffer[..size]`, and returns how many bytes they took. A file's first
// line is read by itself, and so is a last line that has no ending.
fn read_lines(
  edit reader: TextReader,
  buffer: [u8],
  size: Size,
  is_first: Bool,
  is_last: Bool,
  edit surveyor: Surveyor,
) -> Size {
  text = buffer[..size]
  if not is_first and text.find_last('\n') is some(last) {
    reader.read(buffer, last + 1, points => surveyor.add(points))
    return last + 1
  }

  if not is_last and not text.has('\n') { return 0 }
  line = text[..min(text.find_or_end('\n') + 1, size)]
  unmarked = if is_first { line.strip_prefix(byte_order_mark) else line } else { line }
  reader.read_singly(unmarked, 0, is_first, points => surveyor.add(points))
  line.size
}

// Where the first line starts that's at or after `from`, or `limit` if none does before that.
fn line_start(file: io.File, from: Size, limit: Size) -> Size {
  if from == 0 { return 0 }

  var buffer = [u8(0); 4096]
  for at in from - 1..limit by buffer.size {
    size = min(buffer.size, limit - at)
    fill(file, at, edit buffer[..size])
    if buffer[..size].find('\n') is some(found) { return at + found + 1 }
  }

  limit
}

fn line_number(file: io.File, at: Size) -> Int {
  var number = 1
  file.read_with(max_bytes: at, chunk => { number += chunk.count(byte => byte == '\n') })
  number
}
