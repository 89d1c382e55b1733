// Saves the map, and keeps it from destroying anything but an empty file or an earlier map.
import cli
import cores
import file_changes
import file_details
import io
import ./cell_map { CellMap }
import ./problem { LostOutput }

// Fails if saving a map at `path` would lose an input, the report or some other file.
pub fn refuse_losses(path: Path, inputs: [cli.File]) {
  for input in inputs {
    if io.is_same_file(path, input.path()) {
      fail cli.invalid("canopy", "--map names one of the inputs")
    }
  }

  // Saving the map makes a new file of that name, so the report would go to one that has no name.
  if is_ordinary(path) and is_file_of(path, "/dev/stdout") {
    fail cli.invalid("canopy", "--map names the file that the report is going to")
  }

  refuse_other_file(path)
}

pub fn save(map: CellMap, path: Path) {
  // A file may have been saved under the map's name while the points were read.
  refuse_other_file(path)
  write(map, path) catch cause { fail LostOutput { cause } }
}

fn refuse_other_file(path: Path) {
  found = io.stat(path) else return
  if found.kind is not :file or found.size == 0 or is_standard_stream(path) { return }

  if io.open(path).read_exact(0, cell_map.opening.size) != cell_map.opening.bytes {
    fail cli.invalid("canopy", "--map names a file that isn't an earlier map")
  }
}

fn write(map: CellMap, path: Path) {
  layout = map.layout()
  if is_ordinary(path) {
    // A Writer can go from core to core, so one writes a row while the others make theirs.
    file_changes.save_by_writer(path, (edit writer) => {
      writer.add(map.header())
      writer = cores.fold(
        layout.rows,
        :in_order,
        writer.take(),
        row => map.row_text(row, layout),
        (edit out, take text) => out.add(text),
      )
    })
  } else {
    io.save_or_print(path, add => {
      add(map.header())
      for rows in layout.rows.chunks(16) {
        for text in cores.map(rows, row => map.row_text(row, layout)) { add(text) }
      }
    })
  }
}

// Whether it's a file or a free name, and not a link, a pipe or a device. If that can't be told,
// then `save_or_print` is left to say what's wrong.
fn is_ordinary(path: Path) -> Bool {
  found = file_details.metadata(path, follow: false) catch _ { return false }
  found.map(details => details.kind is :file) else true
}

// Through a link to the file that a standard stream is going to, the map is added to that stream.
fn is_standard_stream(path: Path) -> Bool {
  not is_ordinary(path) and (is_file_of(path, "/dev/stdout") or is_file_of(path, "/dev/stderr"))
}

fn is_file_of(path: Path, stream: Path) -> Bool {
  io.is_same_file(path, stream) catch _ { false }
}
