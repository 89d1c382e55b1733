// Reads and writes the CSV that a forester keeps in a spreadsheet or a GIS.
import csv
import parallel
import ./problem { Problem }

// The columns to read. The header may name them in any order or case, and may have others.
pub data Columns {
  names: [Str],
  forest_type: Str?,  // the column of types, if the run has them
}

// Its fields have no spaces around them.
pub type Row {
  pub readonly fields: List<Text>,  // in the order of `Columns.names`
  forest_type: Text?,
  line: Int,
}

// Returns the type as the row spells it, or none in a run without types. `subject` is what a row
// stands for, such as "plot".
pub fn Row.required_type(self, subject: Str) -> Text? {
  if @forest_type == "" { fail Problem("the {subject} has no type") }
  @forest_type
}

fn Row.is_empty(self) -> Bool {
  @fields.all(field => field.is_empty()) and (@forest_type?.is_empty() else true)
}

fn Row.locate(self, problem: Problem) -> Problem { problem.at("line {@line}") }

// Passes on each row that isn't empty.
pub fn each_row(text: Str, columns: Columns, handle: fn(Row) fails Problem) {
  read_rows(text, columns, (take row) => {
    handle(row) catch problem { fail row.locate(problem) }
  })
}

const rows_at_once = 64

// The same, for rows that are slow to read. `handle` also gets what `prepare` made of the row, on
// any core. It's still the first problem in the file that's reported.
pub fn each_prepared_row<T: Owned>(
  text: Str,
  columns: Columns,
  prepare: pure fn([Text]) -> T,
  handle: fn(Row, T) fails Problem,
) {
  var waiting = List<Row>(), stopped_by: Problem? = none
  read_rows(text, columns, (take row) => {
    waiting.push(row)
    if waiting.size == rows_at_once { pass_on(waiting.take(), prepare, handle) }
  }) catch problem {
    stopped_by = problem
  }

  pass_on(waiting, prepare, handle)
  if stopped_by is some(problem) { fail problem }
}

fn pass_on<T: Owned>(rows: [Row], prepare: pure fn([Text]) -> T, handle: fn(Row, T) fails Problem) {
  for at, prepared in parallel.map(rows, row => prepare(row.fields)) {
    handle(rows[at], prepared) catch problem { fail rows[at].locate(problem) }
  }
}

fn read_rows(text: Str, columns: Columns, handle: fn(take Row) fails Problem) {
  {
    var reader = csv.named_reader(text, ',')
    reader.rename_columns(name => name.trim().lower_ascii())
    places = columns.names.map(name => place_of(name, reader.names))
    type_place = columns.forest_type.map(name => place_of(name, reader.names))
    while reader.next() {
      row = Row {
        fields: places.map(at => Text(reader.row[at].trim())),
        forest_type: type_place.map(at => Text(reader.row[at].trim())),
        line: reader.line,
      }

      if not row.is_empty() { handle(row) }
    }
  } catch csv.ParseError(error) {
    fail Problem(error.kind.message().text()).at("line {error.line}")
  }
}

fn place_of(column: Str, header: [Text]) -> Size {
  header.find_where(name => name.equals_no_case_ascii(column))
    else fail Problem("there's no column called {column}")
}

pub fn csv_line(fields: [Text]) -> Text {
  var writer = csv.Writer.for_programs(',', line_ending: :lf)
  writer.write_row(fields)
  writer.take_text()
}
