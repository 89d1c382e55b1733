// Reads and writes the CSV that a forester keeps in a spreadsheet or a GIS.
import csv
import parallel
import ./problem { Problem }

// Passes on each row's fields in the order of `columns`, without spaces around them. The header may
// name the columns in any order or case, and may have others.
pub fn each_row(text: Str, columns: [Str], handle: fn([Text]) fails Problem) {
  read_rows(text, columns, (take row) => {
    handle(row.fields) catch problem { fail row.locate(problem) }
  })
}

// The columns to read, with the one for forest types last if there is one.
pub fn with_types(columns: [Str], type_column: Str?) -> List<Str> {
  var all = copy columns
  if type_column is some(column) { all.push(column) }
  all
}

data Row { line: Int, fields: List<Text> }

fn Row.locate(self, problem: Problem) -> Problem { problem.at("line {@line}") }

const rows_at_once = 64

// The same, for rows that are slow to read. `handle` also gets what `prepare` made of the row, on
// any core. It's still the first problem in the file that's reported.
pub fn each_prepared_row<T: Owned>(
  text: Str,
  columns: [Str],
  prepare: pure fn([Text]) -> T,
  handle: fn([Text], T) fails Problem,
) {
  var waiting = List<Row>(), stopped_by: Problem? = none
  read_rows(text, columns, (take row) => {
    waiting.push(row)
    if waiting.size == rows_at_once { pass_on(waiting.take(), prepare, handle) }
  }) catch problem {
    stopped_by = problem
  }

  pass_on(waiting, prepare, handle)
  if stopped_by is some(problem) { fail problem }
}

fn pass_on<T: Owned>(
  rows: [Row],
  prepare: pure fn([Text]) -> T,
  handle: fn([Text], T) fails Problem,
) {
  for at, prepared in parallel.map(rows, row => prepare(row.fields)) {
    handle(rows[at].fields, prepared) catch problem { fail rows[at].locate(problem) }
  }
}

fn read_rows(text: Str, columns: [Str], handle: fn(take Row) fails Problem) {
  {
    var reader = csv.named_reader(text, ',')
    reader.rename_columns(name => name.trim().lower_ascii())
    places = columns.map(column => {
      reader.names.find_where(name => name.equals_no_case_ascii(column))
        else fail Problem("there's no column called {column}")
    })

    while reader.next() {
      fields = places.map(at => Text(reader.row[at].trim()))
      if fields.all(field => field.is_empty()) { continue }
      handle(Row { line: reader.line, fields })
    }
  } catch csv.ParseError(error) {
    fail Problem(error.kind.message().text()).at("line {error.line}")
  }
}

pub fn csv_line(fields: [Text]) -> Text {
  var writer = csv.Writer.for_programs(',', line_ending: :lf)
  writer.write_row(fields)
  writer.take_text()
}
