// Reads the CSV files that a forester keeps in a spreadsheet or exports from a GIS.
import csv
import ./problem { Problem }

// Passes on each row's fields in the order of `columns`, without spaces around them. The header may
// name the columns in any order or case, and may have others.
pub fn each_row(text: Str, columns: [Str], handle: fn([Text]) fails Problem) {
  {
    var reader = csv.named_reader(text, ',')
    reader.rename_columns(name => name.trim().lower_ascii())
    places = columns.map(column => {
      reader.names.find_where(name => name == column)
        else fail Problem("there's no column called {column}")
    })

    while reader.next() {
      fields = places.map(at => Text(reader.row[at].trim()))
      if fields.all(field => field.is_empty()) { continue }
      handle(fields) catch problem { fail problem.at("line {reader.line}") }
    }
  } catch csv.ParseError(error) {
    fail Problem(error.kind.message().text()).at("line {error.line}")
  }
}
