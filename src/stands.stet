// The map of stands, and which stand each cell belongs to.
import ./grid { Cell, Grid, Span }
import ./problem { Problem }
import ./sheet
import ./wkt

pub data Stand { name: Text, hectares: F64, cell_count: Int }

// `stand` is a position in the list of stands.
pub data StandSpan { span: Span, stand: Size }

pub type StandMap {
  pub readonly stands: List<Stand>,
  spans: List<StandSpan>,  // sorted by row and then column, and none overlaps another
}

type Ground = enclosed(spans: List<Span>, hectares: F64) | refused(Problem)

fn read_ground(shape: Str, grid: Grid) -> Ground {
  outline = wkt.parse(shape) catch problem { return :refused(problem) }
  spans = outline.spans(grid) catch problem { return :refused(problem) }
  :enclosed(spans, outline.hectares())
}

pub fn parse(text: Str, grid: Grid) -> StandMap {
  var stands = List<Stand>(), spans = List<StandSpan>(), names = Set<Text>()
  sheet.each_prepared_row(
    text,
    ["stand", "wkt"],
    fields => read_ground(fields[1], grid),
    (fields, ground) => {
      name = fields[0]
      if name.is_empty() { fail Problem("the stand has no name") }
      if names.has(name) { fail Problem("stand {name} is listed twice") }
      names.add(name)

      match ground {
        :refused(problem) => fail problem
        :enclosed(inside, hectares) => {
          if hectares <= 0.0 { fail Problem("stand {name} has no area") }
          for span in inside { spans.push(StandSpan { span, stand: stands.size }) }
          stands.push(Stand { name, hectares, cell_count: inside.sum(span => span.size()) })
        }
      }
    },
  )

  if stands.is_empty() { fail Problem("there are no stands") }

  spans.sort_by(owned => (owned.span.row, owned.span.first))
  refuse_overlaps(stands, spans, grid)
  spans.shrink_to_fit()
  StandMap { stands, spans }
}

// The timber on ground that's in two stands would be counted twice.
fn refuse_overlaps(stands: [Stand], spans: [StandSpan], grid: Grid) {
  for at in 1..spans.size {
    (west, east) = (spans[at - 1], spans[at])
    if west.span.row == east.span.row and east.span.first < west.span.end {
      centre = grid.centre(Cell { row: east.span.row, column: east.span.first })
      names = "{stands[west.stand].name} and {stands[east.stand].name}"
      fail Problem("stands {names} overlap at {centre.text()}")
    }
  }
}

// The rows that have a cell in a stand, from south to north.
pub fn StandMap.rows(self) -> List<Int> {
  @spans.chunks_by(owned => owned.span.row).map(row => row[0].span.row)
}

// The stands' cells in one row, from west to east.
pub fn StandMap.in_row(self, row: Int) -> [StandSpan] {
  rest = @spans[@spans.partition_point(owned => owned.span.row < row)..]
  rest[..rest.partition_point(owned => owned.span.row == row)]
}

// Each stand's cells, from south to north and then west to east.
pub fn StandMap.spans_by_stand(self) -> List<List<Span>> {
  var lists = @stands.map(_ => List<Span>())
  for owned in @spans { lists[owned.stand].push(owned.span) }
  lists
}
