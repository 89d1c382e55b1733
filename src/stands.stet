// The map of stands, and which stand each cell belongs to.
import ./grid { Cell, Grid, Span }
import ./outline { max_kilometres }
import ./problem { Problem }
import ./sheet { Columns }
import ./wkt

// The type is as its row spells it, and is none in a run without types.
pub data Stand { name: Text, hectares: F64, cell_count: Int = 0, forest_type: Text? = none }

// `stand` is a position in the list of stands.
pub data StandSpan { span: Span, stand: Size }

pub type StandMap { pub readonly stands: List<Stand>, pub readonly spans: List<StandSpan> }
  claim are_apart(@spans)
  claim every at, stand in @stands { stand.cell_count == cells_in(@spans, at) }

// They go by row and then by column, and none overlaps another.
spec fn are_apart(spans: [StandSpan]) -> Bool {
  every later in 0..spans.size {
    every earlier in 0..later { spans[earlier].span.is_before(spans[later].span) }
  }
}

spec fn cells_in(spans: [StandSpan], stand: Int) -> Int {
  spans.sum(owned => if owned.stand == stand { owned.span.end - owned.span.first } else { 0 })
}

pub spec fn StandMap.has(self, stand: Int, cell: Cell) -> Bool {
  any owned in @spans { owned.stand == stand and owned.span.has(cell) }
}

pub spec fn StandMap.spans_of(self, stand: Int) -> [Span] {
  @spans.filter(owned => owned.stand == stand).map(owned => owned.span)
}

// No cell is in two stands, or twice in one.
pub proof fn no_cell_is_shared(map: StandMap, cell: Cell, a: Size, b: Size) {
  require a < map.spans.size, b < map.spans.size
  claim if map.spans[a].span.has(cell) and map.spans[b].span.has(cell) { a == b }
}

type Ground = enclosed(spans: List<Span>, fringe: List<Cell>, hectares: F64) | refused(Problem)

fn read_ground(name: Str, shape: Str, grid: Grid) -> Ground {
  outline = wkt.parse(shape) catch problem { return :refused(problem) }
  if outline.is_too_long() {
    return :refused(Problem("stand {name} spans over {max_kilometres} km"))
  }

  spans = outline.spans(grid) catch problem { return :refused(problem) }
  :enclosed(spans, outline.fringe(grid), outline.hectares())
}

pub fn parse(text: Str, grid: Grid, type_column: Str? = none) -> StandMap {
  var stands = List<Stand>(), spans = List<StandSpan>(), names = Set<Text>()
  var taken = Set<Cell>()
  sheet.each_prepared_row(
    text,
    Columns { names: ["stand", "wkt"], forest_type: type_column },
    fields => read_ground(fields[0], fields[1], grid),
    (row, ground) => {
      name = row.fields[0]
      if name.is_empty() { fail Problem("the stand has no name") }
      forest_type = row.required_type("stand")
      if names.has(name) { fail Problem("stand {name} is listed twice") }
      names.add(name)

      match ground {
        :refused(problem) => fail problem
        :enclosed(inside, fringe, hectares) => {
          if hectares <= 0.0 { fail Problem("stand {name} has no area") }
          for span in take_cells(inside, fringe, edit taken) {
            spans.push(StandSpan { span, stand: stands.size })
          }

          stands.push(Stand { name, hectares, forest_type })
        }
      }
    },
  )

  if stands.is_empty() { fail Problem("there are no stands") }
  StandMap(stands, spans, grid)
}

// Returns a stand's spans, without the cells of its fringe that are `taken` by an earlier stand's
// fringe. A cell that's further inside either stand stays in both, and is refused as an overlap.
fn take_cells(inside: [Span], fringe: [Cell], edit taken: Set<Cell>) -> List<Span> {
  var kept = List<Span>()
  for span in inside {
    var rest = span
    passed = fringe.partition_point(cell => (cell.row, cell.column) < (span.row, span.first))
    for cell in fringe[passed..] {
      if cell.row != span.row or cell.column >= span.end { break }
      if taken.has(cell) {
        kept.push(Span { ..rest, end: cell.column })
        rest.first = cell.column + 1
      } else {
        taken.add(cell)
      }
    }

    kept.push(rest)
  }

  kept.filter(span => span.size() > 0)
}

// Counts each stand's cells, and fails if two stands share one.
fn StandMap.new(take stands: List<Stand>, take spans: List<StandSpan>, grid: Grid) -> StandMap {
  spans.sort_by(owned => (owned.span.row, owned.span.first))
  refuse_overlaps(stands, spans, grid)
  spans.shrink_to_fit()
  for edit stand in stands { stand.cell_count = 0 }
  for done, owned in spans {
    invariant every at, stand in stands { stand.cell_count == cells_in(spans[..done], at) }

    stands[owned.stand].cell_count += owned.span.size()
  }

  StandMap { stands, spans }
}

// The timber on ground that's in two stands would be counted twice.
fn refuse_overlaps(stands: [Stand], spans: [StandSpan], grid: Grid) {
  proved require every later in 0..spans.size {
    every earlier in 0..later {
      (spans[earlier].span.row, spans[earlier].span.first)
        <= (spans[later].span.row, spans[later].span.first)
    }
  }

  claim if succeeds { are_apart(spans) }

  for at in 1..spans.size {
    (west, east) = (spans[at - 1], spans[at])
    if west.span.row == east.span.row and east.span.first < west.span.end {
      centre = grid.centre(Cell { row: east.span.row, column: east.span.first })
      names = "{stands[west.stand].name} and {stands[east.stand].name}"
      fail Problem("stands {names} overlap at {centre.text()}")
    }
  }
}

// The rows that have a cell in a stand, from south to north.
pub fn StandMap.rows(self) -> List<Int> {
  @spans.chunks_by(owned => owned.span.row).map(row => row[0].span.row)
}

// The stands' cells in one row, from west to east.
pub fn StandMap.in_row(self, row: Int) -> [StandSpan] {
  rest = @spans[@spans.partition_point(owned => owned.span.row < row)..]
  rest[..rest.partition_point(owned => owned.span.row == row)]
}

// Each stand's cells, from south to north and then west to east.
pub fn StandMap.spans_by_stand(self) -> List<List<Span>> {
  claim result.size == @stands.size and every at, spans in result { spans == @spans_of(at) }

  var lists = @stands.map(_ => List<Span>())
  for owned in @spans { lists[owned.stand].push(owned.span) }
  lists
}
