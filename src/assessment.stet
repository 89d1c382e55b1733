// Puts the survey, the plots and the stands together.
import parallel
import ./canopy { Canopy, MinPoints, canopy_of, full_cover }
import ./canopy_range { is_outside }
import ./cell_store { CellStore }
import ./forest_types { ForestType, ForestTypes, are_enough, plots_of }
import ./grid { Cell, Grid, Span }
import ./model { Estimate, Model }
import ./plots { Plot, PlotResult }
import ./stands { Stand, StandMap }
import ./survey { Survey }
import ./tally { max_height }

// A cell that has enough points, in 6 bytes.
pub type MeasuredCell {
  cover: u16 where it <= full_cover,
  height: u16 where it <= max_height,
  spread: u16 where it <= max_height,
}

pub fn MeasuredCell.new(measured: Canopy) -> MeasuredCell {
  claim result.canopy() == measured

  MeasuredCell {
    cover: u16(measured.cover),
    height: u16(measured.height),
    spread: u16(measured.spread),
  }
}

pub fn MeasuredCell.canopy(self) -> Canopy {
  Canopy { cover: @cover, height: @height, spread: @spread }
}

pub fn MeasuredCell.is_clearing(self) -> Bool { @canopy().is_clearing() }

pub data StandResult {
  stand: Stand,
  cells: List<MeasuredCell>,  // It leaves out those with too few points.
  spans: List<Span>,          // where those cells are, in the same order
  per_hectare: Estimate?,
  marked_cells: Size,
}

pub spec fn StandResult.is_half_measured(self) -> Bool {
  @cells.size > 0 and @cells.size >= @stand.cell_count - @cells.size
}

// The estimate is the mean over the measured cells. The others are taken to be like them, and not
// to be empty, but only if at least half are measured.
pub fn StandResult.new(
  stand: Stand,
  take cells: List<MeasuredCell>,
  take spans: List<Span>,
  model: Model,
) -> StandResult {
  claim identical(result.stand, stand) and result.cells == old cells
  claim result.marked_cells == result.cells.count(cell => is_outside(model.plots, cell.canopy()))
  claim result.has_estimate() == result.is_half_measured()
  claim if result.per_hectare is some(estimate) {
    estimate.is_marked == any cell in result.cells { is_outside(model.plots, cell.canopy()) }
  }

  estimates = cells.map(cell => model.per_hectare(cell.canopy()))
  per_hectare: Estimate? = if cells.is_empty() or 2 * cells.size < stand.cell_count {
    none
  } else {
    Estimate.total(estimates).times(1.0 / F64(cells.size))
  }

  StandResult {
    stand,
    cells,
    spans,
    per_hectare,
    marked_cells: estimates.count(estimate => estimate.is_marked),
  }
}

pub fn StandResult.has_estimate(self) -> Bool { @per_hectare is not none }

// Where `cells[at]` is.
pub fn StandResult.place(self, at: Size) -> Cell {
  var left = at
  for span in @spans {
    if left < span.size() { return Cell { row: span.row, column: span.first + left } }
    left -= span.size()
  }

  panic("the spans have every measured cell")
}

pub type Assessment {
  pub readonly grid: Grid,
  pub readonly plots: List<PlotResult>,
  pub readonly types: ForestTypes,
  pub readonly stands: List<StandResult>,
}
  claim @types.are_fitted_to(@plots)
  // No volume rests on more unmeasured cells than measured ones.
  claim every stand in @stands { stand.has_estimate() == stand.is_half_measured() }
  claim every stand in @stands { stand.marked_cells == stand.cells_outside(@types) }
  claim every stand in @stands {
    if stand.per_hectare is some(estimate) {
      estimate.is_marked == (stand.cells_outside(@types) > 0)
    }
  }

// How many of the stand's measured cells are outside its type's range.
pub spec fn StandResult.cells_outside(self, types: ForestTypes) -> Int {
  @cells.count(cell => is_outside(types.model_for(@stand.forest_type).plots, cell.canopy()))
}

// Only the claims call this. It isn't a `spec fn`, because the proofs of `measure` and
// `is_not_left_out` then run out of memory.
fn claimed_canopy(store: CellStore, row: Int, column: Int, min_points: MinPoints) -> Canopy? {
  canopy_of(store.tally(Cell { row, column }), min_points)
}

// The canopy of each cell that has enough points, from column `first` up to `end`.
spec fn canopies_along(store: CellStore, span: Span, end: Int, min_points: MinPoints) -> [Canopy] {
  range_list(span.first, end)
    .filter_map(column => claimed_canopy(store, span.row, column, min_points))
}

pub spec fn canopies_in(store: CellStore, spans: [Span], min_points: MinPoints) -> [Canopy] {
  spans.flat_map(span => canopies_along(store, span, span.end, min_points))
}

proof fn is_not_left_out(
  store: CellStore,
  map: StandMap,
  stand: Int,
  cell: Cell,
  min_points: MinPoints,
) {
  claim if map.has(stand, cell)
      and claimed_canopy(store, cell.row, cell.column, min_points) is some(found) {
    canopies_in(store, map.spans_of(stand), min_points).has(found)
  }

  if map.spans.first_where(owned => owned.stand == stand and owned.span.has(cell)) is some(owned)
      and claimed_canopy(store, cell.row, cell.column, min_points) is some(found) {
    prove map.spans_of(stand).has(owned.span)
    prove range_list(owned.span.first, owned.span.end)[cell.column - owned.span.first]
      == cell.column
    prove canopies_along(store, owned.span, owned.span.end, min_points).has(found)
  }
}

// Fails if too few of the plots can be used.
pub fn assess(
  survey: Survey,
  plots: [Plot],
  stand_map: StandMap,
  grid: Grid,
  min_points: MinPoints,
) -> Assessment {
  require plots.size == survey.plots.size

  // Every plot is listed, and the range is of just those that have enough points.
  claim if succeeds {
    result.plots.size == plots.size and every at, listed in result.plots {
      identical(listed.plot, plots[at])
        and listed.points == survey.plots[at].points()
        and listed.canopy == canopy_of(survey.plots[at], min_points)
    }
  }

  claim if succeeds {
    result.types.all_plots.plots == survey.plots.filter_map(tally => canopy_of(tally, min_points))
  }

  // Every stand is listed, with just those of its cells that have enough points, once each.
  claim if succeeds {
    result.stands.size == stand_map.stands.size and every at, listed in result.stands {
      identical(listed.stand, stand_map.stands[at])
        and listed.cells.map(cell => cell.canopy())
          == canopies_in(survey.cells, stand_map.spans_of(at), min_points)
    }
  }

  claim if succeeds { result.types.share_out(stand_map.stands) }

  // No stand's figure hides a cell that's unlike the plots.
  claim if succeeds {
    every at, listed in result.stands {
      every cell: Cell {
        if stand_map.has(at, cell)
            and claimed_canopy(survey.cells, cell.row, cell.column, min_points) is some(found)
            and is_outside(result.types.model_for(listed.stand.forest_type).plots, found) {
          listed.marked_cells > 0
            and if listed.is_half_measured() { listed.per_hectare?.is_marked == true }
        }
      }
    }
  }

  prove every at in 0..stand_map.stands.size {
    every cell: Cell {
      if stand_map.has(at, cell)
          and claimed_canopy(survey.cells, cell.row, cell.column, min_points) is some(found) {
        canopies_in(survey.cells, stand_map.spans_of(at), min_points).has(found)
      }
    }
  } by {
    is_not_left_out(survey.cells, stand_map, at, cell, min_points)
  }

  var results = List<PlotResult>()
  for next, plot in plots {
    invariant results.size == next and every at, listed in results {
      identical(listed.plot, plots[at])
        and listed.points == survey.plots[at].points()
        and listed.canopy == canopy_of(survey.plots[at], min_points)
    }

    invariant results.filter_map(listed => listed.sample()).map(sample => sample.canopy)
      == survey.plots[..next].filter_map(tally => canopy_of(tally, min_points))

    measured = canopy_of(survey.plots[next], min_points)
    results.push(PlotResult { plot, points: survey.plots[next].points(), canopy: measured })
  }

  spans = stand_map.spans_by_stand()
  Assessment(grid, results, stand_map.stands, at => measure(survey.cells, spans[at], min_points))
}

// `cells_of` gives the measured cells of the stand at a position in the list, and their spans.
// Fails if too few of the plots can be used.
pub fn Assessment.new(
  grid: Grid,
  take plots: List<PlotResult>,
  stands: [Stand],
  cells_of: pure fn(Size) -> (List<MeasuredCell>, List<Span>),
) -> Assessment {
  claim if succeeds {
    identical(result.plots, old plots) and result.types.share_out(stands)
  }

  types = ForestTypes(plots, stands)
  results = parallel.filled_by(stands.size, at => {
    (cells, spans) = cells_of(at)
    StandResult(stands[at], cells, spans, types.model_for(stands[at].forest_type))
  })

  Assessment { grid, plots, types, stands: results }
}

// Returns the cells that have enough points, and where they are. They keep the order of the spans,
// so the order of the points can't change a sum of floats, or a tie.
simd fn measure(
  store: CellStore,
  spans: [Span],
  min_points: MinPoints,
) -> (List<MeasuredCell>, List<Span>) {
  claim result.0.map(cell => cell.canopy()) == canopies_in(store, spans, min_points)

  var cells = List<MeasuredCell>(), places = List<Span>()
  for done, span in spans {
    invariant cells.map(cell => cell.canopy()) == canopies_in(store, spans[..done], min_points)

    var reader = store.reader_at(Cell { row: span.row, column: span.first })
    for column in span.first..span.end {
      invariant identical(reader.store, store)
      invariant cells.map(cell => cell.canopy())
        == canopies_in(store, spans[..done], min_points)
          + canopies_along(store, span, column, min_points)

      found = canopy_of(reader.tally(Cell { row: span.row, column }), min_points) else continue
      cells.push(MeasuredCell(found))
      if edit places.last() is some(last) and last.row == span.row and last.end == column {
        last.end += 1
      } else {
        places.push(Span { row: span.row, first: column, end: column + 1 })
      }
    }
  }

  cells.shrink_to_fit()
  places.shrink_to_fit()
  (cells, places)
}

// Keeps just the types, and frees the stands' cells.
pub fn Assessment.into_types(take self) -> ForestTypes { take @types }

pub fn Assessment.stands_of(self, forest_type: ForestType) -> List<read StandResult> {
  var stands = List<read StandResult>()
  for at in forest_type.stands { stands.push(@stands[at]) }
  stands
}

pub fn StandResult.volume(self) -> Estimate? {
  claim result?.is_marked == @per_hectare?.is_marked

  (try @per_hectare).times(@stand.hectares)
}

// The stands that have an estimate, taken together.
pub data Sum { hectares: F64, volume: Estimate }

// `stands` are positions in the list of stands.
pub fn Assessment.sum(self, stands: [Size]) -> Sum? {
  require every at in stands { at < @stands.size }
  claim (result is none) == every at in stands { not @stands[at].is_half_measured() }
  claim if result is some(sum) { sum.volume.is_marked == @is_any_outside(stands) }

  volumes = stands.filter_map(at => @stands[at].volume())
  if volumes.is_empty() { return none }

  hectares =
    stands.sum(at => if @stands[at].has_estimate() { @stands[at].stand.hectares } else { 0.0 })
  Sum { hectares, volume: Estimate.total(volumes) }
}

// Whether one of these stands has an estimate, and a cell that's outside its type's range.
pub spec fn Assessment.is_any_outside(self, stands: [Size]) -> Bool {
  any at in stands {
    at < @stands.size and @stands[at].is_half_measured() and @stands[at].cells_outside(@types) > 0
  }
}

// Nobody gets a plain figure that includes timber of a type for which they measured too few plots.
pub proof fn borrowing_is_marked(found: Assessment, at: Size, stands: [Size]) {
  require at < found.stands.size, every other in stands { other < found.stands.size }
  require not are_enough(plots_of(found.plots, found.stands[at].stand.forest_type?.lower_ascii()))
  require found.stands[at].has_estimate()
  claim found.stands[at].volume()?.is_marked == true
  claim if stands.has(at) { found.sum(stands)?.volume.is_marked == true }
  claim found.total()?.volume.is_marked == true

  spec stand = found.stands[at]
  prove found.types.model_for(stand.stand.forest_type).is_borrowed()
}

pub fn Assessment.total(self) -> Sum? {
  claim (result is none) == every stand in @stands { not stand.is_half_measured() }
  claim if result is some(sum) {
    sum.volume.is_marked
      == any stand in @stands { stand.is_half_measured() and stand.cells_outside(@types) > 0 }
  }

  @sum(List<Size>.filled_by(@stands.size, at => at))
}
