// Puts the survey, the plots and the stands together.
import parallel
import ./canopy { Canopy, MinPoints, full_cover }
import ./canopy_range { is_outside }
import ./fit { Sample }
import ./grid { Cell, Grid, Span }
import ./model { Estimate, Model }
import ./plots { Plot }
import ./stands { Stand, StandMap }
import ./survey { Survey }
import ./tally { max_height }

// A plot with too few points has no canopy, and is left out of the model.
pub data PlotResult { plot: Plot, points: Int, canopy: Canopy? }

// A cell that has enough points, in 6 bytes.
pub type MeasuredCell {
  cover: u16 where it <= full_cover,
  height: u16 where it <= max_height,
  spread: u16 where it <= max_height,
}

pub fn MeasuredCell.new(measured: Canopy) -> MeasuredCell {
  claim result.canopy() == measured

  MeasuredCell {
    cover: u16(measured.cover),
    height: u16(measured.height),
    spread: u16(measured.spread),
  }
}

pub fn MeasuredCell.canopy(self) -> Canopy {
  Canopy { cover: @cover, height: @height, spread: @spread }
}

pub fn MeasuredCell.is_clearing(self) -> Bool { @canopy().is_clearing() }

pub data StandResult {
  stand: Stand,
  cells: List<MeasuredCell>,  // It leaves out those with too few points.
  spans: List<Span>,          // where those cells are, in the same order
  per_hectare: Estimate?,
  marked_cells: Size,
}

// The estimate is the mean over the measured cells. The others are taken to be like them, and not
// to be empty.
pub fn StandResult.new(
  stand: Stand,
  take cells: List<MeasuredCell>,
  take spans: List<Span>,
  model: Model,
) -> StandResult {
  claim (result.per_hectare is none) == result.cells.is_empty()
  claim if result.per_hectare is some(estimate) {
    estimate.is_marked == any cell in result.cells { is_outside(model.plots, cell.canopy()) }
  }

  estimates = cells.map(cell => model.per_hectare(cell.canopy()))
  per_hectare: Estimate? = if cells.is_empty() {
    none
  } else {
    Estimate.total(estimates).times(1.0 / F64(cells.size))
  }

  StandResult {
    stand,
    cells,
    spans,
    per_hectare,
    marked_cells: estimates.count(estimate => estimate.is_marked),
  }
}

// Where `cells[at]` is.
pub fn StandResult.place(self, at: Size) -> Cell {
  var left = at
  for span in @spans {
    if left < span.size() { return Cell { row: span.row, column: span.first + left } }
    left -= span.size()
  }

  panic("the spans have every measured cell")
}

pub type Assessment {
  pub readonly grid: Grid,
  pub readonly plots: List<PlotResult>,
  pub readonly model: Model,
  pub readonly stands: List<StandResult>,
}
  claim every stand in @stands { (stand.per_hectare is none) == stand.cells.is_empty() }
  claim every stand in @stands {
    if stand.per_hectare is some(estimate) {
      estimate.is_marked == any cell in stand.cells { is_outside(@model.plots, cell.canopy()) }
    }
  }

// Fails if too few of the plots can be used.
pub fn assess(
  survey: Survey,
  plots: [Plot],
  stand_map: StandMap,
  grid: Grid,
  min_points: MinPoints,
) -> Assessment {
  var results = List<PlotResult>(), samples = List<Sample>()
  for at, plot in plots {
    measured = canopy.read(survey.plots[at], min_points).canopy()
    results.push(PlotResult { plot, points: survey.plots[at].points(), canopy: measured })
    if measured is some(found) {
      samples.push(Sample { canopy: found, m3_per_ha: plot.m3_per_ha })
    }
  }

  spans = stand_map.spans_by_stand()
  Assessment(
    grid,
    results,
    Model(samples),
    stand_map.stands,
    at => measure(survey, spans[at], min_points),
  )
}

// `cells_of` gives the measured cells of the stand at a position in the list, and their spans.
pub fn Assessment.new(
  grid: Grid,
  take plots: List<PlotResult>,
  take model: Model,
  stands: [Stand],
  cells_of: pure fn(Size) -> (List<MeasuredCell>, List<Span>),
) -> Assessment {
  results = parallel.filled_by(stands.size, at => {
    (cells, spans) = cells_of(at)
    StandResult(stands[at], cells, spans, model)
  })

  Assessment { grid, plots, model, stands: results }
}

// Returns the cells that have enough points, and where they are. They keep the order of the spans,
// so the order of the points can't change a sum of floats, or a tie.
simd fn measure(
  survey: Survey,
  spans: [Span],
  min_points: MinPoints,
) -> (List<MeasuredCell>, List<Span>) {
  var cells = List<MeasuredCell>(), places = List<Span>()
  for span in spans {
    survey.cells.each_in(span, (cell, tally) => {
      if canopy.read(tally, min_points).canopy() is some(found) {
        cells.push(MeasuredCell(found))
        if edit places.last() is some(last) and last.row == cell.row and last.end == cell.column {
          last.end += 1
        } else {
          places.push(Span { row: cell.row, first: cell.column, end: cell.column + 1 })
        }
      }
    })
  }

  cells.shrink_to_fit()
  places.shrink_to_fit()
  (cells, places)
}

pub fn StandResult.volume(self) -> Estimate? {
  claim result?.is_marked == @per_hectare?.is_marked

  (try @per_hectare).times(@stand.hectares)
}

// The volume of all the stands that have an estimate.
pub fn Assessment.volume(self) -> Estimate? {
  claim (result is none) == every stand in @stands { stand.cells.is_empty() }
  claim if result is some(estimate) {
    estimate.is_marked == any stand in @stands {
      any cell in stand.cells { is_outside(@model.plots, cell.canopy()) }
    }
  }

  volumes = @stands.filter_map(stand => stand.volume())
  if volumes.is_empty() { none } else { Estimate.total(volumes) }
}
