// Puts the survey, the plots and the stands together.
import ./canopy { Canopy, MinPoints }
import ./canopy_range { is_outside }
import ./fit { Sample }
import ./grid { Cell, Grid }
import ./model { Estimate, Model }
import ./plots { Plot }
import ./stands { Stand, StandMap }
import ./survey { Survey }

// A plot with too few points has no canopy, and is left out of the model.
pub data PlotResult { plot: Plot, points: Int, canopy: Canopy? }

// A cell that has enough points.
pub data MeasuredCell { cell: Cell, canopy: Canopy, is_clearing: Bool }

// `cells` leaves out those with too few points.
pub data StandResult { stand: Stand, cells: List<MeasuredCell> }

pub data Assessment {
  grid: Grid,
  min_points: MinPoints,
  plots: List<PlotResult>,
  model: Model,
  stands: List<StandResult>,
}

// Fails if too few of the plots can be used.
pub fn assess(
  survey: Survey,
  plots: [Plot],
  stand_map: StandMap,
  grid: Grid,
  min_points: MinPoints,
) -> Assessment {
  var results = List<PlotResult>(), samples = List<Sample>()
  for at, plot in plots {
    measured = canopy.read(survey.plots[at], min_points).canopy()
    results.push(PlotResult { plot, points: survey.plots[at].points(), canopy: measured })
    if measured is some(found) {
      samples.push(Sample { canopy: found, m3_per_ha: plot.m3_per_ha })
    }
  }

  // The cells are sorted so that the order of the points can't change a sum of floats, or a tie.
  var stands = stand_map.stands.map(stand => StandResult { stand, cells: [] })
  for cell in survey.cells.occupied().sorted_by(cell => (cell.row, cell.column)) {
    at = stand_map.stand_of(cell) else continue
    reading = canopy.read(survey.tally(cell), min_points)
    found = reading.canopy() else continue
    stands[at].cells.push(MeasuredCell {
      cell,
      canopy: found,
      is_clearing: reading is :clearing(_),
    })
  }

  Assessment { grid, min_points, plots: results, model: Model(samples), stands }
}

// The mean over the measured cells. The others are taken to be like them, and not to be empty.
pub fn StandResult.per_hectare(self, model: Model) -> Estimate? {
  claim (result is none) == @cells.is_empty()
  claim if result is some(estimate) {
    estimate.is_marked == any cell in @cells { is_outside(model.plots, cell.canopy) }
  }

  if @cells.is_empty() { return none }
  Estimate.total(@cells.map(cell => model.per_hectare(cell.canopy))).times(1.0 / F64(@cells.size))
}

pub fn StandResult.volume(self, model: Model) -> Estimate? {
  claim (result is none) == @cells.is_empty()
  claim if result is some(estimate) {
    estimate.is_marked == any cell in @cells { is_outside(model.plots, cell.canopy) }
  }

  (try @per_hectare(model)).times(@stand.hectares)
}

// The volume of all the stands that have an estimate.
pub fn Assessment.volume(self) -> Estimate? {
  claim (result is none) == every stand in @stands { stand.cells.is_empty() }
  claim if result is some(estimate) {
    estimate.is_marked == any stand in @stands {
      any cell in stand.cells { is_outside(@model.plots, cell.canopy) }
    }
  }

  volumes = @stands.filter_map(stand => stand.volume(@model))
  if volumes.is_empty() { none } else { Estimate.total(volumes) }
}
