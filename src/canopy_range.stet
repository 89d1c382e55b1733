// The range of canopy that the plots cover. Beyond it, the model is only guessing.
import ./canopy { Canopy }

// The moments are the two terms of the model. They catch a canopy that's as tall as one plot and
// as dense as another, and so is heavier than any.
pub type Measure = cover | height | spread | first_moment | second_moment

pub fn Measure.of(self, canopy: Canopy) -> Int {
  match self {
    :cover => canopy.cover
    :height => canopy.height
    :spread => canopy.spread
    :first_moment => canopy.cover * canopy.height
    :second_moment => canopy.cover * (canopy.height * canopy.height + canopy.spread * canopy.spread)
  }
}

// In some measure, the canopy is below every plot or above every plot.
pub spec fn is_outside(plots: [Canopy], canopy: Canopy) -> Bool {
  any measure: Measure {
    (every plot in plots { measure.of(canopy) < measure.of(plot) })
      or (every plot in plots { measure.of(canopy) > measure.of(plot) })
  }
}

pub data Interval { low: Int, high: Int }

// There's an interval for each Measure.
pub data CanopyRange { intervals: [Interval; 5] }

pub spec fn CanopyRange.is_range_of(self, plots: [Canopy]) -> Bool {
  every measure: Measure { @intervals[Int(measure)].is_range_of(plots, measure) }
}

pub spec fn Interval.is_range_of(self, plots: [Canopy], measure: Measure) -> Bool {
  (every plot in plots { @low <= measure.of(plot) <= @high })
    and (any plot in plots { measure.of(plot) == @low })
    and (any plot in plots { measure.of(plot) == @high })
}

pub fn CanopyRange.of(plots: [Canopy]) -> CanopyRange {
  require plots.size > 0
  claim result.is_range_of(plots)

  CanopyRange {
    intervals: [
      interval(plots, :cover),
      interval(plots, :height),
      interval(plots, :spread),
      interval(plots, :first_moment),
      interval(plots, :second_moment),
    ],
  }
}

fn interval(plots: [Canopy], measure: Measure) -> Interval {
  require plots.size > 0
  claim result.is_range_of(plots, measure)

  lowest = plots.min_by(plot => measure.of(plot)) else panic("there's a plot")
  highest = plots.max_by(plot => measure.of(plot)) else panic("there's a plot")
  Interval { low: measure.of(lowest), high: measure.of(highest) }
}

pub fn CanopyRange.interval(self, measure: Measure) -> Interval { @intervals[Int(measure)] }

pub fn CanopyRange.has(self, canopy: Canopy) -> Bool {
  Measure.all.all(
    measure => @interval(measure).low <= measure.of(canopy) <= @interval(measure).high
  )
}

// The range as it would be with one more plot.
pub fn CanopyRange.including(self, canopy: Canopy) -> CanopyRange {
  var wider = self
  for measure in Measure.all {
    edit stretched = wider.intervals[Int(measure)]
    stretched.low = min(stretched.low, measure.of(canopy))
    stretched.high = max(stretched.high, measure.of(canopy))
  }

  wider
}
