// The range of canopy that the plots cover. Beyond it, the model is only guessing.
import ./canopy { Canopy }

// The moments are the two terms of the model. They catch a canopy that's as tall as one plot and
// as dense as another, and so is heavier than any.
pub type Measure = cover | height | spread | first_moment | second_moment

pub fn Measure.of(self, canopy: Canopy) -> Int {
  match self {
    :cover => canopy.cover
    :height => canopy.height
    :spread => canopy.spread
    :first_moment => canopy.cover * canopy.height
    :second_moment => canopy.cover * (canopy.height * canopy.height + canopy.spread * canopy.spread)
  }
}

// A clearing is compared with all the plots, and a wooded cell with just the wooded ones.
pub spec fn is_outside(plots: [Canopy], canopy: Canopy) -> Bool {
  if canopy.cover < 1000 { is_beyond(plots, canopy) } else { is_beyond(only_wooded(plots), canopy) }
}

spec fn only_wooded(plots: [Canopy]) -> [Canopy] { plots.filter(plot => plot.cover >= 1000) }

// In some measure, the canopy is below every plot or above every plot.
spec fn is_beyond(plots: [Canopy], canopy: Canopy) -> Bool {
  any measure: Measure {
    (every plot in plots { measure.of(canopy) < measure.of(plot) })
      or (every plot in plots { measure.of(canopy) > measure.of(plot) })
  }
}

pub data Interval { low: Int, high: Int }

// The interval of no plots. Every value is beyond both its ends, so including one gives just that.
const empty = Interval { low: Int.max_value(), high: Int.min_value() }

// There's an interval for each Measure.
pub data CanopyRange { intervals: [Interval; 5] }

pub spec fn CanopyRange.is_range_of(self, plots: [Canopy]) -> Bool {
  every measure: Measure { @intervals[Int(measure)].is_range_of(plots, measure) }
}

pub spec fn Interval.is_range_of(self, plots: [Canopy], measure: Measure) -> Bool {
  if plots.is_empty() { return self == empty }
  (every plot in plots { @low <= measure.of(plot) <= @high })
    and (any plot in plots { measure.of(plot) == @low })
    and (any plot in plots { measure.of(plot) == @high })
}

pub fn CanopyRange.of(plots: [Canopy]) -> CanopyRange {
  claim result.is_range_of(plots)

  CanopyRange {
    intervals: [
      interval(plots, :cover),
      interval(plots, :height),
      interval(plots, :spread),
      interval(plots, :first_moment),
      interval(plots, :second_moment),
    ],
  }
}

fn interval(plots: [Canopy], measure: Measure) -> Interval {
  claim result.is_range_of(plots, measure)

  lowest = plots.min_by(plot => measure.of(plot)) else return empty
  highest = plots.max_by(plot => measure.of(plot)) else panic("there's a plot")
  Interval { low: measure.of(lowest), high: measure.of(highest) }
}

pub fn CanopyRange.interval(self, measure: Measure) -> Interval { @intervals[Int(measure)] }

pub fn CanopyRange.has(self, canopy: Canopy) -> Bool {
  Measure.all.all(
    measure => @interval(measure).low <= measure.of(canopy) <= @interval(measure).high
  )
}

// The range as it would be with one more plot.
pub fn CanopyRange.including(self, canopy: Canopy) -> CanopyRange {
  var wider = self
  for measure in Measure.all {
    edit stretched = wider.intervals[Int(measure)]
    stretched.low = min(stretched.low, measure.of(canopy))
    stretched.high = max(stretched.high, measure.of(canopy))
  }

  wider
}

// Open ground says nothing of low or thin woodland, so wooded cells have a range of their own.
pub data PlotRange { all: CanopyRange, wooded: CanopyRange }

pub spec fn PlotRange.is_range_of(self, plots: [Canopy]) -> Bool {
  @all.is_range_of(plots) and @wooded.is_range_of(only_wooded(plots))
}

pub fn PlotRange.of(plots: [Canopy]) -> PlotRange {
  claim result.is_range_of(plots)

  PlotRange {
    all: CanopyRange.of(plots),
    wooded: CanopyRange.of(plots.filter(plot => not plot.is_clearing())),
  }
}

// The range that this canopy is compared with.
pub fn PlotRange.judging(self, canopy: Canopy) -> read CanopyRange {
  if canopy.is_clearing() { @all } else { @wooded }
}

pub fn PlotRange.has(self, canopy: Canopy) -> Bool { @judging(canopy).has(canopy) }

pub fn PlotRange.including(self, canopy: Canopy) -> PlotRange {
  PlotRange {
    all: @all.including(canopy),
    wooded: if canopy.is_clearing() { @wooded } else { @wooded.including(canopy) },
  }
}
