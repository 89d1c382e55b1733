// Estimates timber from canopy. Every Estimate starts here, and keeps its mark through any sum.
import ./canopy { Canopy }
import ./canopy_range { PlotRange, Measure, is_outside }
import ./fit { Fit, Sample }
import ./problem { Problem }

pub type Model {
  pub readonly plots: List<Canopy>,
  pub readonly range: PlotRange,
  pub readonly fit: Fit,
  pub readonly error: F64,  // in m³/ha, with each plot left out in turn
}
  claim @range.is_range_of(@plots)

// Two plots fix the two coefficients, and it takes a third to test them.
pub const min_plots = 3

pub spec fn Model.is_fitted_to(self, samples: [Sample]) -> Bool {
  samples.any(sample => sample.has_canopy())
    and @plots == samples.map(sample => sample.canopy)
    and identical(@fit, Fit.of(samples))
}

pub fn Model.new(samples: [Sample]) -> Model {
  claim if succeeds { result.is_fitted_to(samples) }
  claim succeeds
    == (samples.count(sample => sample.canopy.cover > 0 and sample.canopy.height > 0) >= 3)

  usable = samples.count(sample => sample.has_canopy())
  if usable < min_plots {
    fail Problem(
      "it takes {min_plots} plots with canopy and enough laser points, and it has {usable}"
    )
  }

  plots = samples.map(sample => sample.canopy)
  range = PlotRange.of(plots)
  Model { plots, range, fit: Fit.of(samples), error: fit.leave_one_out_error(samples) }
}

// The same fit, for trees that its plots don't stand for. It has no range, so it marks everything.
pub fn Model.borrowed(self) -> Model {
  claim result.is_borrowed() and identical(result.fit, @fit)

  Model { ..self, plots: [], range: PlotRange.of([]) }
}

pub fn Model.is_borrowed(self) -> Bool { @plots.is_empty() }

// Cubic metres, or cubic metres a hectare.
pub type Estimate { pub readonly amount: F64, pub readonly is_marked: Bool }

pub fn Model.per_hectare(self, canopy: Canopy) -> Estimate {
  claim result.is_marked == is_outside(@plots, canopy)
  claim if @is_borrowed() { result.is_marked }

  // Nobody is given a plain figure for trees that are taller or denser than any that they measured.
  claim result.is_marked or any plot in @plots { plot.height >= canopy.height }
  claim result.is_marked or any plot in @plots { plot.cover >= canopy.cover }

  // Nor for woodland, unless plots that aren't clearings lie on both sides of it in every measure.
  claim if not result.is_marked and canopy.cover >= 1000 {
    every measure: Measure {
      (any plot in @plots {
        plot.cover >= 1000 and measure.of(plot) <= measure.of(canopy)
      })
        and any plot in @plots {
          plot.cover >= 1000 and measure.of(plot) >= measure.of(canopy)
        }
    }
  }

  Estimate { amount: @fit.m3_per_ha(canopy), is_marked: not @range.has(canopy) }
}

pub fn Estimate.total(parts: [Estimate]) -> Estimate {
  claim result.is_marked == any part in parts { part.is_marked }

  Estimate { amount: parts.sum(part => part.amount), is_marked: parts.any(part => part.is_marked) }
}

pub fn Estimate.times(self, factor: F64) -> Estimate {
  claim result.is_marked == @is_marked

  Estimate { amount: @amount * factor, is_marked: @is_marked }
}

// A figure without a mark ends in a space, so that the digits of a column line up.
pub fn Estimate.text(self) -> Text {
  claim result.ends_with("*") == @is_marked

  @amount.to_fixed(0).with_commas() + if @is_marked { "*" } else { " " }
}
