// Relates timber to canopy by least squares:
//
//     m³/ha = a × cover × mean height + b × cover × mean squared height
//
// A few plots can't support more than two coefficients. Volume grows with height at a power between
// 1 and 2, so neither may be negative, and then open ground holds nothing and no canopy holds less.
// Both terms are means over all points, so a plot needn't be the same size as a cell.
import ./canopy { Canopy, full_cover }
import ./canopy_range { Measure }

pub data Sample { canopy: Canopy, m3_per_ha: F64 }

// Cover is a fraction here, and heights are in metres.
pub data Fit { a: F64, b: F64 }

fn terms(canopy: Canopy) -> (F64, F64) {
  (
    F64(Measure.first_moment.of(canopy)) / F64(full_cover * 100),
    F64(Measure.second_moment.of(canopy)) / F64(full_cover * 100 * 100),
  )
}

pub fn Fit.m3_per_ha(self, canopy: Canopy) -> F64 {
  (u, v) = terms(canopy)
  @a * u + @b * v
}

pub fn Sample.has_canopy(self) -> Bool { Measure.first_moment.of(@canopy) > 0 }

pub fn Fit.of(samples: [Sample]) -> Fit {
  require samples.any(sample => sample.has_canopy())

  var uu = 0.0, uv = 0.0, vv = 0.0, uy = 0.0, vy = 0.0
  for sample in samples {
    (u, v) = terms(sample.canopy)
    (uu, uv, vv) = (uu + u * u, uv + u * v, vv + v * v)
    (uy, vy) = (uy + u * sample.m3_per_ha, vy + v * sample.m3_per_ha)
  }

  // Plots of one height can't tell the terms apart, so they get the straight line.
  determinant = uu * vv - uv * uv
  if determinant <= 1e-9 * uu * vv { return Fit { a: uy / uu, b: 0.0 } }

  a = (uy * vv - vy * uv) / determinant
  b = (vy * uu - uy * uv) / determinant
  if b < 0.0 { return Fit { a: uy / uu, b: 0.0 } }
  if a < 0.0 { return Fit { a: 0.0, b: vy / vv } }
  Fit { a, b }
}

// The root mean square error in m³/ha, when each plot is estimated from all the others.
pub fn leave_one_out_error(samples: [Sample]) -> F64 {
  require samples.count(sample => sample.has_canopy()) >= 2

  var squares = 0.0
  for at, sample in samples {
    others = samples[..at] + samples[at + 1..]
    squares += (Fit.of(others).m3_per_ha(sample.canopy) - sample.m3_per_ha).powi(2)
  }

  (squares / F64(samples.size)).sqrt()
}
