import ./made_up_plots { flat_canopy }

fn sample(metres: Int, m3_per_ha: F64) -> Sample {
  Sample { canopy: flat_canopy(metres), m3_per_ha }
}

fn is_near(fit: Fit, a: F64, b: F64) -> Bool { (fit.a - a).abs() + (fit.b - b).abs() < 1e-9 }

// These follow 8 × cover × height + 0.6 × cover × height² exactly.
const exact = [sample(10, 70.0), sample(20, 200.0), sample(30, 390.0)]

expect is_near(Fit.of(exact), 8.0, 0.6)
expect leave_one_out_error(exact) < 1e-9

// Taller plots with less timber, and then timber that grows faster than the square of height.
expect is_near(Fit.of([sample(10, 300.0), sample(20, 100.0)]), 20.0, 0.0)
expect is_near(Fit.of([sample(10, 0.0), sample(20, 425.0)]), 0.0, 2.0)

test "plots with the same canopy give their mean" {
  samples = [sample(20, 100.0), sample(20, 200.0), sample(20, 300.0)]
  expect is_near(Fit.of(samples), 20.0, 0.0)
  expect (leave_one_out_error(samples) - (15_000.0).sqrt()).abs() < 1e-9
}

fn squared_error(fit: Fit, samples: [Sample]) -> F64 {
  samples.sum(each_one => (fit.m3_per_ha(each_one.canopy) - each_one.m3_per_ha).powi(2))
}

test "no coefficient is negative, and no allowed step from the fit does better" (
  plots: List<(Canopy, u16)>,
) {
  samples = plots.map(((canopy, volume)) => Sample { canopy, m3_per_ha: F64(volume) })
    + [sample(10, 70.0), sample(30, 390.0)]
  fit = Fit.of(samples)
  expect fit.a >= 0.0 and fit.b >= 0.0
  for (a, b) in [(1.0, 0.0), (0.0, 0.1), (1.0, -0.01), (1.0, -0.05)] {
    for sign in [1.0, -1.0] {
      other = Fit { a: max(fit.a + sign * a, 0.0), b: max(fit.b + sign * b, 0.0) }
      expect squared_error(fit, samples) <= squared_error(other, samples) * (1.0 + 1e-9) + 1e-9
    }
  }
}
