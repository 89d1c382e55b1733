import ./made_up_plots { flat_canopy }

fn sample(metres: Int) -> Sample {
  Sample { canopy: flat_canopy(metres), m3_per_ha: 10.0 * F64(metres) }
}

test "only an estimate beyond the plots is marked, and its mark survives a sum" {
  model = Model([sample(10), sample(20), sample(30)])
  inside = model.per_hectare(flat_canopy(30))
  outside = model.per_hectare(flat_canopy(31))
  expect inside.text() == "300 " and outside.text() == "310*"
  expect Estimate.total([inside, inside]).times(10.0).text() == "6,000 "
  expect Estimate.total([inside, outside]).times(10.0).text() == "6,100*"
}

test "a plot of open ground doesn't count toward the three" {
  expect Model([sample(10), sample(20), sample(0)]) fails Problem { .. }
  expect Model([]) fails Problem { .. }
}
