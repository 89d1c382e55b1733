const tall_and_open = Canopy { cover: 4000, height: 3000, spread: 500 }
const short_and_dense = Canopy { cover: 9000, height: 1000, spread: 200 }
const two_plots = CanopyRange.of([tall_and_open, short_and_dense])

expect two_plots.has(Canopy { cover: 5000, height: 2000, spread: 300 })
expect not two_plots.has(Canopy { ..tall_and_open, height: 3001 })
expect not two_plots.has(Canopy { ..tall_and_open, cover: 3999 })
expect not two_plots.has(Canopy { cover: 5000, height: 2000, spread: 199 })

test "a canopy that's both tall and dense is outside, though each alone is inside" {
  expect not two_plots.has(Canopy { cover: 9000, height: 3000, spread: 300 })
}

test "every plot is inside the range of the plots" (first: Canopy, others: List<Canopy>) {
  plots = others + [first]
  expect plots.all(plot => CanopyRange.of(plots).has(plot))
}

test "including a plot gives the range of all the plots" (a: Canopy, b: Canopy, c: Canopy) {
  expect CanopyRange.of([a, b]).including(c) == CanopyRange.of([a, b, c])
}

test "including a plot gives wooded cells their range too, even if it's the first wooded plot" (
  plots: List<Canopy>,
  next: Canopy,
) {
  expect PlotRange.of(plots).including(next) == PlotRange.of(plots + [next])
}
