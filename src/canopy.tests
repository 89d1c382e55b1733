import ./tally { Height }

fn tally_of(ground: Size, canopy: Size) -> Tally {
  Tally.of(List<Height>.filled(ground, 0) + List<Height>.filled(canopy, 1500))
}

expect read(Tally {}, 1) == :too_few_points
expect read(tally_of(99, 0), 100) == :too_few_points
expect read(tally_of(100, 0), 100) == :clearing(Canopy { cover: 0, height: 0, spread: 0 })
expect read(tally_of(91, 10), 100) == :clearing(Canopy { cover: 990, height: 1500, spread: 0 })
expect read(tally_of(90, 10), 100) == :wooded(Canopy { cover: 1000, height: 1500, spread: 0 })
expect skewness(tally_of(5, 5)) is none
expect hundredths_text(1805) == "18.05"

test "the moments match those worked out from each point's distance to the mean" (
  heights: List<Height>,
) {
  tall = heights.filter(height => height >= 200).map(height => F64(height))
  if tall.is_empty() { return }

  centre = tall.sum() / F64(tall.size)
  spread = (tall.sum(height => (height - centre).powi(2)) / F64(tall.size)).sqrt()
  third = tall.sum(height => (height - centre).powi(3)) / F64(tall.size)

  tally = Tally.of(heights)
  canopy = read(tally, 1).canopy() else panic("there's a point")
  expect (F64(canopy.height) - centre).abs() <= 0.500_001
  expect (F64(canopy.spread) - spread).abs() <= 0.500_001
  if skewness(tally) is some(skew) {
    expect (skew - third / spread.powi(3)).abs() < 0.005
  } else {
    expect spread < 0.500_001
  }
}
