import random

// The plain version: one point at a time, with a branch for each layer.
fn plain_tally(heights: [Height]) -> Tally {
  var tally = Tally {}
  for height in heights {
    layer = match height {
      -500..=49 => 0
      50..=199 => 1
      200..=999 => 2
      1000..=1999 => 3
      2000..=2999 => 4
      else => 5
    }

    tally.layers[layer] += 1
    if height >= 200 {
      tally.sum += height
      tally.squares += Int(height).pow(2)
      tally.cubes += Int(height).pow(3)
    }
  }

  tally
}

test "a height on a layer's floor is in that layer" {
  tally = Tally.of([-500, 0, 49, 50, 199, 200, 999, 1000, 1999, 2000, 2999, 3000, 12_000])
  expect tally.layers == [3, 2, 2, 2, 2, 2]
  expect tally.canopy_points() == 8
}

test "the vector code matches the plain version" (heights: List<Height>) {
  expect Tally.of(heights) == plain_tally(heights)
}

test "the vector code matches the plain version at the edges of vectors and blocks" {
  size = each(0, 1, 15, 16, 17, 63, 64, 65, block_size - 1, block_size, block_size + 1)
  var rng = random.new(size)
  heights = List<Height>.filled_by(size, _ => i16(rng.below(4000) - 500))
  expect Tally.of(heights) == plain_tally(heights)
}

test "no lane overflows when every point is as high as can be" {
  heights = List<Height>.filled(70_000, max_height)
  expect Tally.of(heights) == plain_tally(heights)
}

test "tallies of parts add up to the tally of the whole" (a: List<Height>, b: List<Height>) {
  var tally = Tally.of(a)
  tally.add(Tally.of(b))
  expect tally == plain_tally(a + b)
}
