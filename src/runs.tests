import ./points { square_width }

test "multiplying finds the same cell as dividing, on both sides of the edges" {
  for metres in 1..=1000 {
    locator = Locator(Grid { metres }, Points())
    width = 1000 * metres
    last = square_width / width + 1
    for edge in [1, 2, 3, last / 2, last - 1, last] {
      expect locator.cells_in(u32(edge * width - 1)) == edge - 1
      expect locator.cells_in(u32(edge * width)) == edge
    }
  }
}
