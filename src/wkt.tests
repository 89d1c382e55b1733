test "a polygon, however a GIS spells it" {
  outline = parse(
    each(
      "POLYGON ((0 0, 200 0, 0 100.5, 0 0))",
      "Polygon((0 0,2e2 0,0 100.5,0 0))",
      "MultiPolygon Z (((0 0 7, 200 0 7, 0 100.5 8, 0 0 7)))",
    )
  )

  expect outline.hectares() == 1.005
}

test "each part has its own holes" {
  ring = "(0 0, 9 0, 0 9, 0 0)"
  outline = parse("MULTIPOLYGON (({ring}, {ring}), ({ring}, {ring}, {ring}))")
  expect outline.rings.map(each_ring => each_ring.is_hole) == [false, true, false, true, true]
}

test "anything else is refused" {
  text = each(
    "POINT (1 2)",
    "POLYGON EMPTY",
    "POLYGON ((0 0, 9 0, 9 9, 0 9))",
    "POLYGON ((0 0, 9, 0 9, 0 0))",
    "POLYGON ((0 0, 9 0, 0 9, 0 0)) and more",
  )

  expect parse(text) fails Problem { .. }
}

test "an outline that's cut short anywhere is refused" {
  text = "MULTIPOLYGON (((0 0, 9 0, 0 9, 0 0)), ((20 0, 29 0, 20 9, 20 0)))"
  for size in 0..text.size { expect parse(text.first_bytes(size)) fails Problem { .. } }
}

test "a square that has lost a comma isn't read as a triangle" {
  expect parse("POLYGON ((0 0, 200 0 200 200, 0 200, 0 0))") fails Problem { .. }
}
