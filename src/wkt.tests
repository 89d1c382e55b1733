test "a polygon is read however a GIS spells it" {
  outline = parse(
    each(
      "POLYGON ((0 0, 200 0, 0 100.5, 0 0))",
      "Polygon((0 0,2e2 0,0 100.5,0 0))",
      "MultiPolygon Z (((0 0 7, 200 0 7, 0 100.5 8, 0 0 7)))",
    )
  )

  expect outline.hectares() == 1.005
}

test "each part has its own holes" {
  ring = "(0 0, 9 0, 0 9, 0 0)"
  outline = parse("MULTIPOLYGON (({ring}, {ring}), ({ring}, {ring}, {ring}))")
  expect outline.rings.map(each_ring => each_ring.is_hole) == [false, true, false, true, true]
}

test "anything but a whole, closed polygon is refused" {
  text = each(
    "POINT (1 2)",
    "POLYGON EMPTY",
    "POLYGON ((0 0, 9 0, 9 9, 0 9))",
    "POLYGON ((0 0, 9, 0 9, 0 0))",
    "POLYGON ((0 0, 9 0, 0 9, 0 0)) and more",
  )

  expect parse(text) fails Problem { .. }
}

test "an outline that's cut short anywhere is refused" {
  text = "MULTIPOLYGON (((0 0, 9 0, 0 9, 0 0)), ((20 0, 29 0, 20 9, 20 0)))"
  for size in 0..text.size { expect parse(text.first_bytes(size)) fails Problem { .. } }
}

test "a square that has lost a comma isn't read as a triangle" {
  expect parse("POLYGON ((0 0, 200 0 200 200, 0 200, 0 0))") fails Problem { .. }
}

// The outline with a slip at one place: a comma or a space is lost, or is typed where it shouldn't
// be.
fn with_slip(text: Str, at: Size, typed: Str) -> Text {
  text[..at] + typed + text[at + Int(text.bytes[at] is ',' | ' ')..]
}

test "no slip with a comma or a space changes an outline unnoticed" (places: [(i16, i16); 4]) {
  (tag, extras) = each(("", ""), ("Z", " 70"), ("M", " 70"), ("ZM", " 70 80"), ("", " 70"))
  corners = places.map(((x, y)) => "{x} {y}{extras}")
  text = "POLYGON {tag} (({corners.join(", ")}, {corners[0]}))"
  whole = parse(text)
  expect whole.rings[0].corners[..4]
    == places.map(((x, y)) => Position { x: Int(x) * 1000, y: Int(y) * 1000 })

  typed = each("", " ", ",")
  for at in 0..text.size {
    outline = parse(with_slip(text, at, typed)) catch _ { continue }
    expect outline == whole
  }
}
