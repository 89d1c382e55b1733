import ./lookups { points_in }

fn read(line: Str, is_first: Bool = false) -> Points {
  var points = Points()
  read_line(line, is_first, edit points)
  points
}

test "commas, spaces and tabs all separate fields" {
  points = read(each("1.5,-2,18.256", "1.5 -2 18.256", " 1.5,\t-2, 18.256 "))
  expect points_in(points).map(point => point.position) == [Position { x: 1500, y: -2000 }]
  expect points_in(points).map(point => point.height) == [1825]
}

test "a height that no tree has is set aside, and counted" {
  points = read(each("0 0 120.01", "0 0 -5.01", "0 0 -9999"))
  expect points_in(points).map(point => point.height).is_empty()
    and points.set_aside.impossible == 1
}

test "only the first line can be a header" {
  expect read(each("X,Y,Z", "x y height", ""), is_first: true) == Points()
  expect read("x,y,z") fails Problem { .. }
  expect read("y,x,z", is_first: true) fails Problem { .. }
}

test "a line that isn't a point is refused" {
  expect read(
    each("1 2", "1,5 2,5 3,5", "1 2 tall", "1 2 nan", "1e99 2 3", "0 0 1e300")
  ) fails Problem { .. }
}

expect points_in(read("0 0 1.999")).map(point => point.height) == [199]
expect points_in(read("0 0 2")).map(point => point.height) == [200]
expect points_in(read("0 0 0.29")).map(point => point.height) == [29]
