const header = "plot,x,y,radius_m,m3_per_ha\n"

fn problem_in(text: Str, type_column: Str? = none) -> Text {
  _ = parse(text, type_column) catch problem { return problem.message }
  "none"
}

test "columns are found by name, and empty rows are skipped" {
  circle = Circle { centre: Position { x: 1500, y: -2000 }, radius: 11_280 }
  expect parse(
    "\u{feff}Y, X ,crew,Plot,m3_per_ha,radius_m\r\n-2,1.5,Ann, P1 ,310.5,11.28\r\n,,,,,\r\n"
  ) == [Plot { name: "P1", circle, m3_per_ha: 310.5 }]
}

expect problem_in("plot,x,y,m3_per_ha\n") == "there's no column called radius_m"
expect problem_in(header + ",0,0,10,5") == "line 2: the plot has no name"
expect problem_in(header + "A,east,0,10,5") == "line 2: x isn't a coordinate in metres"
expect problem_in(header + "A,0,0,0,5") == "line 2: radius_m isn't a number from 1 to 1000"
expect problem_in(header + "A,0,0,10,5\nA,50,0,10,5") == "line 3: plot A is listed twice"

expect problem_in(header + "A,0,0,10")
  == "line 2: a row has a different number of cells than the header"

test "a plot that wasn't measured isn't taken to be empty" {
  expect problem_in(header + "A,0,0,10," + each("", "-1", "nan", "1e9"))
    == "line 2: m3_per_ha isn't a number from 0 to 100000"
}

const typed_header = " KIND ,{header}"

test "a plot has a type only if its column is asked for" {
  text = typed_header + " Scots Pine ,A,0,0,10,5\n,,,,,\n"
  expect parse(text, each("kind", "Kind")).map(plot => plot.forest_type) == ["Scots Pine"]
  expect parse(text, "plot").map(plot => plot.forest_type) == ["A"]
  expect parse(text).map(plot => plot.forest_type) == [none]
}

expect problem_in(header, "kind") == "there's no column called kind"
expect problem_in(typed_header + " ,A,0,0,10,5", "kind") == "line 2: the plot has no type"
expect problem_in(typed_header + " ,A,0,0,10,5") == "none"
expect problem_in(typed_header + "fir,,,,,", "kind") == "line 2: the plot has no name"

test "a circle has its edge, and nothing beyond it" {
  circle = Circle { centre: Position { x: 10, y: 20 }, radius: 5000 }
  expect circle.has(Position { x: 3010, y: -3980 })
  expect not circle.has(Position { x: 3011, y: -3980 })
  expect not circle.has(Position { x: 3_000_000_000_000, y: 20 })
}
