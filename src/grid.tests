const grid = Grid { metres: 20 }

expect grid.cell_of(Position { x: 0, y: 19_999 }) == Cell { row: 0, column: 0 }
expect grid.cell_of(Position { x: 20_000, y: 40_000 }) == Cell { row: 2, column: 1 }
expect grid.cell_of(Position { x: -1, y: -20_000 }) == Cell { row: -1, column: -1 }
expect grid.centre(Cell { row: -1, column: 2 }) == Position { x: 50_000, y: -10_000 }

expect parse_coordinate("5400000.1234") == 5_400_000_123
expect parse_coordinate("-0.0996") == -100
expect metres_text(5_400_000_500) == "5400000.5"

test "a coordinate has to be a number on the map" {
  expect parse_coordinate(each("", "x", "nan", "inf", "1e10", "-1e300")) is none
}
