// Writes made-up points, plots and stands, and has the woods that several subjects share.

// Returns some points on the ground at a place, and then some at this height.
pub fn spot(x: Int, y: Int, on_ground: Size, above: Size = 0, metres: Int = 0) -> Text {
  "{x} {y} 0\n".repeat(on_ground) + "{x} {y} {metres}\n".repeat(above)
}

// Returns the points of rows of cells, from the south-west. Each cell has one on the ground and
// three at its height.
pub fn rows_of(heights: [List<Int>], width: Int = 20, south: Int = 0) -> Text {
  var lines = ""
  for row, along in heights {
    for column, metres in along {
      (x, y) = (width * column + width / 2 - 4, south + width * row + width / 2 - 4)
      lines.add("{x} {y} 0\n{x}.8 {y} {metres}\n{x + 1}.6 {y} {metres}\n{x + 2}.4 {y} {metres}\n")
    }
  }

  lines
}

// A line of the stands' file, for a rectangle. By default it lies along one row of cells.
pub fn stand(name: Str, west: Int, east: Int, south: Int = 0, depth: Int = 20) -> Text {
  north = south + depth
  ring = "{west} {south}, {east} {south}, {east} {north}, {west} {north}, {west} {south}"
  "{name},\"POLYGON (({ring}))\"\n"
}

// The same, from x = 0 and with its type first.
pub fn typed_stand(forest_type: Str, name: Str, east: Int, south: Int) -> Text {
  "{forest_type}," + stand(name, 0, east, south)
}

// A file of plots, with one at the centre of each of the first cells.
pub fn plots_along(width: Int, volumes: [Int] = [150, 300, 450]) -> Text {
  "plot,x,y,radius_m,m3_per_ha\n"
    + List
      .filled_by(volumes.size, n => "P{n + 1},{width * n + width / 2},{width / 2},9,{volumes[n]}\n")
      .join("")
}

// The three inputs of a survey.
pub data Wood { points: Text, plots: Text, stands: Text }

// Every test starts with this wood. Its plots lie south of its stands, and have 20 m³/ha for each
// metre of height at full cover.
pub const plot_points =
  spot(10, -50, 50, 50, 10) + spot(50, -50, 10, 90, 20) + spot(90, -50, 20, 80, 30)

pub const plot_list =
  "plot,x,y,radius_m,m3_per_ha\nP1,10,-50,9,100\nP2,50,-50,9,360\nP3,90,-50,9,480\n"

// Oak is within the plots' range. Fir has a cell that's too tall, a clearing and a cell with one
// point. Far has no points.
pub const stand_list =
  "stand,wkt\n" + stand("Oak", 0, 40) + stand("Fir", 40, 120) + stand("Far", 200, 240)

pub const stand_points = spot(10, 10, 50, 50, 20)
  + spot(30, 10, 25, 75, 20)
  + spot(50, 10, 10, 90, 40)
  + spot(70, 10, 10, 90, 20)
  + spot(90, 10, 100)
  + spot(110, 10, 1)

// Oak is the mean of 200 and 300 m³/ha. Fir is the mean of 720, 360 and 0, over all its four cells.
pub const expected_report = """
  801 points in 9 cells of 20 m
  Set aside: 0 as noise, 0 with impossible heights

  PLOTS
  Plot  Points  Height  Spread  Cover  Measured m3/ha  Fitted
  P1       100  10.0 m   0.0 m    50%             100     100
  P2       100  20.0 m   0.0 m    90%             360     360
  P3       100  30.0 m   0.0 m    80%             480     480
  m3/ha = cover x (20.000 x mean height + 0.0000 x mean squared height)
  Typical error for a plot that's left out of the fit: 0 m3/ha

  VOLUME BY STAND
  Stand  Hectares  m3/ha   Volume m3   Outside range  Clearing  Too few points
  Oak        0.08    250          20              0%        0%              0%
  Fir        0.16    360*         58*            50%       25%             25%
  Far        0.08      -           -              0%        0%            100%
  Total      0.24    323*         78*
  * Includes canopy outside the range of the measured plots.
  Cells with too few points are taken to be like the rest of their stand.
  A stand needs half of its cells measured to have an estimate and be in the total.

  CROWDED STANDS
  Stand  Hectares  m3/ha   Closed
  Fir        0.16    360*     67%
  Crowded: half or more of the measured cells have 85% cover or more, and are at least 8.0 m high.

  WHERE ANOTHER PLOT WOULD HELP MOST
  Stand   x   y  Height  Cover                        Why
  Fir    50  10  40.0 m    90%  brings 0.04 ha into range
  Oak    30  10  20.0 m    75%        least like any plot
  Oak    10  10  20.0 m    50%        least like any plot

  """

// One stand of three cells, each with a plot.
pub const small_wood = Wood {
  points: rows_of([[10, 20, 30]]),
  plots: "plot,x,y,radius_m,m3_per_ha\nA,10,10,9,120\nB,30,10,9,240\nC,50,10,9,360\n",
  stands: "stand,wkt\n" + stand("Oak", 0, 60),
}

// The same, with a fourth cell that has no points.
pub const longer_wood = Wood { ..small_wood, stands: "stand,wkt\n" + stand("Oak", 0, 80) }

// One stand of five cells. The first three have points and a plot.
pub const open_ended_wood = Wood {
  points: rows_of([[10, 20, 30]]),
  plots: plots_along(20),
  stands: "stand,wkt\n" + stand("Main", 0, 100),
}

pub const kind_header = "plot,x,y,radius_m,m3_per_ha,kind\n"
pub const fir_plots = "F1,10,10,9,150,fir\nF2,30,10,9,300,fir\nF3,50,10,9,450,fir\n"
const oak_plots = "O1,10,30,9,90,oak\nO2,30,30,9,135,oak\nO3,50,30,9,180,oak\n"

// A row of fir and a row of oak, each with three plots and a fourth cell.
pub const mixed_wood = Wood {
  points: rows_of([[10, 20, 30, 27], [10, 15, 20, 27]]),
  plots: kind_header + fir_plots + oak_plots,
  stands: "kind,stand,wkt\n"
    + typed_stand("fir", "Hill", 80, 0)
    + typed_stand("oak", "Vale", 80, 20),
}

// A stand of three cells in a row. A cell may have too few points, and may have a plot of any type.
pub data Strip { forest_type: u8, cells: [StripCell; 3] }
pub data StripCell { on_ground: u8, metres: u8, plot_type: u8, m3_per_ha: u8 }

pub const strip_types = ["fir", "oak", "ash"]

fn strip_points(strips: [Strip]) -> Text {
  var lines = ""
  for row, strip in strips {
    for column, cell in strip.cells {
      lines.add(
        spot(20 * column + 6, 20 * row + 6, [0, 1, 2, 40][cell.on_ground % 4], 3, cell.metres % 40)
      )
    }
  }

  lines + rows_of([[10, 20, 30]], south: -20)
}

// Only plots and stands of these types are listed. Yew's three plots make sure that the survey has
// enough.
pub fn strip_wood(strips: [Strip], types: [Str]) -> Wood {
  var plots = Text(kind_header), stands = "kind,stand,wkt\n"
  for row, strip in strips {
    stand_type = strip_types[strip.forest_type % 3]
    if types.has(stand_type) { stands.add(typed_stand(stand_type, "S{row}", 60, 20 * row)) }

    for column, cell in strip.cells {
      if strip_types.get(cell.plot_type % 4) is some(plot_type) and types.has(plot_type) {
        plots.add(
          "P{row}{column},{20 * column + 10},{20 * row + 10},9,{cell.m3_per_ha},{plot_type}\n"
        )
      }
    }
  }

  if types.has("yew") {
    for n in 0..3 { plots.add("Y{n},{20 * n + 10},-10,9,900,yew\n") }
  }

  Wood { points: strip_points(strips), plots, stands }
}
