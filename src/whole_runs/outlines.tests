// The stands' outlines: their shapes, those that are refused, and those that touch or overlap.
import server/scenarios { CommandResult }
import ./helpers { csv_header, map_estimates, refusal, row_in, survey, typed_csv_header, with_tool }
import ./woods { Wood, mixed_wood, open_ended_wood, plots_along, rows_of, small_wood, stand }

const ring_and_islands_report = """
  40 points in 10 cells of 25 m
  Set aside: 0 as noise, 0 with impossible heights

  PLOTS
  Plot  Points  Height  Spread  Cover  Measured m3/ha  Fitted
  P1         4  10.0 m   0.0 m    75%             150     150
  P2         4  20.0 m   0.0 m    75%             300     300
  P3         4  30.0 m   0.0 m    75%             450     450
  m3/ha = cover x (20.000 x mean height + 0.0000 x mean squared height)
  Typical error for a plot that's left out of the fit: 0 m3/ha

  VOLUME BY STAND
  Stand    Hectares  m3/ha   Volume m3   Outside range  Clearing  Too few points
  Ring         0.50    266         133              0%        0%              0%
  Islands      0.13    383          48              0%        0%              0%
  Total        0.63    290         181

  CROWDED STANDS
  None.
  Crowded: half or more of the measured cells have 85% cover or more, and are at least 8.0 m high.

  WHERE ANOTHER PLOT WOULD HELP MOST
  Stand        x      y  Height  Cover                  Why
  Ring     -12.5  -37.5  14.0 m    75%  least like any plot
  Islands   37.5  -62.5  24.0 m    75%  least like any plot
  Islands  -37.5  -37.5  27.0 m    75%  least like any plot

  """

test "a stand may have a hole or several parts, and lie west and south of the origin"
    with scenarios {
  cells = [
    (-62.5, -62.5, 10),
    (-37.5, -62.5, 20),
    (-12.5, -62.5, 30),
    (-62.5, -37.5, 12),
    (-37.5, -37.5, 27),
    (-12.5, -37.5, 14),
    (-62.5, -12.5, 16),
    (-37.5, -12.5, 18),
    (-12.5, -12.5, 22),
    (37.5, -62.5, 24),
  ]
  points = cells.map(((x, y, metres)) => "{x} {y} 0\n" + "{x} {y} {metres}\n".repeat(3)).join("")
  plots = "plot,x,y,radius_m,m3_per_ha\n"
    + "P1,-62.5,-62.5,9,150\nP2,-37.5,-62.5,9,300\nP3,-12.5,-62.5,9,450\n"
  stands = "stand,wkt\n"
    + "Ring,\"POLYGON ((-75 -75, 0 -75, 0 0, -75 0, -75 -75), "
    + "(-50 -50, -25 -50, -25 -25, -50 -25, -50 -50))\"\n"
    + "Islands,\"MULTIPOLYGON Z (((-50 -50 310, -25 -50 310, -25 -25 310, -50 -25 310, -50 -50 310)), "
    + "((25 -75 310, 50 -75 310, 50 -50 310, 25 -50 310, 25 -75 310)))\"\n"
  with_tool(() => {
    expect survey(Wood { points, plots, stands }, "--cell-size 25")
      == CommandResult { stdout: ring_and_islands_report }
  })
}

test "a boundary that crosses itself is refused, with its line" with scenarios {
  stands = small_wood.stands + "Bow,\"POLYGON ((0 20, 80 100, 80 20, 0 140, 0 20))\"\n"
  with_tool(() => {
    expect survey(Wood { ..small_wood, stands })
      == refusal("stands.csv: line 3: the boundary crosses itself or has a stray ring near 70, 50")
  })
}

test "a stand whose parts together span over 100 km is refused" with scenarios {
  near = "((0 20, 20 20, 20 40, 0 40, 0 20))"
  far = "((0 100000, 20 100000, 20 100020.001, 0 100020.001, 0 100000))"
  stands = open_ended_wood.stands + "Outlier,\"MULTIPOLYGON ({near}, {far})\"\n"
  with_tool(() => {
    for options in ["--csv", "--cell-size 1 missing", "--cell-size 1000"] {
      expect survey(Wood { ..open_ended_wood, stands }, options)
        == refusal("stands.csv: line 3: stand Outlier spans over 100 km")
    }
  })
}

test "stands may touch where one has a corner on the other's straight edge" with scenarios {
  stands = "stand,wkt\n"
    + "South,\"POLYGON ((0 0, 60 0, 40 6.666666667, 0 20, 0 0))\"\n"
    + "North,\"POLYGON ((0 20, 60 0, 60 40, 0 40, 0 20))\"\n"
  points = rows_of([[10, 20, 30], [12, 14, 28]])
  with_tool(() => {
    expect survey(Wood { points, plots: plots_along(20), stands }, "--csv")
      == CommandResult { stdout: csv_header + "South,0.06,225.0,13.5,\nNorth,0.18,315.0,56.7,\n" }
  })
}

const east_stand = "oak," + stand("East", 30, 60)

fn west_stand(east: Str) -> Text { "fir," + stand("West", 0, 30).replace("30", east) }

test "a shared centre that's over 2 cm inside one stand is an overlap" with scenarios {
  stands = "kind,stand,wkt\n" + west_stand("30.021") + east_stand
  with_tool(() => {
    expect survey(Wood { ..open_ended_wood, stands }, "--csv")
      == refusal("stands.csv: stands West and East overlap at 30, 10")
  })
}

test "a shared centre that's within 2 cm goes to the stand listed first, in every output"
    with scenarios {
  (rows, in_map, west, east) = each(
    (west_stand("30.02") + east_stand, "West,300.0,no,fir", "225", "270"),
    (east_stand + west_stand("30.02"), "East,180.0,no,oak", "150", "225"),
  )
  stands = "kind,stand,wkt\n{rows}"
  with_tool(() => {
    full_report = survey(Wood { ..mixed_wood, stands }, "--types kind").stdout
    expect map_estimates()[2] == in_map and map_estimates().size == 9
    as_csv = survey(Wood { ..mixed_wood, stands }, "--types kind --csv").stdout
    for (name, forest_type, m3_per_ha) in [("West", "fir", west), ("East", "oak", east)] {
      expect row_in(full_report, "BY STAND", name)[2].trim_suffix("*") == m3_per_ha
      expect as_csv.contains("\n{name},{forest_type},0.06,{m3_per_ha}.0,")
    }
  })
}

test "a shared centre is valued by the type of the stand listed first" with scenarios {
  points = rows_of([[10, 20, 30], [10, 15, 20], [12, 18, 14]])
  stands = "stand,wkt,kind\n"
    + "East,\"POLYGON ((30 40, 60 40, 60 60, 30 60, 30 40))\",oak\n"
    + "West,\"POLYGON ((0 40, 30.02 40, 30.02 60, 0 60, 0 40))\",fir\n"
  lines = "East,oak,0.06,144.0,8.6,\nWest,fir,0.06,180.0,10.8,\n"
  with_tool(() => {
    expect survey(Wood { ..mixed_wood, points, stands }, "--types kind --csv")
      == CommandResult { stdout: typed_csv_header + lines }
  })
}
