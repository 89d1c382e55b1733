// The report's volumes, marks, crowded stands and suggestions.
import server/scenarios { CommandResult, read_file, write_file }
import ./helpers { refusal, run_canopy, survey, with_tool }
import ./woods {
  Strip, Wood, expected_report, plot_list, plots_along, rows_of, small_wood, spot, stand,
}

test "the whole report is as expected, whichever file comes first" with scenarios {
  with_tool(() => {
    expect run_canopy("a.xyz b.xyz") == CommandResult { stdout: expected_report }
    expect run_canopy("b.xyz a.xyz") == CommandResult { stdout: expected_report }
  })
}

test "a report that has nothing outside the range has no mark, and no note on marks"
    with scenarios {
  with_tool(() => {
    write_file("stands.csv", "stand,wkt\n" + stand("Oak", 0, 40))
    output = run_canopy("a.xyz b.xyz").stdout
    expect output.contains("Total      0.08    250          20\n") and not output.contains("*")
  })
}

test "a plot with too few points is left out, and doesn't widen the range" with scenarios {
  with_tool(() => {
    write_file("plots.csv", plot_list + "P4,130,-50,9,9000\n")
    write_file("c.xyz", "130 -50 60\n".repeat(99))
    output = run_canopy("a.xyz b.xyz c.xyz").stdout
    expect output.contains("9,000  too few points\n")
    expect output.cut_text("VOLUME").1 == expected_report.cut_text("VOLUME").1
    expect run_canopy("a.xyz --min-points 101")
      == refusal("plots.csv: it takes 3 plots with canopy and enough laser points, and it has 0")
  })
}

const bare_plot_report = """
  54 points in 8 cells of 20 m
  Set aside: 0 as noise, 0 with impossible heights

  PLOTS
  Plot  Points  Height  Spread  Cover  Measured m3/ha  Fitted
  A          4  10.0 m   0.0 m    75%             120     120
  B          4  20.0 m   0.0 m    75%             240     240
  C          4  30.0 m   0.0 m    75%             360     360
  D          4   0.0 m   0.0 m     0%               0       0
  m3/ha = cover x (16.000 x mean height + 0.0000 x mean squared height)
  Typical error for a plot that's left out of the fit: 0 m3/ha

  VOLUME BY STAND
  Stand  Hectares  m3/ha   Volume m3   Outside range  Clearing  Too few points
  Oak        0.16    180          29              0%       25%              0%
  Young      0.04     60*          2*           100%        0%              0%
  Thin       0.04     32*          1*           100%        0%              0%
  Glade      0.04     16           1              0%      100%              0%
  Ash        0.04    180           7              0%        0%              0%
  Total      0.32    126*         40*
  * Includes canopy outside the range of the measured plots.

  CROWDED STANDS
  None.
  Crowded: half or more of the measured cells have 85% cover or more, and are at least 8.0 m high.

  WHERE ANOTHER PLOT WOULD HELP MOST
  Stand   x   y  Height  Cover                        Why
  Young  10  30   5.0 m    75%  brings 0.04 ha into range
  Thin   30  30  20.0 m    10%  brings 0.04 ha into range
  Ash    70  30  15.0 m    75%        least like any plot

  """

test "a plot on open ground takes the marks off clearings, and not off young or thin canopy"
    with scenarios {
  points = small_wood.points
    + spot(66, 6, 4)
    + spot(6, 26, 1, 3, 5)
    + spot(26, 26, 9, 1, 20)
    + spot(46, 26, 19, 1, 20)
    + spot(66, 26, 1, 3, 15)
  stands = "stand,wkt\n"
    + stand("Oak", 0, 80)
    + stand("Young", 0, 20, south: 20)
    + stand("Thin", 20, 40, south: 20)
    + stand("Glade", 40, 60, south: 20)
    + stand("Ash", 60, 80, south: 20)
  with_tool(() => {
    expect survey(Wood { points, plots: small_wood.plots + "D,70,10,9,0\n", stands })
      == CommandResult { stdout: bare_plot_report }
    expect (read_file("map.csv") else "").lines()[5..].map(line => line.ends_with(",yes"))
      == [true, true, false, false]
  })
}

const heath_report = """
  64 points in 4 cells of 20 m
  Set aside: 0 as noise, 0 with impossible heights

  PLOTS
  Plot  Points  Height  Spread  Cover  Measured m3/ha  Fitted
  A         20  10.0 m   0.0 m     5%               8       8
  B         20  20.0 m   0.0 m     5%              16      16
  C         20  30.0 m   0.0 m     5%              24      24
  m3/ha = cover x (16.000 x mean height + 0.0000 x mean squared height)
  Typical error for a plot that's left out of the fit: 0 m3/ha

  VOLUME BY STAND
  Stand  Hectares  m3/ha   Volume m3   Outside range  Clearing  Too few points
  Heath      0.12     16           2              0%      100%              0%
  Oak        0.04    240*         10*           100%        0%              0%
  Total      0.16     72*         12*
  * Includes canopy outside the range of the measured plots.

  CROWDED STANDS
  None.
  Crowded: half or more of the measured cells have 85% cover or more, and are at least 8.0 m high.

  WHERE ANOTHER PLOT WOULD HELP MOST
  Stand   x   y  Height  Cover                        Why
  Oak    10  30  20.0 m    75%  brings 0.04 ha into range

  """

test "with no wooded plot, every wooded cell is outside the range" with scenarios {
  points =
    spot(6, 6, 19, 1, 10) + spot(26, 6, 19, 1, 20) + spot(46, 6, 19, 1, 30) + spot(6, 26, 1, 3, 20)
  stands = "stand,wkt\n" + stand("Heath", 0, 60) + stand("Oak", 0, 20, south: 20)
  plots = "plot,x,y,radius_m,m3_per_ha\nA,10,10,9,8\nB,30,10,9,16\nC,50,10,9,24\n"
  with_tool(() => {
    expect survey(Wood { points, plots, stands }) == CommandResult { stdout: heath_report }
  })
}

const third_measured_report = """
  23 points in 6 cells of 20 m
  Set aside: 0 as noise, 0 with impossible heights

  PLOTS
  Plot  Points  Height  Spread  Cover  Measured m3/ha  Fitted
  A          4  10.0 m   0.0 m    75%             120     120
  B          4  20.0 m   0.0 m    75%             240     240
  C          4  30.0 m   0.0 m    75%             360     360
  m3/ha = cover x (16.000 x mean height + 0.0000 x mean squared height)
  Typical error for a plot that's left out of the fit: 0 m3/ha

  VOLUME BY STAND
  Stand  Hectares  m3/ha   Volume m3   Outside range  Clearing  Too few points
  Oak        0.12    240          29              0%        0%              0%
  Half       0.08    240          19              0%        0%             50%
  Third      0.12      -           -             33%        0%             67%
  Total      0.20    240          48
  Cells with too few points are taken to be like the rest of their stand.
  A stand needs half of its cells measured to have an estimate and be in the total.

  CROWDED STANDS
  None.
  Crowded: half or more of the measured cells have 85% cover or more, and are at least 8.0 m high.

  WHERE ANOTHER PLOT WOULD HELP MOST
  Stand   x   y  Height  Cover                        Why
  Third  10  50  40.0 m   100%  brings 0.04 ha into range
  Half   10  30  20.0 m    75%        least like any plot

  """

test "a stand that's half measured has an estimate, and one that's a third measured has none"
    with scenarios {
  points = small_wood.points + spot(6, 26, 1, 3, 20) + spot(26, 26, 3) + spot(6, 46, 0, 4, 40)
  stands = "stand,wkt\n"
    + stand("Oak", 0, 60)
    + stand("Half", 0, 40, south: 20)
    + stand("Third", 0, 60, south: 40)
  with_tool(() => {
    expect survey(Wood { ..small_wood, points, stands })
      == CommandResult { stdout: third_measured_report }
  })
}

// Fir's canopy is closed and outside the range, so it shows wherever the stand is counted.
test "a stand is in the total, the notes and the crowded list just when it's half measured"
    with scenarios {
  (measured, unmeasured) = (each(0..4), each(1..5))
  firs = List.filled_by(measured, n => spot(20 * n, 30, 0, 4, 40)).join("")
  stands =
    "stand,wkt\n" + stand("Oak", 0, 60) + stand("Fir", 0, 20 * (measured + unmeasured), south: 20)
  with_tool(() => {
    output = survey(Wood { ..small_wood, points: small_wood.points + firs, stands }).stdout
    for sign in ["640*", "\n* Includes", "\nCells with too few", "Closed\nFir"] {
      expect output.contains(sign) == (measured >= unmeasured)
    }

    for sign in ["\nTotal      0.12    240          29\n", "\nA stand needs half", "\nNone.\n"] {
      expect output.contains(sign) == (measured < unmeasured)
    }

    expect read_file("map.csv")?.count(",640.0,yes\n") == measured
  })
}

test "a stand that has no cell's centre gets no estimate, and no total is made up" with scenarios {
  with_tool(() => {
    write_file("stands.csv", "stand,wkt\n" + stand("Strip", 12, 28))
    output = run_canopy("a.xyz b.xyz").stdout
    expect output.contains("no cell fits\nA stand needs half of its cells measured")
    expect output.contains("No wooded cell is free for one.") and not output.contains("Total")
  })
}

test "the forester chooses the cover at which crowns are closed" with scenarios {
  with_tool(() => {
    expect run_canopy("a.xyz b.xyz --closed-cover 91").stdout.contains("CROWDED STANDS\nNone.\n")
    expect run_canopy("a.xyz b.xyz --closed-cover 101").exit_code == 2
  })
}

const crowded_report = """
  28 points in 7 cells of 20 m
  Set aside: 0 as noise, 0 with impossible heights

  PLOTS
  Plot  Points  Height  Spread  Cover  Measured m3/ha  Fitted
  P1         4  10.0 m   0.0 m    75%             150     150
  P2         4  20.0 m   0.0 m    75%             300     300
  P3         4  30.0 m   0.0 m    75%             450     450
  m3/ha = cover x (20.000 x mean height + 0.0000 x mean squared height)
  Typical error for a plot that's left out of the fit: 0 m3/ha

  VOLUME BY STAND
  Stand    Hectares  m3/ha   Volume m3   Outside range  Clearing  Too few points
  Half         0.08    180*         14*            50%        0%              0%
  Main         0.12    300          36              0%        0%              0%
  Poles        0.04    120*          5*           100%        0%              0%
  Thicket      0.04    120*          5*           100%        0%              0%
  Total        0.28    214*         60*
  * Includes canopy outside the range of the measured plots.

  CROWDED STANDS
  Stand  Hectares  m3/ha   Closed
  Main       0.12    300     100%
  Poles      0.04    120*    100%
  Half       0.08    180*     50%
  Crowded: half or more of the measured cells have 75% cover or more, and are at least 8.0 m high.

  WHERE ANOTHER PLOT WOULD HELP MOST
  Stand     x   y  Height  Cover                        Why
  Thicket  10  70   8.0 m    75%  brings 0.08 ha into range
  Half     30  30  18.0 m    50%  brings 0.04 ha into range
  Half     10  30  12.0 m    75%        least like any plot

  """

test "crowded stands go from most closed to half closed, and have to be 8 m high" with scenarios {
  points = rows_of([[10, 20, 30], [12], [8]])
    + spot(30, 30, 2, 2, 18)
    + spot(10, 70, 1)
    + "10 70 7.99\n".repeat(3)
  stands = "stand,wkt\n"
    + stand("Half", 0, 40, south: 20)
    + stand("Main", 0, 60)
    + stand("Poles", 0, 20, south: 40)
    + stand("Thicket", 0, 20, south: 60)
  with_tool(() => {
    expect survey(Wood { points, plots: plots_along(20), stands }, "--closed-cover 75")
      == CommandResult { stdout: crowded_report }
  })
}

test "measuring the first suggestion takes the marks off the cells that it promised"
    with scenarios {
  with_tool(() => {
    write_file("plots.csv", plot_list + "P4,50,10,9,720\n")
    expect run_canopy("a.xyz b.xyz").stdout.contains("360*         58*            25%       25%")
  })
}
