// Runs with --types, where each forest type has its own fit or borrows one.
import server/scenarios { CommandResult }
import ./helpers { map_estimates, refusal, row_in, survey, with_tool }
import ./woods {
  Strip, Wood, fir_plots, kind_header, mixed_wood, rows_of, spot, strip_types, strip_wood,
  typed_stand,
}

const one_fit_report = """
  32 points in 8 cells of 20 m
  Set aside: 0 as noise, 0 with impossible heights

  PLOTS
  Plot  Points  Height  Spread  Cover  Measured m3/ha  Fitted
  F1         4  10.0 m   0.0 m    75%             150      98
  F2         4  20.0 m   0.0 m    75%             300     245
  F3         4  30.0 m   0.0 m    75%             450     443
  O1         4  10.0 m   0.0 m    75%              90      98
  O2         4  15.0 m   0.0 m    75%             135     165
  O3         4  20.0 m   0.0 m    75%             180     245
  m3/ha = cover x (9.703 x mean height + 0.3324 x mean squared height)
  Typical error for a plot that's left out of the fit: 62 m3/ha

  VOLUME BY STAND
  Stand  Hectares  m3/ha   Volume m3   Outside range  Clearing  Too few points
  Hill       0.16    291          47              0%        0%              0%
  Vale       0.16    222          35              0%        0%              0%
  Total      0.32    256          82

  CROWDED STANDS
  None.
  Crowded: half or more of the measured cells have 85% cover or more, and are at least 8.0 m high.

  WHERE ANOTHER PLOT WOULD HELP MOST
  Stand   x   y  Height  Cover                  Why
  Hill   70  10  27.0 m    75%  least like any plot
  Vale   70  30  27.0 m    75%  least like any plot

  """

test "without --types, a column of types changes nothing" with scenarios {
  with_tool(() => {
    expect survey(mixed_wood) == CommandResult { stdout: one_fit_report }
  })
}

const two_fits_report = """
  32 points in 8 cells of 20 m
  Set aside: 0 as noise, 0 with impossible heights

  PLOTS
  Plot  Type  Points  Height  Spread  Cover  Measured m3/ha  Fitted
  F1    fir        4  10.0 m   0.0 m    75%             150     150
  F2    fir        4  20.0 m   0.0 m    75%             300     300
  F3    fir        4  30.0 m   0.0 m    75%             450     450
  O1    oak        4  10.0 m   0.0 m    75%              90      90
  O2    oak        4  15.0 m   0.0 m    75%             135     135
  O3    oak        4  20.0 m   0.0 m    75%             180     180
  fir: m3/ha = cover x (20.000 x mean height + 0.0000 x mean squared height)
  Typical error for a plot that's left out of the fit: 0 m3/ha
  oak: m3/ha = cover x (12.000 x mean height + 0.0000 x mean squared height)
  Typical error for a plot that's left out of the fit: 0 m3/ha
  All plots: m3/ha = cover x (9.703 x mean height + 0.3324 x mean squared height)
  Typical error for a plot that's left out of the fit: 62 m3/ha

  VOLUME BY STAND
  Stand  Type  Hectares  m3/ha   Volume m3   Outside range  Clearing  Too few points
  Hill   fir       0.16    326          52              0%        0%              0%
  Vale   oak       0.16    162*         26*            25%        0%              0%
  Total            0.32    244*         78*
  * Includes canopy outside the range of the measured plots.

  VOLUME BY TYPE
  Type  Hectares  m3/ha   Volume m3
  fir       0.16    326          52
  oak       0.16    162*         26*

  CROWDED STANDS
  None.
  Crowded: half or more of the measured cells have 85% cover or more, and are at least 8.0 m high.

  WHERE ANOTHER PLOT WOULD HELP MOST
  Stand  Type   x   y  Height  Cover                        Why
  Hill   fir   70  10  27.0 m    75%        least like any plot
  Vale   oak   70  30  27.0 m    75%  brings 0.04 ha into range

  """

test "each type has its own fit, range and suggestions" with scenarios {
  with_tool(() => {
    expect survey(mixed_wood, "--types kind") == CommandResult { stdout: two_fits_report }
  })
}

const borrowing_report = """
  55 points in 15 cells of 20 m
  Set aside: 0 as noise, 0 with impossible heights

  PLOTS
  Plot  Type   Points  Height  Spread  Cover  Measured m3/ha  Fitted
  F1    fir         4  10.0 m   0.0 m    75%             150     150
  F2    fir         4  20.0 m   0.0 m    75%             300     300
  F3    fir         4  30.0 m   0.0 m    75%             450     450
  O1    oak         4  10.0 m   0.0 m    75%              90      90
  O2    oak         4  15.0 m   0.0 m    75%             135     135
  O3    oak         4  20.0 m   0.0 m    75%             180     180
  L1    larch       4  20.0 m   0.0 m    75%             210     239*
  fir: m3/ha = cover x (20.000 x mean height + 0.0000 x mean squared height)
  Typical error for a plot that's left out of the fit: 0 m3/ha
  oak: m3/ha = cover x (12.000 x mean height + 0.0000 x mean squared height)
  Typical error for a plot that's left out of the fit: 0 m3/ha
  larch: has 1 of the 3 plots that it needs, so it borrows and is marked *
  alder: has 0 of the 3 plots that it needs, so it borrows and is marked *
  birch: has 0 of the 3 plots that it needs, so it borrows and is marked *
  All plots: m3/ha = cover x (8.852 x mean height + 0.3539 x mean squared height)
  Typical error for a plot that's left out of the fit: 62 m3/ha

  VOLUME BY STAND
  Stand  Type   Hectares  m3/ha   Volume m3   Outside range  Clearing  Too few points
  Hill   fir        0.12    300          36              0%        0%              0%
  Vale   oak        0.12    135          16              0%        0%              0%
  Moss   larch      0.16    211*         34*           100%        0%              0%
  Carr   alder      0.08    103*          8*           100%       50%              0%
  Edge   birch      0.12      -           -             33%        0%             67%
  Total             0.48    196*         94*
  * Includes canopy outside the range of the measured plots.
  A stand needs half of its cells measured to have an estimate and be in the total.

  VOLUME BY TYPE
  Type   Hectares  m3/ha   Volume m3
  fir        0.12    300          36
  oak        0.12    135          16
  larch      0.16    211*         34*
  alder      0.08    103*          8*
  birch      0.00      -           -

  CROWDED STANDS
  None.
  Crowded: half or more of the measured cells have 85% cover or more, and are at least 8.0 m high.

  WHERE ANOTHER PLOT WOULD HELP MOST
  Stand  Type    x   y  Height  Cover               Why
  Moss   larch  50  50  24.0 m    75%  needs more plots
  Moss   larch  30  50  12.0 m    75%  needs more plots
  Carr   alder  10  70  18.0 m    75%  needs more plots
  Edge   birch  10  90  14.0 m    75%  needs more plots

  """

test "a type with too few plots borrows, is marked, and is sent the plots that it lacks"
    with scenarios {
  points = rows_of([[10, 20, 30], [10, 15, 20], [20, 12, 24, 16], [18, 0], [14]])
    + spot(26, 86, 1, 1, 9)
    + spot(46, 86, 1)
  stands = "kind,stand,wkt\n"
    + typed_stand("fir", "Hill", 60, 0)
    + typed_stand("oak", "Vale", 60, 20)
    + typed_stand("larch", "Moss", 80, 40)
    + typed_stand("alder", "Carr", 40, 60)
    + typed_stand("birch", "Edge", 60, 80)
  plots = mixed_wood.plots + "L1,10,50,9,210,larch\n"
  with_tool(() => {
    expect survey(Wood { points, plots, stands }, "--types kind")
      == CommandResult { stdout: borrowing_report }
  })
}

const two_usable_plots_report = """
  38 points in 10 cells of 20 m
  Set aside: 0 as noise, 0 with impossible heights

  PLOTS
  Plot  Type  Points  Height  Spread  Cover  Measured m3/ha          Fitted
  F1    fir        4  10.0 m   0.0 m    75%             150             150
  F2    fir        4  20.0 m   0.0 m    75%             300             300
  F3    fir        4  30.0 m   0.0 m    75%             450             450
  O1    oak        4  10.0 m   0.0 m    75%              90             106*
  O2    oak        4  20.0 m   0.0 m    75%             180             256*
  O3    oak        4   0.0 m   0.0 m     0%               0               0*
  O4    oak        2       -       -      -             160  too few points
  F4    fir        4  28.0 m   0.0 m    75%             420             420
  fir: m3/ha = cover x (20.000 x mean height + 0.0000 x mean squared height)
  Typical error for a plot that's left out of the fit: 0 m3/ha
  oak: has 2 of the 3 plots that it needs, so it borrows and is marked *
  All plots: m3/ha = cover x (11.181 x mean height + 0.2938 x mean squared height)
  Typical error for a plot that's left out of the fit: 51 m3/ha

  VOLUME BY STAND
  Stand  Type  Hectares  m3/ha   Volume m3   Outside range  Clearing  Too few points
  Hill   fir       0.12    300          36              0%        0%              0%
  Vale   oak       0.28    215*         60*            86%       14%             14%
  Total            0.40    240*         96*
  * Includes canopy outside the range of the measured plots.
  Cells with too few points are taken to be like the rest of their stand.

  VOLUME BY TYPE
  Type  Hectares  m3/ha   Volume m3
  fir       0.12    300          36
  oak       0.28    215*         60*

  CROWDED STANDS
  None.
  Crowded: half or more of the measured cells have 85% cover or more, and are at least 8.0 m high.

  WHERE ANOTHER PLOT WOULD HELP MOST
  Stand  Type    x   y  Height  Cover               Why
  Vale   oak   130  30  24.0 m    75%  needs more plots

  """

test "a bare plot, one with too few points and another type's don't end borrowing" with scenarios {
  points = rows_of([[10, 20, 30], [10, 20, 0]])
    + spot(66, 26, 1, 1, 18)
    + spot(86, 26, 1, 3, 28)
    + spot(106, 26, 1, 3, 16)
    + spot(126, 26, 1, 3, 24)
  plots = kind_header
    + fir_plots
    + "O1,10,30,9,90,oak\nO2,30,30,9,180,oak\nO3,50,30,9,0,oak\nO4,70,30,9,160,oak\n"
    + "F4,90,30,9,420,fir\n"
  stands =
    "kind,stand,wkt\n" + typed_stand("fir", "Hill", 60, 0) + typed_stand("oak", "Vale", 140, 20)
  with_tool(() => {
    expect survey(Wood { points, plots, stands }, "--types kind")
      == CommandResult { stdout: two_usable_plots_report }
  })
}

test "a type gets the figures of a run on just that type, or else they're all marked" (
  strips: [Strip; 5],
) with scenarios {
  set_time_limit(120s)
  with_tool(() => {
    together = survey(strip_wood(strips, ["fir", "oak", "ash", "yew"]), "--types kind").stdout
    whole_map = map_estimates()
    for name in Set.of(strips.map(strip => Text(strip_types[strip.forest_type % 3]))) {
      in_map = whole_map.filter_map(line => line.strip_suffix(",{name}").map(rest => Text(rest)))
      sum = row_in(together, "VOLUME BY TYPE", name)
      alone = survey(strip_wood(strips, [name]))
      if alone.exit_code != 0 {
        expect together.contains("\n{name}: has {alone.stderr.trim().last_bytes(1)} of the 3 plots")
        expect in_map.all(line => line.ends_with(",yes") or line.ends_with(",,"))
        expect sum == ["0.00", "-", "-"]
          or (sum[2].ends_with("*") and row_in(together, "BY STAND", "Total")[2].ends_with("*"))
        continue
      }

      expect in_map == map_estimates().filter(line => line.starts_with("S"))
      total = row_in(alone.stdout, "BY STAND", "Total")
      expect sum == if total.is_empty() { ["0.00", "-", "-"] } else { total }
      for row in 0..strips.size {
        figures = row_in(alone.stdout, "BY STAND", "S{row}")
        if not figures.is_empty() {
          expect row_in(together, "BY STAND", "S{row}") == [name] + figures
        }
      }
    }
  })
}

const respelled_report = """
  63 points in 17 cells of 20 m
  Set aside: 0 as noise, 0 with impossible heights

  PLOTS
  Plot  Type  Points  Height  Spread  Cover  Measured m3/ha  Fitted
  Y1    Yew        4  16.0 m   0.0 m    75%             200     184*
  F1    fir        4  10.0 m   0.0 m    75%             150     150
  F2    fir        4  20.0 m   0.0 m    75%             300     300
  F3    fir        4  30.0 m   0.0 m    75%             450     450
  O1    Oak        4  10.0 m   0.0 m    75%              90      90
  O2    Oak        4  15.0 m   0.0 m    75%             135     135
  O3    Oak        4  20.0 m   0.0 m    75%             180     180
  Oak: m3/ha = cover x (12.000 x mean height + 0.0000 x mean squared height)
  Typical error for a plot that's left out of the fit: 0 m3/ha
  fir: m3/ha = cover x (20.000 x mean height + 0.0000 x mean squared height)
  Typical error for a plot that's left out of the fit: 0 m3/ha
  Yew: has 1 of the 3 plots that it needs, so it borrows and is marked *
  All plots: m3/ha = cover x (10.390 x mean height + 0.3093 x mean squared height)
  Typical error for a plot that's left out of the fit: 56 m3/ha

  VOLUME BY STAND
  Stand    Type  Hectares  m3/ha   Volume m3   Outside range  Clearing  Too few points
  Vale     Oak       0.16    128          21              0%        0%              0%
  Hill     fir       0.28    302          85              0%        0%              0%
  Thicket  fir       0.08    470*         38*           100%        0%              0%
  Edge     Oak       0.12      -           -              0%        0%             67%
  Total              0.52    274*        143*
  * Includes canopy outside the range of the measured plots.
  A stand needs half of its cells measured to have an estimate and be in the total.

  VOLUME BY TYPE
  Type  Hectares  m3/ha   Volume m3
  Oak       0.16    128          21
  fir       0.36    339*        122*

  CROWDED STANDS
  Stand    Hectares  m3/ha   Closed
  Thicket      0.08    470*    100%
  Crowded: half or more of the measured cells have 85% cover or more, and are at least 8.0 m high.

  WHERE ANOTHER PLOT WOULD HELP MOST
  Stand    Type    x   y  Height  Cover                        Why
  Vale     Oak    70  30  12.0 m    75%        least like any plot
  Edge     Oak    10  70  14.0 m    75%        least like any plot
  Thicket  fir    30  50  25.0 m   100%  brings 0.08 ha into range
  Hill     fir   110  10  24.0 m    75%        least like any plot
  Hill     fir    90  10  17.0 m    75%        least like any plot

  """

test "a type is one however it's spelled, and has a row of volume only if it has a stand"
    with scenarios {
  points = rows_of([[10, 20, 30, 12, 17, 24, 28], [10, 15, 20, 12], [], [14], [16]])
    + spot(6, 46, 0, 4, 22)
    + spot(26, 46, 0, 4, 25)
    + spot(26, 66, 1)
    + spot(46, 66, 1, 1, 3)
  plots = "plot,x,y,radius_m,m3_per_ha,species\nY1,10,90,9,200,Yew\n"
    + "F1,10,10,9,150,fir\nF2,30,10,9,300, FIR \nF3,50,10,9,450,Fir\n"
    + "O1,10,30,9,90,OAK\nO2,30,30,9,135,oak\nO3,50,30,9,180,oak\n"
  stands = " SPECIES,stand,wkt\n"
    + typed_stand("Oak", "Vale", 80, 20)
    + typed_stand("fir", "Hill", 140, 0)
    + typed_stand("FIR", "Thicket", 40, 40)
    + typed_stand("oak", "Edge", 60, 60)
  with_tool(() => {
    expect survey(Wood { points, plots, stands }, "--types Species")
      == CommandResult { stdout: respelled_report }
  })
}

test "a type's name can't break the lines of the report" with scenarios {
  stands = mixed_wood.stands.replace("oak", "\"red\noak\"")
  with_tool(() => {
    output = survey(Wood { ..mixed_wood, stands }, "--types kind").stdout
    expect output.contains("\nred\u{fffd}oak: has 0 of the 3 plots")
      and not output.contains("red\n")
  })
}

test "a missing type or column of types is refused, and so are too few plots in all"
    with scenarios {
  (plots, stands) = (mixed_wood.plots, mixed_wood.stands)
  with_tool(() => {
    expect survey(Wood { ..mixed_wood, plots: plots.replace("180,oak", "180, ") }, "--types kind")
      == refusal("plots.csv: line 7: the plot has no type")
    expect survey(Wood { ..mixed_wood, stands: stands.replace("oak", "") }, "--types kind")
      == refusal("stands.csv: line 3: the stand has no type")
    expect survey(Wood { ..mixed_wood, stands: stands.replace("kind", "species") }, "--types kind")
      == refusal("stands.csv: there's no column called kind")

    two_plots = kind_header + "F1,10,10,9,150,fir\nO1,10,30,9,90,oak\n"
    expect survey(Wood { ..mixed_wood, plots: two_plots }, "--types kind")
      == refusal("plots.csv: it takes 3 plots with canopy and enough laser points, and it has 2")
  })
}
