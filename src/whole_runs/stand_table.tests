// The table of stand volumes that --csv prints.
import server/scenarios { CommandResult, read_file, write_file }
import ./helpers {
  csv_header, refusal, row_in, run_canopy, survey, typed_csv_header, with_tool, write_wood,
}
import ./woods {
  Strip, Wood, kind_header, mixed_wood, plots_along, rows_of, stand, strip_wood, typed_stand,
}

const hectare_cells = Wood {
  points: rows_of([[10, 20, 30, 26], [12, 14, 17, 11]], 100),
  plots: plots_along(100),
  stands: "stand,wkt\n"
    + stand("Upper Wood", 0, 400, depth: 100)
    + stand("Ash Dell", 0, 320, 100, 100),
}

// These leave the map to each test.
const on_hectare_cells = "--min-points 4 --cell-size 100 wood.xyz"

const hectare_cells_csv = csv_header + "Upper Wood,4.00,322.5,1290.0,\nAsh Dell,3.20,215.0,688.0,\n"

const hectare_cells_report = """
  32 points in 8 cells of 100 m
  Set aside: 0 as noise, 0 with impossible heights

  PLOTS
  Plot  Points  Height  Spread  Cover  Measured m3/ha  Fitted
  P1         4  10.0 m   0.0 m    75%             150     150
  P2         4  20.0 m   0.0 m    75%             300     300
  P3         4  30.0 m   0.0 m    75%             450     450
  m3/ha = cover x (20.000 x mean height + 0.0000 x mean squared height)
  Typical error for a plot that's left out of the fit: 0 m3/ha

  VOLUME BY STAND
  Stand       Hectares  m3/ha   Volume m3   Outside range  Clearing  Too few points
  Upper Wood      4.00    323       1,290              0%        0%              0%
  Ash Dell        3.20    215         688              0%        0%              0%
  Total           7.20    275       1,978

  CROWDED STANDS
  None.
  Crowded: half or more of the measured cells have 85% cover or more, and are at least 8.0 m high.

  WHERE ANOTHER PLOT WOULD HELP MOST
  Stand         x    y  Height  Cover                  Why
  Upper Wood  350   50  26.0 m    75%  least like any plot
  Ash Dell    150  150  14.0 m    75%  least like any plot
  Ash Dell    250  150  17.0 m    75%  least like any plot

  """

test "--csv prints the stand volumes in place of the report" with scenarios {
  with_tool(() => {
    write_wood(hectare_cells)
    expect run_canopy("--csv {on_hectare_cells}") == CommandResult { stdout: hectare_cells_csv }
    expect run_canopy(on_hectare_cells) == CommandResult { stdout: hectare_cells_report }
  })
}

test "--csv leaves the map as it is" with scenarios {
  with_tool(() => {
    write_wood(hectare_cells)
    expect run_canopy("--map map.csv --csv {on_hectare_cells}")
      == CommandResult { stdout: hectare_cells_csv }
    expect run_canopy("--map plain.csv {on_hectare_cells}").exit_code == 0
    expect read_file("map.csv") is some(map) and read_file("plain.csv") == map
  })
}

test "--csv refuses mistakes as the report does, and then prints no header" with scenarios {
  with_tool(() => {
    expect survey(
      Wood { ..hectare_cells, plots: plots_along(100, [150, 300]) },
      "--cell-size 100 --csv",
    ) == refusal("plots.csv: it takes 3 plots with canopy and enough laser points, and it has 2")

    write_wood(hectare_cells)
    for mistake in ["missing", "--types kind", "--map a.xyz", "--map no/map.csv"] {
      outcome = run_canopy("--csv {mistake} {on_hectare_cells}")
      expect outcome.exit_code != 0 and outcome.stdout == ""
      expect outcome == run_canopy("{mistake} {on_hectare_cells}")
    }
  })
}

test "--csv marks an estimate that's outside the range, in its note" with scenarios {
  lines = "Oak,0.08,250.0,20.0,\nFir,0.16,360.0,57.6,outside range\nFar,0.08,,,no estimate\n"
  with_tool(() => {
    expect run_canopy("--csv a.xyz b.xyz") == CommandResult { stdout: csv_header + lines }
  })
}

test "--csv marks a borrowed estimate, in its note" with scenarios {
  stands =
    mixed_wood.stands + typed_stand("yew", "Knoll", 20, 40) + typed_stand("yew", "Edge", 60, 60)
  points = mixed_wood.points + rows_of([[27], [27]], south: 40)
  lines = "Hill,fir,0.16,326.3,52.2,\nVale,oak,0.16,162.0,25.9,outside range\n"
    + "Knoll,yew,0.04,378.2,15.1,borrowed fit\nEdge,yew,0.12,,,no estimate\n"
  with_tool(() => {
    expect survey(Wood { ..mixed_wood, points, stands }, "--types kind --csv")
      == CommandResult { stdout: typed_csv_header + lines }
  })
}

test "--csv keeps only the hectares of a stand without an estimate" with scenarios {
  stands = "stand,wkt\n"
    + stand("Unflown", 0, 80, south: 20)
    + stand("Main", 0, 60)
    + stand("Sliver", 60, 65)
  lines = "Unflown,0.16,,,no estimate\nMain,0.12,300.0,36.0,\nSliver,0.01,,,no estimate\n"
  with_tool(() => {
    expect survey(
      Wood { points: rows_of([[10, 20, 30], [15]]), plots: plots_along(20), stands },
      "--csv",
    ) == CommandResult { stdout: csv_header + lines }
  })
}

test "--csv gives each stand's type second, as the report spells it" with scenarios {
  points = rows_of([[10, 20, 30, 26], [10, 15, 20, 17], [22, 13, 29]])
  plots = kind_header
    + "F1,10,10,9,150,fir\nF2,30,10,9,300,FIR\nF3,50,10,9,450,fir\n"
    + "O1,10,30,9,90,\"oak, old\"\nO2,30,30,9,135,\"oak, old\"\nO3,50,30,9,180,\"Oak, Old\"\n"
  stands = "kind,stand,wkt\n"
    + typed_stand("Fir", "Hill", 80, 0)
    + typed_stand("\" oak, old\"", "Vale", 80, 20)
    + typed_stand("fir ", "Brow", 60, 40)
  lines =
    "Hill,Fir,0.16,322.5,51.6,\nVale,\"oak, old\",0.16,139.5,22.3,\nBrow,Fir,0.12,320.0,38.4,\n"
  with_tool(() => {
    expect survey(Wood { points, plots, stands }, "--types kind --csv")
      == CommandResult { stdout: typed_csv_header + lines }
  })
}

test "--csv writes any name or type just as the map does" with scenarios {
  field = each("\"two\nlines\"", `"a ""b"", c"`, "=1+2", "007", "Épicéa\tnord")
  stands = "kind,stand,wkt\n" + typed_stand(field, field, 20, 0)
  with_tool(() => {
    expect survey(Wood { ..mixed_wood, stands }, "--types kind --csv").stdout
      .starts_with("{typed_csv_header}{field},{field},0.04,")
    map = read_file("map.csv") else ""
    expect map.contains("\n10,10,{field},wooded,") and map.contains(",yes,{field}\n")
  })
}

// 485.4 m³/ha on 8 ha would be 3883.2 m³.
test "--csv quotes names, and rounds a volume just once" with scenarios {
  (hill, rough) = (`"Hill, east"`, `"The ""Rough"""`)
  stands = "stand,wkt\n" + stand(hill, 400, 800, depth: 200) + stand(rough, 0, 400, depth: 200)
  (points, plots) = (rows_of([[10, 20, 30, 24]], 200), plots_along(200, [131, 318, 562]))
  lines = "{hill},8.00,485.4,3883.4,\n{rough},8.00,224.5,1796.0,\n"
  with_tool(() => {
    expect survey(Wood { points, plots, stands }, "--cell-size 200 --csv")
      == CommandResult { stdout: csv_header + lines }
  })
}

test "--csv has no separator or sign in a figure, however large or small" with scenarios {
  stands = "stand,wkt\n" + stand("Vast", 0, 100_000, depth: 100_000)
  with_tool(() => {
    for (plots, line) in [
      (plots_along(100, [100_000, 100_000, 100_000]), "Upper Wood,4.00,92142.9,368571.4,"),
      (plots_along(100, [0, 0, 0]).replace(",0\n", ",-0\n"), "Upper Wood,4.00,0.0,0.0,"),
    ] {
      expect survey(Wood { ..hectare_cells, plots }, "--cell-size 100 --csv").stdout.lines()[1]
        == line
    }

    expect survey(Wood { ..mixed_wood, stands }, "--cell-size 200 --csv")
      == CommandResult { stdout: csv_header + "Vast,1000000.00,,,no estimate\n" }
  })
}

// The value of a field, which has to be just digits, a point and this many places.
fn plain_number(field: Str, places: Int) -> F64 {
  (whole, fraction) = field.cut('.')
  expect whole.parse_digits(10) is not none and fraction?.parse_digits(10) is not none
  expect fraction?.size == places
  field.to_float() else panic("it's a number")
}

test "--csv has the report's figures and marks, and each figure is a plain number or blank" (
  strips: [Strip; 5],
  has_types: Bool,
) with scenarios {
  set_time_limit(120s)
  (types, option) = (["fir", "oak", "ash", "yew"], if has_types { "--types kind" } else { "" })
  with_tool(() => {
    full_report = survey(strip_wood(strips, types), option).stdout
    map = read_file("map.csv")
    write_file("map.csv", "")
    lines = survey(strip_wood(strips, types), "{option} --csv").stdout
      .lines()[1..]
      .map(line => Text(line))
    expect lines.size == strips.size and read_file("map.csv") == map
    for row, line in lines {
      fields = line.split(',').map(field => Text(field))
      shown = ["S{row}"] + row_in(full_report, "BY STAND", "S{row}")
      at = if has_types { 2 } else { 1 }
      expect fields.size == at + 4 and fields[..at + 1] == shown[..at + 1]
      expect plain_number(fields[at], 2) == 0.12

      note = fields[at + 3]
      for column in at + 1..=at + 2 {
        if shown[column] == "-" {
          expect fields[column] == "" and note == "no estimate"
          continue
        }

        rounded = shown[column].trim_suffix("*").replace(",", "").to_float() else panic("no figure")
        expect (plain_number(fields[column], 1) - rounded).abs() <= 0.5
        expect note
          == if not shown[column].ends_with("*") {
            ""
          } else if has_types and full_report.contains("\n{fields[1]}: has ") {
            "borrowed fit"
          } else {
            "outside range"
          }
      }
    }
  })
}
