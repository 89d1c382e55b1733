// The warnings of elevations and of plots with too few points, in the report and with --csv.
import server/scenarios { CommandResult, write_file }
import /src/las_files { Record, las_file }
import ./helpers { csv_header, refusal, run_canopy, survey, with_tool, write_wood }
import ./woods {
  Wood, mixed_wood, open_ended_wood, plots_along, rows_of, small_wood, spot, stand, strip_types,
}

// Returns the report's warnings, and checks that --csv has the same on standard error.
fn warnings(files: Str) -> List<Text> {
  (outcome, as_csv) = (run_canopy(files), run_canopy("--csv {files}"))
  expect outcome.exit_code == 0 and outcome.stderr == ""
  lines = outcome.stdout.cut_text("\n\nPLOTS").0.lines()[2..].map(line => Text(line))
  expect as_csv.exit_code == 0 and not as_csv.stdout.contains("Warning")
  expect as_csv.stderr == lines.map(line => "{line}\n").join("")
  lines
}

fn warning_of(name: Str) -> Text {
  "Warning: hardly any points of {name} are on the ground. Are its heights elevations?"
}

test "high elevations are refused, and low ones get a warning" with scenarios {
  with_tool(() => {
    write_file("hill.xyz", "0 0 412\n".repeat(301))
    expect run_canopy("a.xyz hill.xyz")
      == refusal("most heights are impossible: they have to be in metres above the ground")

    write_file("lowland.xyz", "0 0 41\n".repeat(9000))
    expect run_canopy("a.xyz lowland.xyz").stdout.contains("Warning: hardly any points")
  })
}

test "one more impossible height than there are points refuses the survey" with scenarios {
  with_tool(() => {
    write_file("hill.xyz", List.filled_by(13, n => spot(70, 10, 0, 1, 400 + n)).join(""))
    expect survey(small_wood, "hill.xyz")
      == refusal("most heights are impossible: they have to be in metres above the ground")
  })
}

const raised_tiles_report = """
  213 points in 5 cells of 20 m
  Set aside: 0 as noise, 3 with impossible heights
  Warning: hardly any points of raised.xyz are on the ground. Are its heights elevations?
  Warning: hardly any points of hill.xyz are on the ground. Are its heights elevations?

  PLOTS
  Plot  Points  Height  Spread  Cover  Measured m3/ha  Fitted
  A          4  10.0 m   0.0 m    75%             120     120
  B          4  20.0 m   0.0 m    75%             240     240
  C          4  30.0 m   0.0 m    75%             360     360
  m3/ha = cover x (16.000 x mean height + 0.0000 x mean squared height)
  Typical error for a plot that's left out of the fit: 0 m3/ha

  VOLUME BY STAND
  Stand  Hectares  m3/ha   Volume m3   Outside range  Clearing  Too few points
  Oak        0.12    240          29              0%        0%              0%
  Total      0.12    240          29

  CROWDED STANDS
  None.
  Crowded: half or more of the measured cells have 85% cover or more, and are at least 8.0 m high.

  WHERE ANOTHER PLOT WOULD HELP MOST
  No wooded cell is free for one.

  """

test "a tile of elevations is named, though the survey as a whole has enough ground"
    with scenarios {
  with_tool(() => {
    write_file("raised.xyz", spot(6, 46, 1, 100, 45))
    write_file("dense.xyz", spot(26, 46, 1, 99, 25))
    write_file("hill.xyz", spot(46, 46, 0, 3, 400))
    expect survey(small_wood, "raised.xyz dense.xyz hill.xyz")
      == CommandResult { stdout: raised_tiles_report }
  })
}

// How many points of each kind a file has.
data Mix {
  ground: Int where 0 <= it <= 2,
  shrub: u8,
  too_low: Int where 0 <= it <= 40,
  too_high: Int where 0 <= it <= 40,
  noise: u8,
  is_text: Bool,
}

fn Mix.file(self, x: i32) -> List<u8> {
  records = [(@ground, 49), (Int(@shrub), 50), (@too_low, -501), (@too_high, 12_001)].flat_map(
    ((count, z)) => List.filled(count, Record { x, y: 0, z: i32(z) })
  )
  if @is_text {
    return concat(["x y z\n", records.map(record => "{x} 0 {F64(record.z) / 100.0}\n").join("")])
  }

  las_file(records + List.filled(@noise, Record { x, y: 0, z: 0, class: 7 }))
}

test "a file gets a warning just when under 1% of all its points but noise are on the ground" (
  mixes: [Mix; 3],
) with scenarios {
  with_tool(() => {
    var expected = List<Text>()
    for at, mix in reverse mixes {
      write_file("tile{at}", mix.file(i32(at)))
      if 99 * mix.ground < Int(mix.shrub) + mix.too_low + mix.too_high {
        expected.push(warning_of("./tile{at}"))
      }
    }

    expect warnings("./tile2 a.xyz ./tile1 ./tile0") == expected
  })
}

test "the whole survey's warning stands alone" with scenarios {
  with_tool(() => {
    write_file("lowland.xyz", spot(0, 0, 0, 7700, 41))
    expect warnings("a.xyz lowland.xyz") == [warning_of("lowland.xyz")]
    write_file("lowland.xyz", spot(0, 0, 0, 7701, 41))
    expect warnings("a.xyz lowland.xyz")
      == ["Warning: hardly any points are on the ground. Are the heights elevations?"]
  })
}

test "--csv warns of elevations on standard error, unless the run is refused" with scenarios {
  wood = Wood {
    points: rows_of([[10, 20, 30, 26]]),
    plots: plots_along(20),
    stands: "stand,wkt\n" + stand("Main", 0, 80),
  }

  with_tool(() => {
    write_wood(wood)
    write_file("high.xyz", "206 6 95\n206.8 6 96\n207.6 6 97\n208.4 6 98\n")
    expect run_canopy("--min-points 4 --csv wood.xyz high.xyz") == CommandResult {
      stdout: csv_header + "Main,0.16,322.5,51.6,\n",
      stderr: warning_of("high.xyz") + "\n",
    }

    for mistake in ["--min-points 5", "--min-points 4 --map no/map.csv"] {
      expect run_canopy("{mistake} --csv wood.xyz high.xyz")
        == run_canopy("{mistake} wood.xyz high.xyz")
    }
  })
}

fn left_out(name: Str) -> Text {
  "Warning: plot {name} has too few points, so it's left out of the fit.\n"
}

test "--csv names each plot that's left out of the fit" with scenarios {
  points = open_ended_wood.points + spot(70, 10, 1, 2, 14) + spot(90, 10, 1, 3, 16)
  plots = plots_along(20).replace("P2", "P9,500,10,5,380\nP2") + "P4,70,10,5,200\n"
  stands = open_ended_wood.stands + stand("Belt", 0, 100_000, south: 20)
  with_tool(() => {
    expect survey(Wood { points, plots, stands }, "--csv") == CommandResult {
      stdout: csv_header + "Main,0.20,285.0,57.0,\nBelt,200.00,,,no estimate\n",
      stderr: left_out("P9") + left_out("P4"),
    }
  })
}

const odd_names = [
  "Q",
  "Épicéa, 2",
  "a\nb",
  "a\tb",
  "\u{1b}[31m",
  "a\u{200e}b",
  "a\u{202e}b",
  "a\u{2028}b",
]

data ExtraPlot { name: u8, points: Int where 0 <= it <= 5, is_bare: Bool, forest_type: u8 }

test "the report and --csv both name just the plots with too few points, alike and in order" (
  extras: [ExtraPlot; 4],
  has_types: Bool,
) with scenarios {
  var points = mixed_wood.points, plots = mixed_wood.plots
  for at, extra in extras {
    points.add(spot(20 * at, 90, 0, extra.points, if extra.is_bare { 0 } else { 20 }))
    name = odd_names[Int(extra.name) % odd_names.size]
    plots.add("\"{name}{9 - at}\",{20 * at},90,9,200,{strip_types[extra.forest_type % 3]}\n")
  }

  options = if has_types { "high.xyz --types kind" } else { "high.xyz" }
  with_tool(() => {
    write_file("high.xyz", spot(200, 0, 0, 4, 95))
    full_report = survey(Wood { ..mixed_wood, points, plots }, options).stdout
    rows = (full_report.cut_text("\nO3 ").1 else "").lines()[1..]
    var expected = warning_of("high.xyz") + "\n"
    for at, extra in extras {
      expect rows[at].ends_with("too few points") == (extra.points < 4)
      if extra.points < 4 { expected.add(left_out(rows[at].cut_text("  ").0)) }
    }

    outcome = survey(Wood { ..mixed_wood, points, plots }, "{options} --csv")
    expect outcome.exit_code == 0 and outcome.stderr == expected
  })
}
