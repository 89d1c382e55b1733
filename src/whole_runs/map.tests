// What the map holds, and which files it may replace.
import server/scenarios {
  CommandResult, read_file, read_file_bytes, set_disk_fault, start_command, wait, write_file,
}
import ./helpers { csv_header, finish, map_estimates, run_canopy, survey, with_tool }
import ./woods {
  Wood, expected_report, longer_wood, mixed_wood, plot_list, plot_points, plots_along, rows_of,
  spot, stand, stand_points, typed_stand,
}

test "the map has every cell of every stand, and marks just those outside the range"
    with scenarios {
  with_tool(() => {
    expect run_canopy("a.xyz b.xyz --map map.csv") == CommandResult { stdout: expected_report }
    text = read_file("map.csv") else ""
    summaries = text.lines().map(line => {
      fields = line.split(',').list()
      [fields[2], fields[21], fields[22]].filter(field => field != "").join(" ")
    })

    expect summaries == [
      "stand m3_per_ha outside_range",
      "100.0 no",
      "360.0 no",
      "480.0 no",
      "Oak 200.0 no",
      "Oak 300.0 no",
      "Fir 720.0 yes",
      "Fir 360.0 no",
      "Fir 0.0 yes",
      "Fir",
      "Far",
      "Far",
    ]
  })
}

test "the map tells a clearing from a cell with too few points" with scenarios {
  with_tool(() => {
    write_file("b.xyz", "-1 0 0\n-1 0 0\n-1 0 0\n1 1 0\n1 1 0\n21 1 0\n21 1 10\n21 1 30\n21 1 32\n")
    expect run_canopy("a.xyz b.xyz --min-points 3 --map map.csv").exit_code == 0
    expect (read_file("map.csv") else "").lines()[4..8] == [
      "-10,10,,clearing,3,3,0,0,0,0,0,100.00,0.00,0.00,0.00,0.00,0.00,0.00,0.00,0.00,,0.0,yes",
      "10,10,Oak,too_few_points,2,2,0,0,0,0,0,,,,,,,,,,,,",
      "30,10,Oak,wooded,4,1,0,0,1,0,2,25.00,0.00,0.00,25.00,0.00,50.00,75.00,24.00,9.93,-0.69,360.0,yes",
      "50,10,Fir,too_few_points,0,0,0,0,0,0,0,,,,,,,,,,,,",
    ]
  })
}

const every_status_map = """
  x,y,stand,status,points,ground_points,shrub_points,low_points,middle_points,high_points,top_points,ground_percent,shrub_percent,low_percent,middle_percent,high_percent,top_percent,cover_percent,height_m,spread_m,skewness,m3_per_ha,outside_range
  10,10,Main,wooded,4,1,0,0,3,0,0,25.00,0.00,0.00,75.00,0.00,0.00,75.00,10.00,0.00,,150.0,no
  30,10,Main,wooded,4,1,0,0,0,3,0,25.00,0.00,0.00,0.00,75.00,0.00,75.00,20.00,0.00,,300.0,no
  50,10,Main,wooded,4,1,0,0,0,0,3,25.00,0.00,0.00,0.00,0.00,75.00,75.00,30.00,0.00,,450.0,no
  70,10,Main,wooded,6,1,1,1,1,1,1,16.66,16.66,16.66,16.66,16.66,16.66,66.66,15.50,10.52,0.11,206.6,yes
  90,10,Main,clearing,4,3,1,0,0,0,0,75.00,25.00,0.00,0.00,0.00,0.00,0.00,0.00,0.00,,0.0,yes
  110,10,Main,too_few_points,3,3,0,0,0,0,0,,,,,,,,,,,,
  130,10,Main,too_few_points,0,0,0,0,0,0,0,,,,,,,,,,,,
  150,10,,wooded,4,1,0,0,3,0,0,25.00,0.00,0.00,75.00,0.00,0.00,75.00,12.00,0.00,,180.0,no

  """

test "the map has each status, and counts a height on a layer's floor in that layer"
    with scenarios {
  points = rows_of([[10, 20, 30]])
    + "60 0 -5\n60 0 0.5\n60 0 2\n60 0 10\n60 0 20\n60 0 30\n"
    + "90 10 0\n90 10 0\n90 10 0.499\n90 10 1.999\n"
    + spot(110, 10, 3)
    + spot(150, 10, 1, 3, 12)
  stands = "stand,wkt\n" + stand("Main", 0, 140)
  with_tool(() => {
    expect survey(Wood { points, plots: plots_along(20), stands }, "--csv")
      == CommandResult { stdout: csv_header + "Main,0.28,221.3,62.0,outside range\n" }
    expect read_file("map.csv") == every_status_map
  })
}

test "the map's estimates and marks follow each cell's type, which it gives last" with scenarios {
  stands = "kind,stand,wkt\n"
    + typed_stand("Fir", "Hill", 60, 0)
    + typed_stand("oak", "Vale", 100, 20)
    + typed_stand("FIR", "Edge", 20, 40)
    + typed_stand("yew", "Knoll", 20, 60)
  points = mixed_wood.points + rows_of([[27], [27]], south: 40)
  with_tool(() => {
    _ = survey(Wood { ..mixed_wood, points, stands }, "--types kind")
    expect map_estimates() == [
      "stand,m3_per_ha,outside_range,type",
      "Hill,150.0,no,Fir",
      "Hill,300.0,no,Fir",
      "Hill,450.0,no,Fir",
      ",378.2,yes,",
      "Vale,90.0,no,oak",
      "Vale,135.0,no,oak",
      "Vale,180.0,no,oak",
      "Vale,243.0,yes,oak",
      "Vale,,,oak",
      "Edge,405.0,no,Fir",
      "Knoll,378.2,yes,yew",
    ]
  })
}

test "a long type fits on the map's lines" with scenarios {
  long = "oak".repeat(2000)
  stands = mixed_wood.stands.replace("oak", long)
  with_tool(() => {
    _ = survey(Wood { ..mixed_wood, stands }, "--types kind")
    expect map_estimates().last() == "Vale,378.2,yes,{long}"
  })
}

test "the map never replaces an input" with scenarios {
  an_input = CommandResult {
    exit_code: 2,
    stderr: "canopy: --map names one of the inputs (see --help)\n",
  }

  with_tool(() => {
    expect run_canopy("a.xyz --map ./a.xyz") == an_input
    expect read_file("a.xyz") == plot_points
    expect run_canopy("a.xyz --map plots.csv") == an_input
    expect read_file("plots.csv") == plot_list
    expect run_canopy("a.xyz --map no/map.csv").exit_code == 3
  })
}

const not_a_map = CommandResult {
  exit_code: 2,
  stderr: "canopy: --map names a file that isn't an earlier map (see --help)\n",
}

test "a tile that's taken for the map's name is left alone" with scenarios {
  with_tool(() => {
    expect run_canopy("--map b.xyz a.xyz") == not_a_map
    expect read_file("b.xyz") == stand_points
  })
}

const map_start = "x,y,stand,status,points,"

test "a map replaces only an empty file or an earlier map, even one that's saved during the run" (
  shared: u8,
  rest: List<u8>,
  is_late: Bool,
) with scenarios {
  contents = concat([map_start.first_bytes(shared % 32), rest])
  with_tool(() => {
    outcome = if is_late {
      set_disk_fault(:stalled("b.xyz"))
      process = start_command("--plots plots.csv --stands stands.csv a.xyz b.xyz --map out")
      wait(1s)
      write_file("out", contents)
      finish(process)
    } else {
      write_file("out", contents)
      run_canopy("a.xyz b.xyz --map out")
    }

    if contents.is_empty() or contents.starts_with(map_start) {
      expect outcome == CommandResult { stdout: expected_report }
      expect (read_file("out") else "").lines().size == 12
    } else {
      expect outcome == not_a_map and read_file_bytes("out") == contents
    }
  })
}

test "a file that's one byte from starting as a map does is refused, before any point is read"
    with scenarios {
  at = each(0..map_start.size)
  with_tool(() => {
    write_file("out", concat([map_start.bytes[..at], "?", map_start.bytes[at + 1..]]))
    expect run_canopy("missing --map out") == not_a_map
  })
}

const four_cells_report = """
  16 points in 4 cells of 20 m
  Set aside: 0 as noise, 0 with impossible heights

  PLOTS
  Plot  Points  Height  Spread  Cover  Measured m3/ha  Fitted
  A          4  10.0 m   0.0 m    75%             120     120
  B          4  20.0 m   0.0 m    75%             240     240
  C          4  30.0 m   0.0 m    75%             360     360
  m3/ha = cover x (16.000 x mean height + 0.0000 x mean squared height)
  Typical error for a plot that's left out of the fit: 0 m3/ha

  VOLUME BY STAND
  Stand  Hectares  m3/ha   Volume m3   Outside range  Clearing  Too few points
  Oak        0.16    240          38              0%        0%              0%
  Total      0.16    240          38

  CROWDED STANDS
  None.
  Crowded: half or more of the measured cells have 85% cover or more, and are at least 8.0 m high.

  WHERE ANOTHER PLOT WOULD HELP MOST
  Stand   x   y  Height  Cover                  Why
  Oak    70  10  20.0 m    75%  least like any plot

  """

test "a run that forgot the map's name can be repeated with it, over an earlier map"
    with scenarios {
  with_tool(() => {
    write_file("a.xyz", spot(66, 6, 1, 3, 20))
    _ = survey(longer_wood, "a.xyz")
    whole_map = read_file("map.csv")
    write_file("map.csv", map_start + "\n")
    expect run_canopy("--min-points 4 --map a.xyz wood.xyz") == not_a_map
    expect run_canopy("--min-points 4 --map map.csv a.xyz wood.xyz")
      == CommandResult { stdout: four_cells_report }
    expect read_file("map.csv") == whole_map
  })
}

test "maps with and without types replace each other" with scenarios {
  with_tool(() => {
    for options in ["", "--types kind", ""] {
      expect survey(mixed_wood, options).exit_code == 0
      expect map_estimates()[0].ends_with(",type") == (options != "")
    }
  })
}
