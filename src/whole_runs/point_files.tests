// Files of points: how several are put together, and those that are copies or change during a run.
import server/scenarios {
  CommandResult, read_file, set_disk_fault, start_command, wait, write_file,
}
import /src/las_files { Record, las_file }
import ./helpers { csv_header, finish, refusal, run_canopy, survey, with_tool, write_wood }
import ./woods { Wood, expected_report, longer_wood, small_wood, spot }

test "a cell that spans two files is one cell" with scenarios {
  with_tool(() => {
    write_file("b.xyz", "2 -42 7\n".repeat(5000))
    expect run_canopy("a.xyz b.xyz").stdout.starts_with("5,300 points in 3 cells of 20 m\n")
  })
}

test "the report counts each point that's set aside, from every file" with scenarios {
  noise = List.filled(1500, Record { x: 0, y: 0, z: 500, class: 7 })
  too_high = List.filled(1100, Record { x: 0, y: 0, z: 12_001 })
  with_tool(() => {
    write_file("c.las", las_file(noise + too_high + List.filled(2000, Record { x: 0, y: 0, z: 0 })))
    write_file("d.xyz", "0 0 -5.01\n".repeat(1030))
    expect run_canopy("a.xyz c.las d.xyz").stdout.starts_with(
      "2,300 points in 4 cells of 20 m\nSet aside: 1,500 as noise, 2,130 with impossible heights\n"
    )
  })
}

test "a file of points that has a bad line, is named twice or is missing is refused"
    with scenarios {
  with_tool(() => {
    write_file("bad.xyz", "1 2 3\n1 2\n")
    expect run_canopy("a.xyz bad.xyz")
      == refusal("bad.xyz: line 2: expected three numbers: x, y and height")
    expect run_canopy("a.xyz ./a.xyz") == refusal("./a.xyz: it's the same file as a.xyz")
    expect run_canopy("missing")
      == CommandResult { exit_code: 2, stderr: "canopy: missing: no such file or folder\n" }
  })
}

test "text that's cut short in its last line is refused" with scenarios {
  with_tool(() => {
    expect survey(Wood { ..small_wood, points: small_wood.points + "70 10" })
      == refusal("wood.xyz: line 13: expected three numbers: x, y and height")
  })
}

test "all three inputs may be as a spreadsheet saves them" with scenarios {
  points = "\u{feff}X,Y,Height\n"
    + (spot(10, 10, 1, 3, 10) + spot(30, 10, 1, 3, 20)).replace(" ", ",")
    + "\n"
    + (spot(50, 10, 1, 3, 30) + spot(70, 10, 1, 3, 26)).replace(" ", "\t").trim_end()
  wood = Wood {
    points: points.replace("\n", "\r\n"),
    plots: "\u{feff}M3_per_ha, Y ,X,crew,Plot,radius_m\r\n"
      + "150,10,10,north, P1 ,9\r\n,,,,,\r\n300,10,30,north,P2,9\r\n450,10,50,south,P3,9",
    stands: "WKT,Stand\r\n\"Polygon((0 0,0 20,80 20,80 0,0 0))\",Main\r\n",
  }

  with_tool(() => {
    expect survey(wood, "--csv") == CommandResult { stdout: csv_header + "Main,0.16,322.5,51.6,\n" }
  })
}

const two_passes_report = """
  28 points in 4 cells of 20 m
  Set aside: 0 as noise, 0 with impossible heights

  PLOTS
  Plot  Points  Height  Spread  Cover  Measured m3/ha  Fitted
  A          8  10.0 m   0.0 m    75%             120     120
  B          8  20.0 m   0.0 m    75%             240     240
  C          8  30.0 m   0.0 m    75%             360     360
  m3/ha = cover x (16.000 x mean height + 0.0000 x mean squared height)
  Typical error for a plot that's left out of the fit: 0 m3/ha

  VOLUME BY STAND
  Stand  Hectares  m3/ha   Volume m3   Outside range  Clearing  Too few points
  Oak        0.16    221*         35*            25%        0%              0%
  Total      0.16    221*         35*
  * Includes canopy outside the range of the measured plots.

  CROWDED STANDS
  None.
  Crowded: half or more of the measured cells have 85% cover or more, and are at least 8.0 m high.

  WHERE ANOTHER PLOT WOULD HELP MOST
  Stand   x   y  Height  Cover                        Why
  Oak    70  10  20.5 m    50%  brings 0.04 ha into range

  """

test "two passes that differ in one height are both counted" with scenarios {
  first = small_wood.points + spot(66, 6, 1, 1, 20)
  second = small_wood.points + spot(66, 6, 1, 1, 21)
  with_tool(() => {
    write_file("map.csv", "")
    write_file("first.xyz", first)
    expect survey(Wood { ..longer_wood, points: second }, "first.xyz")
      == CommandResult { stdout: two_passes_report }
  })
}

test "a copy of a tile is refused, and doesn't make a clearing of too few points" with scenarios {
  with_tool(() => {
    write_wood(longer_wood)
    for name in ["pond.xyz", "again/pond2.xyz"] { write_file(name, spot(66, 6, 2)) }
    expect run_canopy("--min-points 4 --map map.csv pond.xyz wood.xyz again/pond2.xyz")
      == refusal("again/pond2.xyz: it's a copy of pond.xyz")
    expect read_file("map.csv") is none
  })
}

// 1,501 points, of which one is moved. These files have one size and the same heights, so only a
// byte or two tells them apart.
fn near_copy(moved: Int, is_text: Bool) -> List<u8> {
  xs = List.filled_by(1501, n => i32(n == moved))
  if is_text { return xs.map(x => "{x} 0 0\n").join("").into_bytes() }
  las_file(xs.map(x => Record { x, y: 0, z: 0 }))
}

test "files are refused just when one has the bytes of another, wherever the rest differ" (
  choices: [u8; 4],
  is_text: Bool,
) with scenarios {
  tiles = choices.map(choice => near_copy([0, 1, 749, 750, 751, 1499, 1500][choice % 7], is_text))
  with_tool(() => {
    for at, bytes in tiles { write_file("tile{at}", bytes) }
    outcome = run_canopy("tile0 tile1 a.xyz tile2 tile3")
    for at, bytes in tiles {
      if tiles[..at].find(bytes) is some(earlier) {
        expect outcome == refusal("tile{at}: it's a copy of tile{earlier}")
        return
      }
    }

    expect outcome.exit_code == 0 and outcome.stdout.starts_with("6,304 points")
  })
}

test "a copy is refused if it holds a point, even one that's set aside" with scenarios {
  (bytes, has_point) = each(
    (las_file([]), false),
    (concat(["x y z\n\n"]), false),
    (las_file([Record { x: 0, y: 0, z: 0, is_withheld: true }]), true),
    (concat(["0 0 400\n"]), true),
  )
  with_tool(() => {
    for name in ["c", "d"] { write_file(name, bytes) }
    expect run_canopy("a.xyz b.xyz c d")
      == if has_point {
        refusal("d: it's a copy of c")
      } else {
        CommandResult { stdout: expected_report }
      }
  })
}

// Runs on "tile" and a.xyz. The tile gets new contents when the program has turned from one of the
// two to the other this many times.
fn run_while_changing(turns: Size, contents: [u8]) -> CommandResult {
  set_disk_fault(:stalled("tile"))
  process = start_command("--plots plots.csv --stands stands.csv tile a.xyz")
  for turn in 0..turns {
    wait(1s)
    set_disk_fault(:stalled(if turn % 2 == 0 { "a.xyz" } else { "tile" }), optional: true)
  }

  wait(1s)
  write_file("tile", contents)
  finish(process)
}

const tile_changed = CommandResult {
  exit_code: 2,
  stderr: "canopy: tile: it has changed since it was read\n",
}

test "a LAS file that's replaced during a run isn't read by its old header" with scenarios {
  records = List.filled(100, Record { x: 0, y: 0, z: 500 })
  with_tool(() => {
    write_file("tile", las_file(records))
    expect run_while_changing(3, las_file(records, format: 3)) == tile_changed
  })
}

// Each has a different report. The first two have one size, and so do the last two.
fn tile_version(number: Int) -> List<u8> {
  match number {
    0 => las_file(List.filled(100, Record { x: 0, y: 0, z: 500 }))
    1 => las_file(List.filled(100, Record { x: 0, y: 0, z: 500, class: 7 }))
    2 => las_file(List.filled(150, Record { x: 0, y: 0, z: 500 }), format: 3)
    3 => spot(10, 10, 50, 50, 20).into_bytes()
    4 => (spot(10, 10, 50, 50, 20) + spot(30, 10, 25, 75, 20)).into_bytes()
    else => (spot(10, 10, 50, 50, 25) + spot(30, 10, 25, 75, 25)).into_bytes()
  }
}

test "however and whenever a file changes, a report is of one whole version of it" with scenarios {
  (before, after, turns) = (tile_version(each(0..6)), tile_version(each(0..6)), each(0..6))
  with_tool(() => {
    whole_reports = [after, before].map(version => {
      write_file("tile", version)
      run_canopy("tile a.xyz")
    })

    outcome = run_while_changing(turns, after)
    is_refused = outcome.exit_code != 0 and outcome.stdout == ""
    expect whole_reports.has(outcome) or (is_refused and turns > 0)
  })
}
