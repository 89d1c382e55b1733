// The command line's options. The other tests of the whole command are in whole_runs/, by subject.
import server/scenarios { CommandResult, read_file, run_command, write_file }
import ./whole_runs/helpers { survey, with_tool }
import ./whole_runs/woods { mixed_wood }

test "--types needs a column, and ignores the spaces around it" with scenarios {
  with_tool(() => {
    for empty in ["--types ''", "--types=", "--types ' '"] {
      expect survey(mixed_wood, empty) == CommandResult {
        exit_code: 2,
        stderr: "canopy: --types: needs the name of a column (see --help)\n",
      }
    }

    expect survey(mixed_wood, "--types ' KIND '").stdout.contains("\nHill   fir  ")
  })
}

test "an option that's given twice is refused, before anything is read or written" with scenarios {
  (option, first, second) = each(
    ("--plots", "more.csv", "plots.csv"),
    ("--stands", "more.csv", "stands.csv"),
    ("--map", "other.csv", "map.csv"),
    ("--types", "species", "kind"),
    ("--cell-size", "10", "20"),
    ("--min-points", "4", "100"),
    ("--closed-cover", "70", "85"),
  )

  twice = "{option} {each(first, second)} a.xyz {option}{each(" ", "=")}{second}"
  others = ["--plots plots.csv", "--stands stands.csv", "--map map.csv", "--csv"].filter(
    other => not other.starts_with(option)
  )
  with_tool(() => {
    write_file("more.csv", "plot,x,y,radius_m,m3_per_ha\nP4,30,10,4,280\n")
    for tile in ["b.xyz", "missing"] {
      expect run_command("{twice} {others.join(" ")} {tile}")
        == CommandResult { exit_code: 2, stderr: "canopy: {option} was given twice (see --help)\n" }
    }

    expect read_file("map.csv") is none and read_file("other.csv") is none
  })
}
