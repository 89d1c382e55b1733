// These tests run the real main on a simulated machine.
import server/scenarios { CommandResult, read_file, run_command, write_file }
import ./las_files { Record, las_file }

fn with_tool(scene: fn()) {
  scenarios.run(main, autostart: false, files: [("a.xyz", "x,y,z\n1,1,5\n20,1,5\n")], scene)
}

fn refusal(message: Str) -> CommandResult {
  CommandResult { exit_code: 1, stderr: "canopy: {message}\n" }
}

test "a cell that spans two files is one cell" with scenarios {
  with_tool(() => {
    write_file("b.xyz", "2 2 7\n".repeat(5000))
    expect run_command("a.xyz b.xyz") == CommandResult { stdout: "5002 points in 2 cells\n" }
  })
}

test "files of points that can't be used" with scenarios {
  with_tool(() => {
    write_file("bad.xyz", "1 2 3\n1 2\n")
    expect run_command("a.xyz bad.xyz")
      == refusal("bad.xyz: line 2: expected three numbers: x, y and height")
    expect run_command("a.xyz ./a.xyz") == refusal("./a.xyz: it's the same file as a.xyz")
    expect run_command("missing")
      == CommandResult { exit_code: 2, stderr: "canopy: missing: no such file or folder\n" }
  })
}

test "a LAS file is read in batches, and refused if it's cut short" with scenarios {
  file = las_file(List.filled_by(5000, i => Record { x: i32(i), y: 0, z: 500 }))
  with_tool(() => {
    write_file("whole.las", file)
    expect run_command("whole.las") == CommandResult { stdout: "5000 points in 3 cells\n" }

    write_file("cut.las", file[..file.size - 1])
    expect run_command("cut.las")
      == refusal("cut.las: the header lists 5000 points, but the file holds 4999")

    write_file("empty.las", "")
    expect run_command("empty.las") == refusal("empty.las: it's empty")
  })
}

test "the map tells a clearing from a cell with too few points" with scenarios {
  with_tool(() => {
    write_file("b.xyz", "-1 0 0\n-1 0 0\n-1 0 0\n1 1 0\n1 1 0\n21 1 0\n21 1 10\n21 1 30\n21 1 32\n")
    expect run_command("b.xyz --min-points 3 --map map.csv").exit_code == 0
    expect (read_file("map.csv") else "").lines()[1..] == [
      "-10,10,clearing,3,3,0,0,0,0,0,100.00,0.00,0.00,0.00,0.00,0.00,0.00,0.00,0.00,",
      "10,10,too_few_points,2,2,0,0,0,0,0,,,,,,,,,,",
      "30,10,wooded,4,1,0,0,1,0,2,25.00,0.00,0.00,25.00,0.00,50.00,75.00,24.00,9.93,-0.69",
    ]
  })
}

test "the map never replaces an input" with scenarios {
  with_tool(() => {
    expect run_command("a.xyz --map ./a.xyz").exit_code == 2
    expect read_file("a.xyz") == "x,y,z\n1,1,5\n20,1,5\n"
    expect run_command("a.xyz --map no/map.csv").exit_code == 3
  })
}
