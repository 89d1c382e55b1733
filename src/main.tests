// These tests run the real main on a simulated machine.
import server/scenarios { CommandResult, run_command, write_file }

fn with_tool(scene: fn()) {
  scenarios.run(main, autostart: false, files: [("a.xyz", "x,y,z\n1,1,5\n20,1,5\n")], scene)
}

fn refusal(message: Str) -> CommandResult {
  CommandResult { exit_code: 1, stderr: "canopy: {message}\n" }
}

test "a cell that spans two files is one cell" with scenarios {
  with_tool(() => {
    write_file("b.xyz", "2 2 7\n".repeat(5000))
    expect run_command("a.xyz b.xyz") == CommandResult { stdout: "5002 points in 2 cells\n" }
  })
}

test "files of points that can't be used" with scenarios {
  with_tool(() => {
    write_file("bad.xyz", "1 2 3\n1 2\n")
    expect run_command("a.xyz bad.xyz")
      == refusal("bad.xyz: line 2: expected three numbers: x, y and height")
    expect run_command("a.xyz ./a.xyz") == refusal("./a.xyz: it's the same file as a.xyz")
    expect run_command("missing")
      == CommandResult { exit_code: 2, stderr: "canopy: missing: no such file or folder\n" }
  })
}
