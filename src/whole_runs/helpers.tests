// The tests in this folder run the real main on a simulated machine, a subject to a file. These
// helpers run it and read what it wrote, and those in woods.tests make its inputs.
import server/scenarios {
  CommandResult, HostProcess, read_file, run_command, set_disk_fault, write_file,
}
import /src/main
import ./woods { Wood, plot_list, plot_points, stand_list, stand_points }

// The machine starts with the first wood in woods.tests.
pub fn with_tool(scene: fn()) {
  files: [(Str, [u8])] = [
    ("plots.csv", plot_list),
    ("stands.csv", stand_list),
    ("a.xyz", plot_points),
    ("b.xyz", stand_points),
  ]
  scenarios.run(main.main, autostart: false, files: files, scene)
}

pub fn run_canopy(arguments: Str) -> CommandResult {
  run_command("--plots plots.csv --stands stands.csv {arguments}")
}

pub fn write_wood(wood: Wood) {
  write_file("wood.xyz", wood.points)
  write_file("plots.csv", wood.plots)
  write_file("stands.csv", wood.stands)
}

// Writes the wood, and surveys it with a map. Four points are enough to measure a cell.
pub fn survey(wood: Wood, arguments: Str = "") -> CommandResult {
  write_wood(wood)
  run_canopy("--min-points 4 --map map.csv {arguments} wood.xyz")
}

// Lets a run that's waiting for the disk go on to its end.
pub fn finish(process: HostProcess) -> CommandResult {
  set_disk_fault(:ok)
  exit_code = process.wait_for_exit(10s) else panic("the program hangs")
  CommandResult { exit_code, stdout: process.stdout(), stderr: process.stderr() }
}

pub fn refusal(message: Str) -> CommandResult {
  CommandResult { exit_code: 1, stderr: "canopy: {message}\n" }
}

pub const csv_header = "stand,hectares,m3_per_ha,volume_m3,note\n"
pub const typed_csv_header = "stand,type,hectares,m3_per_ha,volume_m3,note\n"

// The words on the section's first line that starts with this name, after the name.
pub fn row_in(report: Str, section: Str, name: Str) -> List<Text> {
  lines = (report.cut_text(section).1 else "").cut_text("\n\n").0.lines()
  line = lines.first_where(line => line.starts_with("{name} ")) else return []
  line[name.size..].words().map(word => Text(word))
}

// The lines of map.csv, with just the stand and the columns from the estimate on.
pub fn map_estimates() -> List<Text> {
  (read_file("map.csv") else "").lines().map(line => {
    fields = line.split(',').list()
    "{fields[2]},{fields[21..].join(",")}"
  })
}
