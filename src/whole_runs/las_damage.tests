// LAS files that are cut short, zeroed or garbled.
import server/scenarios { CommandResult, read_file, write_file }
import /src/las_files { Coordinate, Record, las_file, set_offset, set_scale, with_bounds }
import ./helpers { csv_header, refusal, run_canopy, survey, with_tool }
import ./woods { open_ended_wood }

test "a LAS file is read in batches, and refused if it's cut short" with scenarios {
  file = las_file(List.filled_by(5000, i => Record { x: i32(i), y: 0, z: 500 }))
  with_tool(() => {
    write_file("whole.las", file)
    expect run_canopy("a.xyz whole.las").stdout.starts_with("5,300 points in 6 cells of 20 m\n")

    write_file("cut.las", file[..file.size - 1])
    expect run_canopy("cut.las")
      == refusal("cut.las: the header lists 5000 points, but the file holds 4999")

    write_file("empty.las", "")
    expect run_canopy("empty.las") == refusal("empty.las: it's empty")
  })
}

test "a LAS file whose download left zeros at its end is refused" with scenarios {
  var file = las_file(List.filled(300, Record { x: 5000, y: 0, z: 2000 }))
  file[file.size - 200 * 28..].fill(0)
  with_tool(() => {
    write_file("part.las", file)
    expect run_canopy("a.xyz part.las")
      == refusal("part.las: some records are all zeros, as if a download or a copy didn't finish")
  })
}

// Each point is an x, a y and a height in metres, and a class.
fn las_in_metres(points: [(i32, i32, i32, u8)]) -> List<u8> {
  records = points.map(((x, y, z, class)) => Record { x: 256 * x, y: 256 * y, z: 256 * z, class })
  var file = las_file(records, minor: 4, format: 0)
  for axis in Coordinate.all {
    set_scale(edit file, axis, 1.0 / 256.0)
    set_offset(edit file, axis, 0.0)
  }

  file
}

const edge_points: List<(i32, i32, i32, u8)> = [
  (63, 10, 0, 1),
  (77, 10, 24, 1),
  (70, 3, 24, 1),
  (70, 17, 24, 1),
]

fn unbounded_las() -> List<u8> {
  las_in_metres([(89, 10, 0, 1), (90, 10, 16, 1), (91, 10, 16, 1), (92, 10, 16, 1)])
}

test "a LAS file may have records 1 m outside its bounds, or have no bounds" with scenarios {
  with_tool(() => {
    write_file("edge.las", with_bounds(las_in_metres(edge_points), 64.0, 76.0, 4.0, 16.0))
    write_file("unbounded.las", unbounded_las())
    expect survey(open_ended_wood, "--csv edge.las unbounded.las")
      == CommandResult { stdout: csv_header + "Main,0.20,300.0,60.0,\n" }
  })
}

test "a LAS file with a record further out is refused, even if that's noise" with scenarios {
  file = las_in_metres(edge_points + [(70, 18, 24, 7)])
  with_tool(() => {
    write_file("garbled.las", with_bounds(file, 64.0, 76.0, 4.0, 16.0))
    expect survey(open_ended_wood, "--csv garbled.las")
      == refusal("garbled.las: a record at 70, 18 is over 1 m outside the header's bounds")
    expect read_file("map.csv") is none
  })
}

test "a LAS file with a stray byte is refused" with scenarios {
  with_tool(() => {
    write_file("stray.las", concat([unbounded_las(), "x"]))
    expect survey(open_ended_wood, "--csv stray.las")
      == refusal("stray.las: part of a record is left over after the points")
  })
}
