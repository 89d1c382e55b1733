import system { FakeDisk }
import ./grid { Cell }
import ./lookups { tallies_in }
import ./tally { Tally }
import ./xyz

with Fs, Disk, FileInfo, FileControl = FakeDisk.new()

test "the parts follow each other, and cover everything" (total: u16, limit: u8) {
  var at = 0
  for part in parts(total, Int(limit) + 1) {
    expect part.first == at and 0 < part.size() <= Int(limit) + 1
    at = part.end
  }

  expect at == total
}

type Outcome = tallies(Map<Cell, Tally>) | refused(Text)

fn outcome(take surveyor: Surveyor) -> Outcome {
  var survey = Survey([])
  survey.add(surveyor.finish())
  :tallies(tallies_in(survey.cells))
}

fn in_parts(file: io.File, part_size: Size, step: Size) -> Outcome {
  var surveyor = Surveyor(Grid { metres: 1 }, [], 100)
  for part in parts(file.size(), part_size) {
    read_text(file, file.size(), part, step, edit surveyor) catch Problem(problem) {
      return :refused(problem.message)
    }
  }

  outcome(surveyor)
}

// The plain version.
fn line_by_line(file: io.File) -> Outcome {
  var surveyor = Surveyor(Grid { metres: 1 }, [], 0), points = Points(), number = 0
  file.each_line(line => {
    number += 1
    xyz.read_line(line, number == 1, edit points)
  }) catch Problem(problem) {
    return :refused("line {number}: {problem.message}")
  }

  surveyor.add(points)
  outcome(surveyor)
}

test "however a text file is cut up, each line is read once" (choices: [u8; 5], middle: List<u8>) {
  mark = byte_order_mark[..3 * Int(choices[0] % 2)]
  starts: [Str] = ["", "x,y,z\r\n", "\n", "9 9 9\n", "\nx y z\n"]
  lines: [Str] = ["1 2 3\n", "4.5,6,17.25\r\n", "\n", "\r\n", "1e1 2 3.00001\n"]
  ends: [Str] = ["\n", "7 7 7", "7 7 7\r", "\r", "7 7\n", "x y z", "7 7 7\r\r\n"]
  body = middle.first_items(8).map(choice => Text(lines[choice % 5])).join("")
  io.save("points", concat([mark, starts[choices[1] % 5], body, ends[choices[2] % 7]]))

  file = io.open("points")
  expect in_parts(file, Int(choices[3] % 40) + 1, Int(choices[4] % 40) + 1) == line_by_line(file)
}
