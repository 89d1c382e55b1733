// Reads points from text, which has x, y and the height above ground on each line, in metres.
import ./grid { Position, parse_coordinate }
import ./points { Points }
import ./problem { Problem }

pub const separators = ascii_set(", \t")

// Adds the line's point, if it has one. The first line may be a header.
pub fn read_line(line: [u8], is_first: Bool, edit points: Points) {
  proved require points.is_sound()
  claim points.is_sound()

  fields = line.split_in(separators).filter(field => not field.is_empty())
  if fields.is_empty() or (is_first and is_header(fields)) { return }

  [x, y, height] = fields else fail Problem("expected three numbers: x, y and height")
  position = Position {
    x: parse_coordinate(x) else fail Problem("x isn't a coordinate in metres"),
    y: parse_coordinate(y) else fail Problem("y isn't a coordinate in metres"),
  }

  height_mm = parse_coordinate(height) else fail Problem("the height isn't a number of metres")
  points.push(position, height_mm)
}

fn is_header(fields: [[u8]]) -> Bool {
  [x, y, z] = fields else return false
  x.equals_no_case_ascii("x")
    and y.equals_no_case_ascii("y")
    and (z.equals_no_case_ascii("z") or z.equals_no_case_ascii("height"))
}
