// Reads a POLYGON or a MULTIPOLYGON in well-known text, as a GIS exports it.
import scan
import ./grid { Position, parse_coordinate }
import ./outline { Outline, Ring }
import ./problem { Problem }

const letters = ascii_set_where(c => c is 'a'..='z' | 'A'..='Z')
const number_bytes = ascii_set("0123456789+-.eE")

pub fn parse(text: Str) -> Outline {
  var scanner = scan.new(text), rings = List<Ring>()
  kind = scanner.eat_word(letters).upper_ascii()
  if kind is not "POLYGON" | "MULTIPOLYGON" { fail Problem("expected POLYGON or MULTIPOLYGON") }

  // Each corner may have an elevation and a measure after x and y, which aren't used.
  extras = scanner.eat_word(letters).upper_ascii()
  if extras is not "" | "Z" | "M" | "ZM" { fail Problem("expected corners after {kind}") }

  {
    if kind == "POLYGON" {
      read_polygon(edit scanner, edit rings)
    } else {
      read_list(edit scanner, (edit inner) => read_polygon(edit inner, edit rings))
    }

    scanner.expect_end()
  } catch scan.ParseError(error) {
    fail Problem("{error.message}, at character {error.offset + 1} of the outline")
  }

  Outline { rings }
}

// Reads one or more items, in parentheses and separated by commas.
fn read_list(edit scanner: scan.Scanner, read_item: fn(edit scan.Scanner) fails scan.ParseError) {
  scanner.expect_token("(")
  read_item(edit scanner)
  while scanner.eat_token(",") { read_item(edit scanner) }
  scanner.expect_token(")")
}

// A polygon's first ring is its outside, and any others are holes.
fn read_polygon(edit scanner: scan.Scanner, edit rings: List<Ring>) {
  outside = rings.size
  read_list(edit scanner, (edit inner) => {
    corners = read_corners(edit inner)
    rings.push(Ring { corners, is_hole: rings.size > outside })
  })
}

fn read_corners(edit scanner: scan.Scanner) -> List<Position> {
  var corners = List<Position>(), first_extras = 0
  read_list(edit scanner, (edit inner) => {
    x = read_coordinate(edit inner)
    corners.push(Position { x, y: read_coordinate(edit inner) })

    // Without this check, a corner after a lost comma would pass for an elevation and a measure.
    extras = skip_extras(edit inner)
    if corners.size == 1 { first_extras = extras }
    if extras != first_extras {
      fail inner.error("a corner has {2 + extras} numbers, but the first has {2 + first_extras}")
    }
  })

  if corners.size < 4 or corners.first() != corners.last() {
    fail scanner.error("a ring needs three corners and then its first again")
  }

  corners
}

// Skips a corner's elevation and measure, and returns how many of the two it has.
fn skip_extras(edit scanner: scan.Scanner) -> Int {
  var count = 0
  while count < 2 and not scanner.eat_word(number_bytes).is_empty() { count += 1 }
  count
}

fn read_coordinate(edit scanner: scan.Scanner) -> Int {
  parse_coordinate(scanner.eat_word(number_bytes))
    else fail scanner.error("expected a coordinate in metres")
}
