import random
import ./grid { metres_text }
import ./lookups { is_within_bounds, points_in }
import ./points { square_width }

// The points in sorted order, and how many were impossible; or else the first bad line.
type Outcome = points(List<(Int, Int, Int)>, impossible: Size) | refused(BadLine)

fn numbers(points: Points) -> List<(Int, Int, Int)> {
  expect is_within_bounds(points)
  points_in(points).map(point => (point.position.x, point.position.y, Int(point.height)))
}

fn outcome(batches: [Points]) -> Outcome {
  :points(
    batches.flat_map(points => numbers(points)).sorted(),
    batches.sum(points => points.set_aside.impossible),
  )
}

fn fast(text: Str) -> Outcome {
  var reader = TextReader(), batches = List<Points>()
  padded = concat([text, "1 2 3\n".repeat(padding)])
  reader.read(padded, text.size, points => batches.push(points)) catch bad { return :refused(bad) }
  reader.finish(points => batches.push(points))
  outcome(batches)
}

fn plain(text: Str) -> Outcome {
  var batches = List<Points>(), points = Points(), at = 0
  for line in text.bytes.split_inclusive('\n') {
    xyz.read_line(
      line.strip_suffix("\r\n") else line[..line.size - 1],
      false,
      edit points,
    ) catch problem {
      return :refused(BadLine { at, problem })
    }

    at += line.size
    if points.is_full() { batches.push(replace(edit points, Points())) }
  }

  outcome(batches + [points])
}

fn one_of(edit rng: random.Rng, choices: [Str]) -> Text { choices[rng.below(choices.size)] }

fn digits(edit rng: random.Rng, count: Size) -> Text {
  rng.below(Int(10).pow(count)).zero_pad(count)
}

fn number(edit rng: random.Rng, max_whole: Size) -> Text {
  (whole, fraction) = (1 + rng.below(max_whole), rng.below(5))
  var text = one_of(edit rng, ["", "", "", "-"])
  text.add(digits(edit rng, whole))
  if fraction > 0 { text.add(".{digits(edit rng, fraction)}") }
  text
}

fn line(edit rng: random.Rng, max_whole: Size) -> Text {
  var text = one_of(edit rng, ["", "", "", " "])
  for _ in 0..2 {
    text.add(number(edit rng, max_whole))
    text.add(one_of(edit rng, [" ", ",", "\t", ", "]))
  }

  text.add(number(edit rng, min(max_whole, 5)))
  text + one_of(edit rng, ["\n", "\n", "\r\n", " \n", "\n\n"])
}

// With up to three whole digits the points fit a batch's square, and with more they don't.
test "generated lines give the points that the plain reader does" (seed: u32) {
  var rng = random.new(seed), text = ""
  max_whole = [2, 3, 4, 9][rng.below(4)]
  for _ in 0..[5, 2500][rng.below(2)] { text.add(line(edit rng, max_whole)) }
  expected = plain(text)
  expect expected is :points(_, _) and fast(text) == expected
}

test "a line with one byte changed is read, or refused, as the plain reader would" {
  good = "-12.5,3.25 17\r\n"
  at = each(0..good.size - 1)
  changed =
    good[..at] + each("-", "+", ".", "e", "7", " ", "/", ":", "\r", "\n", "é") + good[at + 1..]
  expect fast(good + changed + good) == plain(good + changed + good)
}

test "lines at the limits of the vector code are read as the plain reader does" {
  text = each(
    "99999999.999 -99999999.999 120\n",
    "99999999.999 -99999999.999 -5.0\n",
    "99999999.999 -99999999.999 -5.01\n",
    "0 0 9999.999\n0 0 120.009\n0 0 120.01\n0 0 -5.001\n-0 -0.0 -0\n".repeat(300),
    "1000000001 0 0\n",
    "\n".repeat(5000) + "1 2 3\n",
    "1 2" + " ".repeat(9000) + "3\n1 2 3\n",
  )
  expect fast(text) == plain(text)
}

test "ordinary lines are left to the vector code" {
  text =
    each("512345.67 5400123.45 -0.05\n", "512345.678,5400123.456,12.345\r\n").repeat(batch_size)
  var reader = TextReader()
  reader.read(concat([text, " ".repeat(padding)]), text.size, _ => {})
  expect points_in(reader.batch).size == batch_size and reader.singles == Points()
}

// The square around the first point reaches 8,388.608 m west and south, and 1 mm less east and
// north.
test "one point that's away from the rest of a full batch keeps its place" {
  away = each(-1, 1) * each(200_000, square_width / 2 + each(-1, 0, 1), square_width)
  (east, north) = each((away, 0), (0, away))
  before = each(1, 499, batch_size - 1)
  text = line_at(0, 0).repeat(before)
    + line_at(east, north)
    + line_at(0, 0).repeat(batch_size - 1 - before)
  expect fast(text) == plain(text)
}

fn line_at(east: Int, north: Int) -> Text {
  "{metres_text(512_100_000 + east)} {metres_text(5_400_100_000 + north)} 9.0\n"
}
