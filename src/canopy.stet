// Turns a tally into measures of the canopy, if it has enough points to be trusted.
import ./tally { Tally, max_height }

// Cover is in hundredths of a percent.
pub const full_cover = 10_000
const clearing_cover = 1000

pub type Cover = Int where 0 <= it <= full_cover
pub type Length = Int where 0 <= it <= max_height

pub data Canopy {
  cover: Cover,    // the share of all points that are in the canopy, rounded down
  height: Length,  // the mean height of canopy points, in centimetres
  spread: Length,  // their standard deviation, in centimetres
}

pub fn Canopy.is_clearing(self) -> Bool { @cover < clearing_cover }

pub type MinPoints = Int where it >= 1

// Only ground that was measured has a Canopy, so nothing can be worked out for the rest.
pub type Reading = too_few_points | clearing(Canopy) | wooded(Canopy)

pub inline fn read(tally: Tally, min_points: MinPoints) -> Reading {
  claim (result is :too_few_points) == (tally.points() < min_points)
  claim (result is :clearing(_))
    == (tally.points() >= min_points and 10 * tally.canopy_points() < tally.points())

  // Cover is the canopy's share of the points, rounded down.
  claim if result.canopy() is some(found) {
    0 <= tally.canopy_points() * full_cover - found.cover * tally.points() < tally.points()
  }

  // A gap in the data can't pass for open ground: it takes many points that reached below 2 m.
  claim if result is :clearing(_) { 10 * (tally.layers[0] + tally.layers[1]) > 9 * min_points }

  if tally.points() < min_points { return :too_few_points }
  canopy = Canopy {
    cover: tally.canopy_points() * full_cover / tally.points(),
    height: whole_centimetres(mean(tally)),
    spread: whole_centimetres(variance(tally).sqrt()),
  }

  if canopy.is_clearing() { :clearing(canopy) } else { :wooded(canopy) }
}

pub fn Reading.canopy(self) -> Canopy? {
  match self {
    :too_few_points => none
    :clearing(canopy) | :wooded(canopy) => canopy
  }
}

pub inline fn canopy_of(tally: Tally, min_points: MinPoints) -> Canopy? {
  claim (result is none) == (tally.points() < min_points)
  claim if result is some(canopy) {
    canopy.is_clearing() == (10 * tally.canopy_points() < tally.points())
  }

  read(tally, min_points).canopy()
}

fn whole_centimetres(length: F64) -> Length {
  length.round().to_int(0, max_height)
    else panic("a tally's moments are within the range of heights")
}

// Open ground has a canopy of no height.
inline fn mean(tally: Tally) -> F64 {
  if tally.canopy_points() == 0 { 0.0 } else { F64(tally.sum) / F64(tally.canopy_points()) }
}

// The subtraction is in integers, since in floats it could leave less than zero.
inline fn variance(tally: Tally) -> F64 {
  count = i128(tally.canopy_points())
  if count == 0 { return 0.0 }
  to_float(count * tally.squares - i128(tally.sum) * i128(tally.sum)) / to_float(count * count)
}

// The processor converts an Int in one step, and nearly every number fits one.
inline fn to_float(number: i128) -> F64 {
  if Int.of(number) is some(small) { F64(small) } else { F64(number) }
}

// It's negative if the canopy's points crowd toward the top. A flat canopy has none.
pub inline fn skewness(tally: Tally) -> F64? {
  (centre, spread) = (mean(tally), variance(tally).sqrt())
  if spread < 0.5 { return none }

  mean_cube = to_float(tally.cubes) / F64(tally.canopy_points())
  (mean_cube - 3.0 * centre * spread.powi(2) - centre.powi(3)) / spread.powi(3)
}

// Writes centimetres as metres, or a cover as a percentage.
pub fn hundredths_text(hundredths: Int) -> Text { Hundredths.units(hundredths).text() }

type Hundredths = Decimal(2)
