// A batch of laser points, as a reader passes them on.
//
// It's laid out for vector code, as 64 rows of 16 lanes. Each lane has a stretch of the scanner's
// path. So slots that are side by side seldom share a cell, and adding one needn't wait for the
// last.
import ./grid { Bounds, Position }
import ./tally { Height, max_height, min_height }

pub const lanes = 16
pub const rows = 64
pub const batch_size = lanes * rows

// How many points were left out of the survey, and why.
pub data SetAside {
  noise: Size = 0,       // The file says that they aren't to be used.
  impossible: Size = 0,  // No tree has their height.
}

pub fn SetAside.add(edit self, other: SetAside) {
  @noise += other.noise
  @impossible += other.impossible
}

pub data Point { position: Position, height: Height }

// The lanes hold millimetres east and north of the corner of a square, which is 16 km wide and has
// the batch's first point at its centre.
pub const square_width = 1 << 24
pub type Offset = u32 where it < square_width

// The height in a slot that has no point. It's below every layer, so it adds nothing to a tally.
pub const absent = min_height - 1
pub type SlotHeight = i32 where absent <= it <= max_height

pub data Points {
  corner: Position = Position { x: 0, y: 0 },
  easts: [Offset; batch_size] = [0; batch_size],
  norths: [Offset; batch_size] = [0; batch_size],
  heights: [SlotHeight; batch_size] = [absent; batch_size],
  used_slots: Size = 0,
  bounds: Bounds = Bounds.at(Position { x: 0, y: 0 }),  // It has every point that's in a slot.
  strays: List<Point> = [],                             // These lie outside the square.
  set_aside: SetAside = SetAside {},
}

pub fn Points.new() -> Points { Points {} }

pub fn Points.is_full(self) -> Bool { @used_slots + @strays.size >= batch_size }

pub inline fn is_possible(height_mm: Int) -> Bool {
  min_height * 10 <= height_mm < (max_height + 1) * 10
}

// Rounding down keeps a point at 1.999 m out of the layer that starts at 2 m.
inline fn centimetres(height_mm: Int) -> Height {
  require is_possible(height_mm)
  claim result * 10 <= height_mm < (result + 1) * 10

  i16(i32(u32(height_mm - min_height * 10) / 10) + min_height)
}

// The same for vector code, from the millimetres above the lowest possible height.
pub inline fn slot_height(above_lowest: u32) -> SlotHeight {
  claim result
    == if is_possible(Int(above_lowest) + min_height * 10) {
      Int(above_lowest) / 10 + min_height
    } else {
      absent
    }

  // This divides by 10 without leaving 32 bits.
  if above_lowest < (max_height + 1 - min_height) * 10 {
    i32(((above_lowest >> 1) * 52_429) >> 18) + min_height
  } else {
    absent
  }
}

pub fn corner_around(centre: Position) -> Position {
  Position { x: centre.x - square_width / 2, y: centre.y - square_width / 2 }
}

pub inline fn Points.push(edit self, position: Position, height_mm: Int) {
  require not @is_full()

  if not is_possible(height_mm) {
    @set_aside.impossible += 1
    return
  }

  if @used_slots == 0 {
    (@corner, @bounds) = (corner_around(position), Bounds.at(position))
  }

  (east, north) = (position.x - @corner.x, position.y - @corner.y)
  if not (0 <= east < square_width and 0 <= north < square_width) {
    @strays.push(Point { position, height: centimetres(height_mm) })
    return
  }

  slot = nth_slot(@used_slots)
  @easts[slot] = u32(east)
  @norths[slot] = u32(north)
  @heights[slot] = centimetres(height_mm)
  @bounds = @bounds.including(position)
  @used_slots += 1
}

// The points of one row, in millimetres.
pub data PointRow {
  xs: [Int; lanes] = [0; lanes],
  ys: [Int; lanes] = [0; lanes],
  heights_mm: [Int; lanes] = [0; lanes],
}

// Replaces the points with a full batch that lies around `centre`, and returns as `mark_filled`
// does.
pub inline fn Points.fill(edit self, centre: Position, read_row: fn(Size) -> PointRow) -> Bool {
  corner = corner_around(centre)
  var wests = [centre.x; lanes], easts = [centre.x; lanes]
  var souths = [centre.y; lanes], norths = [centre.y; lanes]
  for first in 0..batch_size by lanes {
    row = read_row(first / lanes)
    for k in 0..lanes {
      (wests[k], easts[k]) = (min(wests[k], row.xs[k]), max(easts[k], row.xs[k]))
      (souths[k], norths[k]) = (min(souths[k], row.ys[k]), max(norths[k], row.ys[k]))
    }

    // An offset wraps only if the bounds don't fit the square, and then it isn't used.
    for k in 0..lanes {
      @easts[first + k] = u32.wrap(row.xs[k] -% corner.x) % square_width
    }

    for k in 0..lanes {
      @norths[first + k] = u32.wrap(row.ys[k] -% corner.y) % square_width
    }

    for k in 0..lanes {
      height_mm = row.heights_mm[k]
      @heights[first + k] = if is_possible(height_mm) {
        slot_height(u32(height_mm - min_height * 10))
      } else {
        absent
      }
    }
  }

  var bounds = Bounds.at(centre)
  for k in 0..lanes {
    bounds = bounds.including(Position { x: wests[k], y: souths[k] })
    bounds = bounds.including(Position { x: easts[k], y: norths[k] })
  }

  @mark_filled(corner, bounds, SetAside { impossible: @heights.count(height => height == absent) })
}

// For a reader that has written every slot itself. Returns false if its points don't fit the
// square, and then it has to clear the batch and push them.
pub fn Points.mark_filled(
  edit self,
  corner: Position,
  bounds: Bounds,
  set_aside: SetAside,
) -> Bool {
  (@corner, @bounds, @set_aside, @used_slots) = (corner, bounds, set_aside, batch_size)
  @strays.clear()
  opposite = Position { x: corner.x + square_width - 1, y: corner.y + square_width - 1 }
  Bounds.at(corner).including(opposite).covers(bounds)
}

// The slots are filled a lane at a time.
inline fn nth_slot(n: Size) -> Size { n % rows * lanes + n / rows }

pub inline fn Points.in_slot(self, slot: Size) -> Point? {
  if @heights[slot] == absent { return none }
  position = Position { x: @corner.x + @easts[slot], y: @corner.y + @norths[slot] }
  Point { position, height: i16(@heights[slot]) }
}

pub fn Points.clear(edit self) {
  @heights.fill(absent)
  @used_slots = 0
  @strays.clear()
  @set_aside = SetAside {}
}
