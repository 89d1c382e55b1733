// A batch of laser points, as a reader passes them on.
//
// It's laid out for vector code, as 64 rows of 16 lanes. Each lane has a stretch of the scanner's
// path. So slots that are side by side seldom share a cell, and adding one needn't wait for the
// last.
import ./grid { Bounds, Cell, Grid, Position }
import ./tally { Height, Layer, max_height, min_height }

pub const lanes = 16
pub const rows = 64
pub const batch_size = lanes * rows

// How many points were left out of the survey, and why.
pub data SetAside {
  noise: Size = 0,       // The file says that they aren't to be used.
  impossible: Size = 0,  // No tree has their height.
}

pub spec fn SetAside.is_sum_of(self, a: SetAside, b: SetAside) -> Bool {
  @noise == a.noise + b.noise and @impossible == a.impossible + b.impossible
}

pub fn SetAside.add(edit self, other: SetAside) {
  @noise += other.noise
  @impossible += other.impossible
}

pub data Point { position: Position, height: Height }

// The lanes hold millimetres east and north of the corner of a square, which is 16 km wide and has
// the batch's first point at its centre.
pub const square_width = 1 << 24
pub type Offset = u32 where it < square_width

// The height in a slot that has no point. It's below every layer, so it adds nothing to a tally.
pub const absent = min_height - 1
pub type SlotHeight = i32 where absent <= it <= max_height

pub data Points {
  corner: Position = Position { x: 0, y: 0 },
  easts: [Offset; batch_size] = [0; batch_size],
  norths: [Offset; batch_size] = [0; batch_size],
  heights: [SlotHeight; batch_size] = [absent; batch_size],
  used_slots: Size = 0,
  bounds: Bounds = Bounds.at(Position { x: 0, y: 0 }),  // It has every point that's in a slot.
  strays: List<Point> = [],                             // These lie outside the square.
  set_aside: SetAside = SetAside {},
}

pub fn Points.new() -> Points {
  claim result.is_sound() and result.is_empty()

  Points {}
}

// The slots that haven't been used have no point, and the bounds have every point that's in a slot.
pub spec fn Points.is_sound(self) -> Bool {
  every slot in 0..batch_size {
    if @heights[slot] != absent {
      slot % lanes * rows + slot / lanes < @used_slots and @bounds.has(@x(slot), @y(slot))
    }
  }
}

pub spec fn Points.is_empty(self) -> Bool {
  @strays.is_empty() and @set_aside == SetAside {} and every height in @heights { height == absent }
}

pub spec fn Points.x(self, slot: Int) -> Int {
  require 0 <= slot < batch_size

  @corner.x + @easts[slot]
}

pub spec fn Points.y(self, slot: Int) -> Int {
  require 0 <= slot < batch_size

  @corner.y + @norths[slot]
}

// How many of the batch's points lie in the cell and in the layer, counted one by one.
pub spec fn Points.count(self, grid: Grid, cell: Cell, layer: Layer) -> Int {
  @count_slots(batch_size, grid, cell, layer)
    + @strays.count(point => point.is_in(grid, cell, layer))
}

// The same for the slots before `end`.
pub spec fn Points.count_slots(self, end: Int, grid: Grid, cell: Cell, layer: Layer) -> Int {
  range_list(0, end).count(slot => @slot_is_in(slot, grid, cell, layer))
}

pub spec fn Points.slot_is_in(self, slot: Int, grid: Grid, cell: Cell, layer: Layer) -> Bool {
  0 <= slot < batch_size
    and @heights[slot] != absent
    and grid.has(cell, @x(slot), @y(slot))
    and layer.has(@heights[slot])
}

pub spec fn Point.is_in(self, grid: Grid, cell: Cell, layer: Layer) -> Bool {
  grid.has(cell, @position.x, @position.y) and layer.has(@height)
}

pub fn Points.is_full(self) -> Bool { @used_slots + @strays.size >= batch_size }

pub inline fn is_possible(height_mm: Int) -> Bool {
  min_height * 10 <= height_mm < (max_height + 1) * 10
}

// Rounding down keeps a point at 1.999 m out of the layer that starts at 2 m.
inline fn centimetres(height_mm: Int) -> Height {
  require is_possible(height_mm)
  claim result * 10 <= height_mm < (result + 1) * 10

  i16(i32(u32(height_mm - min_height * 10) / 10) + min_height)
}

// The same for vector code, from the millimetres above the lowest possible height.
pub inline fn slot_height(above_lowest: u32) -> SlotHeight {
  claim result
    == if is_possible(Int(above_lowest) + min_height * 10) {
      Int(above_lowest) / 10 + min_height
    } else {
      absent
    }

  // This divides by 10 without leaving 32 bits.
  if above_lowest < (max_height + 1 - min_height) * 10 {
    i32(((above_lowest >> 1) * 52_429) >> 18) + min_height
  } else {
    absent
  }
}

pub spec fn height_in_slot(height_mm: Int) -> Int {
  if -5000 <= height_mm < 120_010 { height_mm.floor_div(10) } else { absent }
}

pub fn corner_around(centre: Position) -> Position {
  Position { x: centre.x - square_width / 2, y: centre.y - square_width / 2 }
}

pub inline fn Points.push(edit self, position: Position, height_mm: Int) {
  require not @is_full()
  proved require @is_sound()
  claim @is_sound()

  // The point is either counted where it lies, or set aside.
  claim @set_aside.impossible == old @set_aside.impossible + Int(not is_possible(height_mm))
  claim every grid: Grid, cell: Cell, layer: Layer {
    @count(grid, cell, layer)
      == (old self).count(grid, cell, layer) + Int(
        is_possible(height_mm)
          and grid.has(cell, position.x, position.y)
          and layer.has(height_mm.floor_div(10))
      )
  }

  // It keeps its place to the millimetre, which a plot's edge depends on, and moves no other.
  spec was = old self
  spec pushed = Point { position, height: centimetres(height_mm) }
  claim if is_possible(height_mm) {
    @strays == was.strays + [pushed]
      or (@strays == was.strays
        and any slot in 0..batch_size { was.heights[slot] == absent and @in_slot(slot) == pushed })
  }

  claim every slot in 0..batch_size {
    if was.heights[slot] != absent {
      @x(slot) == was.x(slot) and @y(slot) == was.y(slot) and @heights[slot] == was.heights[slot]
    }
  }

  if not is_possible(height_mm) {
    @set_aside.impossible += 1
    return
  }

  if @used_slots == 0 {
    (@corner, @bounds) = (corner_around(position), Bounds.at(position))
  }

  (east, north) = (position.x - @corner.x, position.y - @corner.y)
  if not (0 <= east < square_width and 0 <= north < square_width) {
    @strays.push(Point { position, height: centimetres(height_mm) })
    return
  }

  slot = nth_slot(@used_slots)
  @easts[slot] = u32(east)
  @norths[slot] = u32(north)
  @heights[slot] = centimetres(height_mm)
  @bounds = @bounds.including(position)
  @used_slots += 1
  prove every grid: Grid, cell: Cell, layer: Layer {
    @count_slots(batch_size, grid, cell, layer)
      == (old self).count_slots(batch_size, grid, cell, layer)
        + Int(@slot_is_in(slot, grid, cell, layer))
  } by {
    count_differs_at(
      range_list(0, batch_size),
      slot,
      at => @slot_is_in(at, grid, cell, layer),
      at => (old self).slot_is_in(at, grid, cell, layer),
    )
  }
}

// The points of one row, in millimetres.
pub data PointRow {
  xs: [Int; lanes] = [0; lanes],
  ys: [Int; lanes] = [0; lanes],
  heights_mm: [Int; lanes] = [0; lanes],
}

// Replaces the points with a full batch that lies around `centre`, and returns as `mark_filled`
// does.
pub inline fn Points.fill(edit self, centre: Position, read_row: fn(Size) -> PointRow) -> Bool {
  claim if result { @is_sound() and @strays.is_empty() }
  claim if result {
    every slot in 0..batch_size {
      (row, k) = (read_row(slot / lanes), slot % lanes)
      @x(slot) == row.xs[k]
        and @y(slot) == row.ys[k]
        and @heights[slot] == height_in_slot(row.heights_mm[k])
    }
  }

  claim @set_aside == SetAside { impossible: @heights.count(height => height == absent) }

  corner = corner_around(centre)
  var wests = [centre.x; lanes], easts = [centre.x; lanes]
  var souths = [centre.y; lanes], norths = [centre.y; lanes]
  for number in 0..rows {
    invariant every slot in 0..number * lanes {
      (done, k) = (read_row(slot / lanes), slot % lanes)
      wests[k] <= done.xs[k] <= easts[k]
        and souths[k] <= done.ys[k] <= norths[k]
        and @holds_lane(slot, done, k, corner)
    }

    row = read_row(number)
    for k in 0..lanes {
      (wests[k], easts[k]) = (min(wests[k], row.xs[k]), max(easts[k], row.xs[k]))
      (souths[k], norths[k]) = (min(souths[k], row.ys[k]), max(norths[k], row.ys[k]))
    }

    @put_row(number * lanes, row, corner)
  }

  var bounds = Bounds.at(centre)
  for k in 0..lanes {
    invariant every done in 0..k {
      bounds.has(wests[done], souths[done]) and bounds.has(easts[done], norths[done])
    }

    bounds = bounds.including(Position { x: wests[k], y: souths[k] })
    bounds = bounds.including(Position { x: easts[k], y: norths[k] })
  }

  @mark_filled(corner, bounds, SetAside { impossible: @heights.count(height => height == absent) })
}

// An offset wraps only if the bounds don't fit the square, and then it isn't used.
spec fn Points.holds_lane(self, slot: Int, row: PointRow, k: Int, corner: Position) -> Bool {
  require 0 <= slot < batch_size, 0 <= k < lanes

  @easts[slot] == (row.xs[k] - corner.x).floor_mod(square_width)
    and @norths[slot] == (row.ys[k] - corner.y).floor_mod(square_width)
    and @heights[slot] == height_in_slot(row.heights_mm[k])
}

inline fn Points.put_row(edit self, first: Size, row: PointRow, corner: Position) {
  require first + lanes <= batch_size
  claim every slot in first..first + lanes { @holds_lane(slot, row, slot - first, corner) }
  claim every slot in 0..first {
    @easts[slot] == (old @easts)[slot]
      and @norths[slot] == (old @norths)[slot]
      and @heights[slot] == (old @heights)[slot]
  }

  for k in 0..lanes { @easts[first + k] = offset(row.xs[k], corner.x) }
  for k in 0..lanes { @norths[first + k] = offset(row.ys[k], corner.y) }
  for k in 0..lanes {
    height_mm = row.heights_mm[k]
    @heights[first + k] = if is_possible(height_mm) {
      slot_height(u32(height_mm - min_height * 10))
    } else {
      absent
    }
  }
}

inline fn offset(coordinate: Int, origin: Int) -> Offset {
  claim result == (coordinate - origin).floor_mod(square_width)

  u32.wrap(coordinate -% origin) % square_width
}

// For a reader that has written every slot itself. Returns false if its points don't fit the
// square, and then it has to clear the batch and push them.
pub fn Points.mark_filled(
  edit self,
  corner: Position,
  bounds: Bounds,
  set_aside: SetAside,
) -> Bool {
  claim if result {
    corner.x <= bounds.west
      and bounds.east < corner.x + square_width
      and corner.y <= bounds.south
      and bounds.north < corner.y + square_width
  }

  (@corner, @bounds, @set_aside, @used_slots) = (corner, bounds, set_aside, batch_size)
  @strays.clear()
  opposite = Position { x: corner.x + square_width - 1, y: corner.y + square_width - 1 }
  Bounds.at(corner).including(opposite).covers(bounds)
}

// The slots are filled a lane at a time.
inline fn nth_slot(n: Size) -> Size { n % rows * lanes + n / rows }

pub inline fn Points.in_slot(self, slot: Size) -> Point? {
  if @heights[slot] == absent { return none }
  position = Position { x: @corner.x + @easts[slot], y: @corner.y + @norths[slot] }
  Point { position, height: i16(@heights[slot]) }
}

pub fn Points.clear(edit self) {
  claim @is_sound() and @is_empty()

  @heights.fill(absent)
  @used_slots = 0
  @strays.clear()
  @set_aside = SetAside {}
}
