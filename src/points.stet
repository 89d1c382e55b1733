// A batch of laser points, as a reader passes them on.
import ./grid { Position }
import ./tally { Height, max_height, min_height }

// How many points were left out of the survey, and why.
pub data SetAside {
  noise: Size = 0,       // The file says that they aren't to be used.
  impossible: Size = 0,  // No tree has their height.
}

pub fn SetAside.add(edit self, other: SetAside) {
  @noise += other.noise
  @impossible += other.impossible
}

// The heights are kept apart from the positions, so that a run of them can be copied at once.
pub type Points {
  pub readonly positions: List<Position> = [],
  pub readonly heights: List<Height> = [],
  pub readonly set_aside: SetAside = SetAside {},
}
  claim @positions.size == @heights.size

// A batch of this size stays in the processor's cache while it's sorted into cells.
pub const batch_size = 4096

pub fn Points.new() -> Points { Points {} }

inline fn is_possible(height_mm: Int) -> Bool {
  min_height * 10 <= height_mm < (max_height + 1) * 10
}

// Rounding down keeps a point at 1.999 m out of the layer that starts at 2 m.
inline fn centimetres(height_mm: Int) -> Height {
  require is_possible(height_mm)
  claim result * 10 <= height_mm < (result + 1) * 10

  i16(i32(u32(height_mm - min_height * 10) / 10) + min_height)
}

pub fn Points.push(edit self, position: Position, height_mm: Int) {
  if is_possible(height_mm) {
    @positions.push(position)
    @heights.push(centimetres(height_mm))
  } else {
    @set_aside.impossible += 1
  }
}

// Pushes each point. Nearly always every height is possible, and then they go in together.
pub simd fn Points.extend(edit self, xs: [Int], ys: [Int], heights_mm: [Int]) {
  require xs.size == heights_mm.size, ys.size == heights_mm.size

  if heights_mm.all(height_mm => is_possible(height_mm)) {
    for i, x in xs { @positions.push(Position { x, y: ys[i] }) }
    for height_mm in heights_mm { @heights.push(centimetres(height_mm)) }
  } else {
    for i, x in xs { @push(Position { x, y: ys[i] }, heights_mm[i]) }
  }
}

pub fn Points.count_noise(edit self, count: Size) { @set_aside.noise += count }

pub fn Points.clear(edit self) {
  @positions.clear()
  @heights.clear()
  @set_aside = SetAside {}
}
