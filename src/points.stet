// A batch of laser points, as a reader passes them on.
import ./grid { Position }
import ./tally { Height, max_height, min_height }

// How many points were left out of the survey, and why.
pub data SetAside {
  noise: Size = 0,       // The file says that they aren't to be used.
  impossible: Size = 0,  // No tree has their height.
}

pub fn SetAside.add(edit self, other: SetAside) {
  @noise += other.noise
  @impossible += other.impossible
}

// The heights are kept apart from the positions, so that a run of them can be copied at once.
pub type Points {
  pub readonly positions: List<Position> = [],
  pub readonly heights: List<Height> = [],
  pub readonly set_aside: SetAside = SetAside {},
}
  claim @positions.size == @heights.size

// A batch of this size stays in the processor's cache while it's sorted into cells.
pub const batch_size = 4096

pub fn Points.new() -> Points { Points {} }

pub fn Points.push(edit self, position: Position, centimetres: F64) {
  if centimetres.round().to_int(min_height, max_height) is some(height) {
    @positions.push(position)
    @heights.push(i16(height))
  } else {
    @set_aside.impossible += 1
  }
}

pub fn Points.count_noise(edit self) { @set_aside.noise += 1 }

pub fn Points.clear(edit self) {
  @positions.clear()
  @heights.clear()
  @set_aside = SetAside {}
}
