// A batch of laser points, as a reader passes them on.
import ./grid { Position }
import ./tally { Height }

// The heights are kept apart from the positions, so that a run of them can be copied at once.
pub type Points { pub readonly positions: List<Position>, pub readonly heights: List<Height> }
  claim @positions.size == @heights.size

pub fn Points.new() -> Points { Points { positions: [], heights: [] } }

pub fn Points.push(edit self, position: Position, height: Height) {
  @positions.push(position)
  @heights.push(height)
}

pub fn Points.clear(edit self) {
  @positions.clear()
  @heights.clear()
}
