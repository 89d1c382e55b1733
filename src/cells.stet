// The tallies that one core is adding to, in square patches wherever there are points.
import ./grid { Cell }
import ./tally { SmallTally, Tally }

// A patch is 8 cells wide and deep. Its place is a row and a column that are counted in patches.
const patch_bits = 3
pub const patch_width = 1 << patch_bits
pub const patch_size = patch_width * patch_width

pub data Patch { place: Cell, tallies: Box<[SmallTally; patch_size]> }

pub inline fn place_of(cell: Cell) -> Cell {
  Cell { row: cell.row >> patch_bits, column: cell.column >> patch_bits }
}

pub inline fn index_in_patch(cell: Cell) -> Size {
  (cell.row & (patch_width - 1)) * patch_width + (cell.column & (patch_width - 1))
}

pub fn cell_in_patch(place: Cell, index: Size) -> Cell {
  Cell {
    row: place.row * patch_width + index / patch_width,
    column: place.column * patch_width + index % patch_width,
  }
}

const recent_width = 32

pub type Cells {
  pub patches: List<Patch> = [],
  by_place: Map<Cell, u32> = Map(),

  // For each place on a map that wraps around, the patch that was last wanted there. This is only
  // a guess, which saves most lookups in `by_place`.
  recent: [u32; recent_width * recent_width] = [0; recent_width * recent_width],

  // A small tally is emptied into this when it gets full. Its cell's tally is the sum of the two.
  pub readonly large: Map<Cell, Tally> = Map(),
}

pub fn Cells.new() -> Cells { Cells {} }

pub inline fn Cells.add(edit self, cell: Cell, more: SmallTally) {
  place = place_of(cell)
  slot = (place.row & (recent_width - 1)) * recent_width + (place.column & (recent_width - 1))
  var at = @recent[slot]
  if at >= @patches.size or @patches[at].place != place {
    at = @find_or_add_patch(place)
    @recent[slot] = at
  }

  edit small = @patches[at].tallies[index_in_patch(cell)]
  if not small.add(more) { @add_large(cell, replace(edit small, more).widened()) }
}

fn Cells.find_or_add_patch(edit self, place: Cell) -> u32 {
  at = @by_place.get_or_insert(place, u32(@patches.size))
  if at == @patches.size {
    @patches.push(Patch { place, tallies: Box.of([SmallTally(); patch_size]) })
  }

  at
}

fn Cells.add_large(edit self, cell: Cell, tally: Tally) {
  @large.get_or_insert(cell, Tally {}).add(tally)
}
