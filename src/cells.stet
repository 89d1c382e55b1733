// The tallies that one core is adding to, in square patches wherever there are points.
import ./grid { Cell }
import ./tally { Layer, SmallTally, Tally }

// A patch is 8 cells wide and deep. Its place is a row and a column that are counted in patches.
const patch_bits = 3
pub const patch_width = 1 << patch_bits
pub const patch_size = patch_width * patch_width

pub data Patch { place: Cell, tallies: Box<[SmallTally; patch_size]> }

pub inline fn place_of(cell: Cell) -> Cell {
  Cell { row: cell.row >> patch_bits, column: cell.column >> patch_bits }
}

pub inline fn index_in_patch(cell: Cell) -> Size {
  (cell.row & (patch_width - 1)) * patch_width + (cell.column & (patch_width - 1))
}

pub fn cell_in_patch(place: Cell, index: Size) -> Cell {
  require index < patch_size
  claim every cell: Cell {
    (cell == result) == (place_of(cell) == place and index_in_patch(cell) == index)
  }

  Cell {
    row: place.row * patch_width + index / patch_width,
    column: place.column * patch_width + index % patch_width,
  }
}

// A small tally is emptied into one of these when it gets full. Its cell's tally is the sum of the
// two.
pub type LargeTallies { pub readonly by_cell: Map<Cell, Tally> = Map() }

pub fn LargeTallies.new() -> LargeTallies { LargeTallies {} }

pub spec fn LargeTallies.points_in(self, cell: Cell, layer: Layer) -> Int {
  if @by_cell.get(cell) is some(tally) { tally.points_in(layer) } else { 0 }
}

pub fn LargeTallies.add(edit self, cell: Cell, more: Tally) {
  claim every each: Cell, layer: Layer {
    @points_in(each, layer)
      == (old self).points_in(each, layer) + if each == cell { more.points_in(layer) } else { 0 }
  }

  @by_cell.get_or_insert(cell, Tally {}).add(more)
}

const recent_width = 32

pub type Cells {
  pub readonly patches: List<Patch> = [],
  pub readonly by_place: Map<Cell, u32> = Map(),

  // For each place on a map that wraps around, the patch that was last wanted there. This is only
  // a guess, which saves most lookups in `by_place`.
  recent: [u32; recent_width * recent_width] = [0; recent_width * recent_width],

  pub readonly large: LargeTallies = LargeTallies(),
}
  claim every at, patch in @patches { @by_place.get(patch.place) is some(found) and found == at }
  claim every place, at in @by_place { at < @patches.size and @patches[at].place == place }

pub fn Cells.new() -> Cells {
  claim every cell: Cell, layer: Layer { result.points_in(cell, layer) == 0 }

  Cells {}
}

pub spec fn Cells.points_in(self, cell: Cell, layer: Layer) -> Int {
  @small_points_in(cell, layer) + @large.points_in(cell, layer)
}

pub spec fn Cells.small_points_in(self, cell: Cell, layer: Layer) -> Int {
  at = @by_place.get(place_of(cell)) else return 0
  @patches[at].tallies[index_in_patch(cell)].points_in(layer)
}

pub inline fn Cells.add(edit self, cell: Cell, more: SmallTally) {
  claim every each: Cell, layer: Layer {
    @points_in(each, layer)
      == (old self).points_in(each, layer) + if each == cell { more.points_in(layer) } else { 0 }
  }

  place = place_of(cell)
  slot = (place.row & (recent_width - 1)) * recent_width + (place.column & (recent_width - 1))
  var at = @recent[slot]
  if at >= @patches.size or @patches[at].place != place {
    at = @find_or_add_patch(place)
    @recent[slot] = at
  }

  edit small = @patches[at].tallies[index_in_patch(cell)]
  if not small.add(more) { @large.add(cell, replace(edit small, more).widened()) }
}

fn Cells.find_or_add_patch(edit self, place: Cell) -> u32 {
  claim @by_place.get(place) == result
  claim every cell: Cell, layer: Layer {
    @points_in(cell, layer) == (old self).points_in(cell, layer)
  }

  at = @by_place.get_or_insert(place, u32(@patches.size))
  if at == @patches.size {
    @patches.push(Patch { place, tallies: Box.of([SmallTally(); patch_size]) })
  }

  at
}

// All the cells' tallies together.
pub fn Cells.total(self) -> Tally {
  var total = Tally {}
  for _, tally in @large.by_cell { total.add(tally) }
  for patch in @patches {
    for tally in patch.tallies.value {
      if tally.points() > 0 { total.add(tally.widened()) }
    }
  }

  total
}
