// What the laser points add up to. Surveys of separate parts of the input can be added together.
import ./bins { Bins }
import ./grid { Cell, Grid }
import ./points { Points, SetAside }
import ./tally { Tally }

pub type Survey {
  pub readonly cells: Map<Cell, Tally> = Map(),
  pub readonly set_aside: SetAside = SetAside {},
}

// A cell that no point fell in has an empty tally.
pub fn Survey.tally(self, cell: Cell) -> Tally { @cells.get(cell) else Tally {} }

pub fn Survey.points(self) -> Int { @cells.values().sum(tally => tally.points()) }

pub fn Survey.add(edit self, other: Survey) {
  for cell, tally in other.cells { @cells.get_or_insert(cell, Tally {}).add(tally) }
  @set_aside.add(other.set_aside)
}

// Builds a Survey from batches of points.
pub type Surveyor { grid: Grid, bins: Bins, binned: Size = 0, survey: Survey }

// The bins are tallied and emptied once they hold this many heights, which bounds their memory.
pub const max_binned = 1 << 20

pub fn Surveyor.new(grid: Grid) -> Surveyor {
  Surveyor { grid, bins: Bins(grid), survey: Survey {} }
}

pub fn Surveyor.add(edit self, points: Points) {
  @bins.add(points)
  @binned += points.heights.size
  @survey.set_aside.add(points.set_aside)
  if @binned >= max_binned { @empty_bins() }
}

fn Surveyor.empty_bins(edit self) {
  for (cell, tally) in @bins.tallies() { @survey.cells.get_or_insert(cell, Tally {}).add(tally) }
  @bins = Bins(@grid)
  @binned = 0
}

pub fn Surveyor.finish(take self) -> Survey {
  @empty_bins()
  take @survey
}
