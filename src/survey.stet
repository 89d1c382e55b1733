// What the laser points add up to. Surveys of separate parts of the input can be added together.
import ./bins { Bins }
import ./grid { Bounds, Cell, Grid }
import ./plots { Circle }
import ./points { Points, SetAside }
import ./tally { Height, Tally }

pub type Survey {
  pub readonly cells: Map<Cell, Tally> = Map(),
  pub readonly plots: List<Tally>,  // in the order that the Surveyor was given them
  pub readonly set_aside: SetAside = SetAside {},
}

// A cell that no point fell in has an empty tally.
pub fn Survey.tally(self, cell: Cell) -> Tally { @cells.get(cell) else Tally {} }

pub fn Survey.points(self) -> Int { @cells.values().sum(tally => tally.points()) }

pub fn Survey.add(edit self, other: Survey) {
  require other.plots.size == @plots.size

  for cell, tally in other.cells { @cells.get_or_insert(cell, Tally {}).add(tally) }
  for at, tally in other.plots { @plots[at].add(tally) }
  @set_aside.add(other.set_aside)
}

// Builds a Survey from batches of points.
pub type Surveyor { grid: Grid, plots: List<Circle>, bins: Bins, binned: Size = 0, survey: Survey }

// The bins are tallied and emptied once they hold this many heights, which bounds their memory.
pub const max_binned = 1 << 20

pub fn Surveyor.new(grid: Grid, plots: [Circle]) -> Surveyor {
  Surveyor { grid, plots, bins: Bins(grid), survey: Survey { plots: plots.map(_ => Tally {}) } }
}

pub fn Surveyor.add(edit self, points: Points) {
  @bins.add(points)
  @add_to_plots(points)
  @binned += points.heights.size
  @survey.set_aside.add(points.set_aside)
  if @binned >= max_binned { @empty_bins() }
}

// A batch usually covers a thin strip of the map, so most plots can be passed over.
fn Surveyor.add_to_plots(edit self, points: Points) {
  bounds = Bounds.around(points.positions) else return
  for at, circle in @plots {
    if not bounds.is_near(circle.centre, circle.radius) { continue }
    var inside = List<Height>()
    for i, position in points.positions {
      if circle.has(position) { inside.push(points.heights[i]) }
    }

    @survey.plots[at].add(Tally.of(inside))
  }
}

fn Surveyor.empty_bins(edit self) {
  for (cell, tally) in @bins.tallies() { @survey.cells.get_or_insert(cell, Tally {}).add(tally) }
  @bins = Bins(@grid)
  @binned = 0
}

pub fn Surveyor.finish(take self) -> Survey {
  @empty_bins()
  take @survey
}
