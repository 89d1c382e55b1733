// What the laser points add up to. Surveys of separate parts of the input can be added together.
import ./cells { Cells }
import ./grid { Bounds, Cell, Grid }
import ./plots { Circle }
import ./points { Points, SetAside }
import ./tally { Height, SmallTally, Tally }

pub type Survey {
  pub readonly cells: Cells = Cells(),
  pub readonly plots: List<Tally>,  // in the order that the Surveyor was given them
  pub readonly set_aside: SetAside = SetAside {},
}

// A cell that no point fell in has an empty tally.
pub fn Survey.tally(self, cell: Cell) -> Tally { @cells.tally(cell) }

pub fn Survey.points(self) -> Int { @cells.occupied().sum(cell => @tally(cell).points()) }

pub fn Survey.add(edit self, take other: Survey) {
  require other.plots.size == @plots.size

  @cells.add_all(take other.cells)
  for at, tally in other.plots { @plots[at].add(tally) }
  @set_aside.add(other.set_aside)
}

// Builds a Survey from batches of points.
pub type Surveyor { grid: Grid, plots: List<Circle>, survey: Survey }

pub fn Surveyor.new(grid: Grid, plots: [Circle]) -> Surveyor {
  Surveyor { grid, plots, survey: Survey { plots: plots.map(_ => Tally {}) } }
}

pub fn Surveyor.add(edit self, points: Points) {
  for i, position in points.positions {
    @survey.cells.add(@grid.cell_of(position), SmallTally.of(points.heights[i]))
  }

  @add_to_plots(points)
  @survey.set_aside.add(points.set_aside)
}

// A batch usually covers a thin strip of the map, so most plots can be passed over.
fn Surveyor.add_to_plots(edit self, points: Points) {
  bounds = Bounds.around(points.positions) else return
  for at, circle in @plots {
    if not bounds.is_near(circle.centre, circle.radius) { continue }
    var inside = List<Height>()
    for i, position in points.positions {
      if circle.has(position) { inside.push(points.heights[i]) }
    }

    @survey.plots[at].add(Tally.of(inside))
  }
}

pub fn Surveyor.finish(take self) -> Survey { take @survey }
