// Sorts heights into cells, so that the vector code gets each cell's heights side by side.
import ./grid { Cell, Grid, Position }
import ./points { Points }
import ./tally { Height, Tally }

pub type Bins { grid: Grid, by_cell: Map<Cell, List<Height>> }

pub fn Bins.new(grid: Grid) -> Bins { Bins { grid, by_cell: Map() } }

spec fn Bins.points_in(self, cell: Cell) -> Int {
  if @by_cell.get(cell) is some(heights) { heights.size } else { 0 }
}

// A scanner sweeps in lines, so the next point is usually in the same cell. This divides and looks
// the cell up once for each such run.
pub fn Bins.add(edit self, points: Points) {
  claim terminates

  // Each cell gains as many points as lie in it.
  claim every cell: Cell {
    @points_in(cell)
      == (old self).points_in(cell) + points.positions.count(position => @grid.has(cell, position))
  }

  var at: Size = 0
  while at < points.positions.size {
    decreases points.positions.size - at
    invariant at <= points.positions.size
    invariant every cell: Cell {
      @points_in(cell)
        == (old self).points_in(cell)
          + points.positions[..at].count(position => @grid.has(cell, position))
    }

    cell = @grid.cell_of(points.positions[at])
    end = at + run_size(points.positions[at..], @grid.south_west(cell), @grid.width())
    @by_cell.get_or_insert(cell, []).extend(points.heights[at..end])
    at = end
  }
}

// Returns how many of the leading positions are in the square with this south-west corner.
fn run_size(positions: [Position], corner: Position, width: Int) -> Size {
  east = corner.x + width
  north = corner.y + width
  positions.find_where(p => not (corner.x <= p.x < east and corner.y <= p.y < north))
    else positions.size
}

pub fn Bins.tallies(self) -> List<(Cell, Tally)> {
  @by_cell.map((cell, heights) => (cell, Tally.of(heights)))
}
