// What the laser points add up to.
import masks
import ./cell_store { CellStore, Totals }
import ./cells { Cells }
import ./grid { Bounds, Cell, Grid, Position }
import ./plots { Circle }
import ./points { Point, Points, SetAside, batch_size }
import ./tally { Height, Layer, SmallTally, Tally }
import ./window { Window }

pub type Survey {
  pub readonly cells: CellStore = CellStore(),
  pub readonly plots: List<Tally>,  // in the order that the Surveyor was given them
  pub readonly set_aside: SetAside = SetAside {},
}

pub fn Survey.new(plots: [Circle]) -> Survey {
  claim every cell: Cell, layer: Layer { result.cells.points_in(cell, layer) == 0 }

  Survey { plots: plots.map(_ => Tally {}) }
}

// What one part of the input adds to a Survey.
pub type Piece { cells: Cells = Cells(), plots: List<Tally>, set_aside: SetAside = SetAside {} }

pub data Summary { totals: Totals, set_aside: SetAside }

pub fn Survey.summary(self) -> Summary {
  Summary { totals: @cells.totals(), set_aside: @set_aside }
}

pub fn Survey.add(edit self, other: Piece) {
  require other.plots.size == @plots.size
  claim every cell: Cell, layer: Layer {
    @cells.points_in(cell, layer)
      == (old @cells).points_in(cell, layer) + other.cells.points_in(cell, layer)
  }

  @cells.add(other.cells)
  for at, tally in other.plots { @plots[at].add(tally) }
  @set_aside.add(other.set_aside)
}

// Builds a Piece from batches of points.
pub type Surveyor {
  grid: Grid,
  plots: List<Circle>,
  piece: Piece,
  window: Window,

  // An area around the latest batches, and the plots that reach into it.
  area: Bounds? = none,
  nearby_plots: List<Size> = [],
}
  claim @window.grid == @grid

// How many of the points that it has been given are in the cell and in the layer.
pub spec fn Surveyor.points_in(self, cell: Cell, layer: Layer) -> Int {
  @window.points_in(cell, layer) + @piece.cells.points_in(cell, layer)
}

// In millimetres. A wider area has more plots to try, and a narrower one is left sooner.
const area_margin = 200_000

pub fn Surveyor.new(grid: Grid, plots: [Circle], max_window_cells: Size) -> Surveyor {
  claim result.grid == grid
  claim every cell: Cell, layer: Layer { result.points_in(cell, layer) == 0 }

  Surveyor {
    grid,
    plots,
    window: Window(grid, max_window_cells),
    piece: Piece { plots: plots.map(_ => Tally {}) },
  }
}

pub fn Surveyor.add(edit self, points: Points) {
  proved require points.is_sound()
  claim terminates
  claim @grid == old @grid

  // Each layer of each cell gains just the points that lie in it.
  claim every cell: Cell, layer: Layer {
    @points_in(cell, layer) == (old self).points_in(cell, layer) + points.count(@grid, cell, layer)
  }

  @piece.set_aside.add(points.set_aside)
  @add_to_cells(points)
  @add_to_plots(points)
}

fn Surveyor.add_to_cells(edit self, points: Points) {
  proved require points.is_sound()
  claim @grid == old @grid
  claim every cell: Cell, layer: Layer {
    @points_in(cell, layer) == (old self).points_in(cell, layer) + points.count(@grid, cell, layer)
  }

  add_strays(points.strays, @grid, edit @piece.cells)
  if points.used_slots > 0 and not @window.add(points, edit @piece.cells) {
    add_singly(points, @grid, edit @piece.cells)
  }
}

fn add_strays(strays: [Point], grid: Grid, edit cells: Cells) {
  claim every cell: Cell, layer: Layer {
    cells.points_in(cell, layer)
      == (old cells).points_in(cell, layer) + strays.count(point => point.is_in(grid, cell, layer))
  }

  for done, stray in strays {
    invariant every cell: Cell, layer: Layer {
      cells.points_in(cell, layer)
        == (old cells).points_in(cell, layer)
          + strays[..done].count(point => point.is_in(grid, cell, layer))
    }

    add_point(stray, grid, edit cells)
  }
}

fn add_singly(points: Points, grid: Grid, edit cells: Cells) {
  claim every cell: Cell, layer: Layer {
    cells.points_in(cell, layer)
      == (old cells).points_in(cell, layer) + points.count_slots(batch_size, grid, cell, layer)
  }

  for slot in 0..batch_size {
    invariant every cell: Cell, layer: Layer {
      cells.points_in(cell, layer)
        == (old cells).points_in(cell, layer) + points.count_slots(slot, grid, cell, layer)
    }

    if points.in_slot(slot) is some(point) { add_point(point, grid, edit cells) }
  }
}

fn add_point(point: Point, grid: Grid, edit cells: Cells) {
  claim every cell: Cell, layer: Layer {
    cells.points_in(cell, layer)
      == (old cells).points_in(cell, layer) + Int(point.is_in(grid, cell, layer))
  }

  cells.add(grid.cell_of(point.position), SmallTally.of(point.height))
}

fn Surveyor.add_to_plots(edit self, points: Points) {
  for stray in points.strays {
    for at, circle in @plots {
      if circle.has(stray.position) { @piece.plots[at].add(Tally.of([stray.height])) }
    }
  }

  if points.used_slots == 0 { return }
  @move_area_to(points.bounds)
  for at in @nearby_plots {
    circle = @plots[at]
    if points.bounds.is_near(circle.centre, circle.radius) {
      @piece.plots[at].add(Tally.of(heights_in(circle, points)))
    }
  }
}

fn Surveyor.move_area_to(edit self, bounds: Bounds) {
  if @area is some(current) and current.covers(bounds) { return }

  area = bounds.widened(area_margin)
  @area = area
  @nearby_plots.clear()
  for at, circle in @plots {
    if area.is_near(circle.centre, circle.radius) { @nearby_plots.push(at) }
  }
}

// Vector code picks out the slots in the square around the circle, which has to be near the batch.
simd fn heights_in(circle: Circle, points: Points) -> List<Height> {
  square = Bounds.at(circle.centre).widened(circle.radius)
  (west, east) = (i32(square.west - points.corner.x), i32(square.east - points.corner.x))
  (south, north) = (i32(square.south - points.corner.y), i32(square.north - points.corner.y))

  var heights = List<Height>()
  for first in 0..batch_size by 32 {
    var near = u64(masks.bitmask_x32(k => {
      (x, y) = (i32(points.easts[first + k]), i32(points.norths[first + k]))
      (west <= x) & (x <= east) & (south <= y) & (y <= north)
    }))

    while near != 0 {
      if points.in_slot(first + masks.first_set_bit(near)) is some(point)
          and circle.has(point.position) {
        heights.push(point.height)
      }

      near = masks.clear_first_set_bit(near)
    }
  }

  heights
}

pub fn Surveyor.finish(take self) -> Piece {
  claim every cell: Cell, layer: Layer {
    result.cells.points_in(cell, layer) == (old self).points_in(cell, layer)
  }

  (take @window).empty_into(edit @piece.cells)
  take @piece
}
