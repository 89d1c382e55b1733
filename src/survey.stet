// What the laser points add up to.
import masks
import ./cell_store { CellStore, Totals }
import ./cells { Cells }
import ./grid { Bounds, Cell, Grid, Position }
import ./plots { Circle }
import ./points { Point, Points, SetAside, absent, batch_size }
import ./tally { Height, Layer, SmallTally, Tally }
import ./window { Window }

pub type Survey {
  pub readonly cells: CellStore = CellStore(),
  pub readonly plots: List<Tally>,  // in the order that the Surveyor was given them
  pub readonly set_aside: SetAside = SetAside {},
}

pub fn Survey.new(plots: [Circle]) -> Survey {
  claim every cell: Cell, layer: Layer { result.cells.points_in(cell, layer) == 0 }
  claim result.plots.size == plots.size and result.set_aside == SetAside {}
  claim every tally in result.plots { tally == Tally {} }

  Survey { plots: plots.map(_ => Tally {}) }
}

// What one part of the input adds to a Survey.
pub type Piece { cells: Cells = Cells(), plots: List<Tally>, set_aside: SetAside = SetAside {} }

// What some of the input holds, wherever on the map that is.
pub data Contents { kept: Tally = Tally {}, set_aside: SetAside = SetAside {} }

pub fn Piece.contents(self) -> Contents { Contents { kept: @cells.total(), set_aside: @set_aside } }

pub fn Contents.add(edit self, other: Contents) {
  @kept.add(other.kept)
  @set_aside.add(other.set_aside)
}

pub fn Contents.has_points(self) -> Bool { self != Contents {} }

// A file of points, by its name on the command line.
pub data Tile { name: Text, contents: Contents = Contents {} }

pub data Summary { totals: Totals, set_aside: SetAside }

pub fn Survey.summary(self) -> Summary {
  claim result.set_aside == @set_aside

  Summary { totals: @cells.totals(), set_aside: @set_aside }
}

pub fn Survey.add(edit self, other: Piece) {
  require other.plots.size == @plots.size
  claim every cell: Cell, layer: Layer {
    @cells.points_in(cell, layer)
      == (old @cells).points_in(cell, layer) + other.cells.points_in(cell, layer)
  }

  claim @plots.size == old @plots.size
  claim every at, tally in other.plots {
    every layer: Layer {
      @plots[at].points_in(layer) == (old @plots)[at].points_in(layer) + tally.points_in(layer)
    }
  }

  claim @set_aside.is_sum_of(old @set_aside, other.set_aside)

  @cells.add(other.cells)
  for at, tally in other.plots { @plots[at].add(tally) }
  @set_aside.add(other.set_aside)
}

// Builds a Piece from batches of points.
pub type Surveyor {
  grid: Grid,
  plots: List<Circle>,
  piece: Piece,
  window: Window,

  // An area around the latest batches, and the plots that reach into it.
  area: Bounds? = none,
  nearby_plots: List<Size> = [],
}
  claim @window.grid == @grid and @piece.plots.size == @plots.size
  claim if @area is some(area) {
    every at, circle in @plots { @nearby_plots.count_of(at) == Int(may_reach(circle, area)) }
  }

spec fn may_reach(circle: Circle, area: Bounds) -> Bool {
  area.west - circle.radius <= circle.centre.x <= area.east + circle.radius
    and area.south - circle.radius <= circle.centre.y <= area.north + circle.radius
}

// How many of the batch's points lie in the circle and in the layer, counted one by one.
spec fn count_in(circle: Circle, points: Points, layer: Layer) -> Int {
  slots_in(circle, points, batch_size, layer) + strays_in(circle, points.strays, layer)
}

spec fn slots_in(circle: Circle, points: Points, end: Int, layer: Layer) -> Int {
  range_list(0, end)
    .count(slot => is_inside(circle, points, slot) and layer.has(points.heights[slot]))
}

spec fn is_inside(circle: Circle, points: Points, slot: Int) -> Bool {
  0 <= slot < batch_size
    and points.heights[slot] != absent
    and circle.encloses(points.x(slot), points.y(slot))
}

spec fn strays_in(circle: Circle, strays: [Point], layer: Layer) -> Int {
  strays.count(
    stray => circle.encloses(stray.position.x, stray.position.y) and layer.has(stray.height)
  )
}

// How many of the points that it has been given are in the cell and in the layer.
pub spec fn Surveyor.points_in(self, cell: Cell, layer: Layer) -> Int {
  @window.points_in(cell, layer) + @piece.cells.points_in(cell, layer)
}

// In millimetres. A wider area has more plots to try, and a narrower one is left sooner.
const area_margin = 200_000

pub fn Surveyor.new(grid: Grid, plots: [Circle], max_window_cells: Size) -> Surveyor {
  claim result.grid == grid and result.plots == plots and result.piece.set_aside == SetAside {}
  claim every tally in result.piece.plots { tally == Tally {} }
  claim every cell: Cell, layer: Layer { result.points_in(cell, layer) == 0 }

  Surveyor {
    grid,
    plots,
    window: Window(grid, max_window_cells),
    piece: Piece { plots: plots.map(_ => Tally {}) },
  }
}

pub fn Surveyor.add(edit self, points: Points) {
  proved require points.is_sound()
  claim terminates
  claim @grid == old @grid

  // Each layer of each cell gains just the points that lie in it.
  claim every cell: Cell, layer: Layer {
    @points_in(cell, layer) == (old self).points_in(cell, layer) + points.count(@grid, cell, layer)
  }

  // So does each layer of each plot.
  claim @plots == old @plots
  claim every at, circle in @plots {
    every layer: Layer {
      @piece.plots[at].points_in(layer)
        == (old @piece.plots)[at].points_in(layer) + count_in(circle, points, layer)
    }
  }

  claim @piece.set_aside.is_sum_of(old @piece.set_aside, points.set_aside)

  @piece.set_aside.add(points.set_aside)
  @add_to_cells(points)
  @add_to_plots(points)
}

fn Surveyor.add_to_cells(edit self, points: Points) {
  proved require points.is_sound()
  claim @grid == old @grid
  claim every cell: Cell, layer: Layer {
    @points_in(cell, layer) == (old self).points_in(cell, layer) + points.count(@grid, cell, layer)
  }

  add_strays(points.strays, @grid, edit @piece.cells)
  if points.used_slots > 0 and not @window.add(points, edit @piece.cells) {
    add_singly(points, @grid, edit @piece.cells)
  }
}

fn add_strays(strays: [Point], grid: Grid, edit cells: Cells) {
  claim every cell: Cell, layer: Layer {
    cells.points_in(cell, layer)
      == (old cells).points_in(cell, layer) + strays.count(point => point.is_in(grid, cell, layer))
  }

  for stray in strays { add_point(stray, grid, edit cells) }
}

fn add_singly(points: Points, grid: Grid, edit cells: Cells) {
  claim every cell: Cell, layer: Layer {
    cells.points_in(cell, layer)
      == (old cells).points_in(cell, layer) + points.count_slots(batch_size, grid, cell, layer)
  }

  for slot in 0..batch_size {
    invariant every cell: Cell, layer: Layer {
      cells.points_in(cell, layer)
        == (old cells).points_in(cell, layer) + points.count_slots(slot, grid, cell, layer)
    }

    if points.in_slot(slot) is some(point) { add_point(point, grid, edit cells) }
  }
}

fn add_point(point: Point, grid: Grid, edit cells: Cells) {
  claim every cell: Cell, layer: Layer {
    cells.points_in(cell, layer)
      == (old cells).points_in(cell, layer) + Int(point.is_in(grid, cell, layer))
  }

  cells.add(grid.cell_of(point.position), SmallTally.of(point.height))
}

fn Surveyor.add_to_plots(edit self, points: Points) {
  proved require points.is_sound()
  claim every at, circle in @plots {
    every layer: Layer {
      @piece.plots[at].points_in(layer)
        == (old @piece.plots)[at].points_in(layer) + count_in(circle, points, layer)
    }
  }

  if not points.strays.is_empty() {
    add_strays_to_plots(points.strays, @plots, edit @piece.plots)
  }

  if points.used_slots == 0 { return }

  @move_area_to(points.bounds)
  prove every at, circle in @plots {
    @nearby_plots.count_of(at) == 1
      or every layer: Layer { slots_in(circle, points, batch_size, layer) == 0 }
  } by {
    if @area is some(area) { out_of_reach(circle, points, area) }
  }

  spec before = @piece.plots
  for done, nearby in @nearby_plots {
    invariant @piece.plots.size == @plots.size
    invariant every at, circle in @plots {
      every layer: Layer {
        @piece.plots[at].points_in(layer)
          == before[at].points_in(layer)
            + if @nearby_plots[..done].count_of(at) > 0 {
              slots_in(circle, points, batch_size, layer)
            } else {
              0
            }
      }
    }

    add_to_plot(@plots[nearby], points, edit @piece.plots[nearby])
  }
}

fn add_strays_to_plots(strays: [Point], circles: [Circle], edit tallies: [Tally]) {
  require tallies.size == circles.size
  claim every at, circle in circles {
    every layer: Layer {
      tallies[at].points_in(layer)
        == (old tallies)[at].points_in(layer) + strays_in(circle, strays, layer)
    }
  }

  for at, circle in circles { tallies[at].add(tally_of_strays(circle, strays)) }
}

fn tally_of_strays(circle: Circle, strays: [Point]) -> Tally {
  claim every layer: Layer { result.points_in(layer) == strays_in(circle, strays, layer) }

  var heights = List<Height>()
  for done, stray in strays {
    invariant every layer: Layer {
      heights.count(height => layer.has(height)) == strays_in(circle, strays[..done], layer)
    }

    if circle.has(stray.position) { heights.push(stray.height) }
  }

  Tally.of(heights)
}

proof fn out_of_reach(circle: Circle, points: Points, area: Bounds) {
  require points.is_sound(), area.covers(points.bounds)
  claim may_reach(circle, area)
    or every layer: Layer { slots_in(circle, points, batch_size, layer) == 0 }

  if not may_reach(circle, area) { passes_over(circle, points, 0, batch_size) }
}

inline fn add_to_plot(circle: Circle, points: Points, edit tally: Tally) {
  proved require points.is_sound()
  claim every layer: Layer {
    tally.points_in(layer)
      == (old tally).points_in(layer) + slots_in(circle, points, batch_size, layer)
  }

  if points.bounds.is_near(circle.centre, circle.radius) {
    tally.add(Tally.of(heights_in(circle, points)))
  }
}

fn Surveyor.move_area_to(edit self, bounds: Bounds) {
  claim @area is some(area) and area.covers(bounds)

  if @area is some(current) and current.covers(bounds) { return }

  area = bounds.widened(area_margin)
  @area = area
  @nearby_plots.clear()
  for next, circle in @plots {
    invariant every at, plot in @plots {
      @nearby_plots.count_of(at) == Int(at < next and may_reach(plot, area))
    }

    if area.is_near(circle.centre, circle.radius) { @nearby_plots.push(next) }
  }
}

// Vector code picks out the slots in the square around the circle, which has to be near the batch.
simd fn heights_in(circle: Circle, points: Points) -> List<Height> {
  claim every layer: Layer {
    result.count(height => layer.has(height)) == slots_in(circle, points, batch_size, layer)
  }

  square = Bounds.at(circle.centre).widened(circle.radius)
  (west, east) = (i32(square.west - points.corner.x), i32(square.east - points.corner.x))
  (south, north) = (i32(square.south - points.corner.y), i32(square.north - points.corner.y))

  var heights = List<Height>()
  for first in 0..batch_size by 32 {
    invariant every layer: Layer {
      heights.count(height => layer.has(height)) == slots_in(circle, points, first, layer)
    }

    var near = u64(masks.bitmask_x32(k => {
      (x, y) = (i32(points.easts[first + k]), i32(points.norths[first + k]))
      (west <= x) & (x <= east) & (south <= y) & (y <= north)
    }))

    spec var done = 0
    while near != 0 {
      invariant 0 <= done <= 32
      invariant every k in 0..64 {
        if (near >> k) & 1 == 1 {
          done <= k < 32
        } else {
          not (done <= k < 32 and is_inside(circle, points, first + k))
        }
      }

      invariant every layer: Layer {
        heights.count(height => layer.has(height)) == slots_in(circle, points, first + done, layer)
      }

      slot = first + masks.first_set_bit(near)
      proof passes_over(circle, points, first + done, slot)
      if points.in_slot(slot) is some(point) and circle.has(point.position) {
        heights.push(point.height)
      }

      near = masks.clear_first_set_bit(near)
      spec done = slot - first + 1
    }

    proof passes_over(circle, points, first + done, first + 32)
  }

  heights
}

proof fn passes_over(circle: Circle, points: Points, from: Int, end: Int) {
  require 0 <= from <= end, every slot in from..end { not is_inside(circle, points, slot) }
  claim every layer: Layer {
    slots_in(circle, points, end, layer) == slots_in(circle, points, from, layer)
  }
}

pub fn Surveyor.finish(take self) -> Piece {
  claim result.plots == old @piece.plots and result.set_aside == old @piece.set_aside
  claim every cell: Cell, layer: Layer {
    result.cells.points_in(cell, layer) == (old self).points_in(cell, layer)
  }

  (take @window).empty_into(edit @piece.cells)
  take @piece
}
