// Suggests where to measure further plots.
import parallel
import cpu/simd512
import ./assessment { Assessment, StandResult }
import ./canopy { Canopy }
import ./canopy_range { CanopyRange, Measure, PlotRange }
import ./forest_types { ForestType }
import ./grid { Cell, Grid, Position }
import ./model { min_plots }
import ./plots { Circle }

pub type Reason =
  | widens_range(cells: Size)  // This many marked cells would come into the range of the plots.
  | fills_gap                  // Of all the canopy, this is the least like any plot's.
  | lacks_plots                // Its type has too few plots for a fit of its own.

// `stand` is a position in the assessment's list of stands.
pub data Site { stand: Size, centre: Position, canopy: Canopy }

pub data Suggestion { site: Site, reason: Reason }

// The part of the woodland that has one type. `circles` are the plots of every type.
data Part {
  forest_type: read ForestType,
  stands: List<read StandResult>,
  circles: [Circle],
  grid: Grid,
}

// A measured cell, by the positions of its stand in the part and of the cell in that stand's list.
data Pick { stand: Size, at: Size }

fn canopy_at(part: Part, pick: Pick) -> Canopy { part.stands[pick.stand].cells[pick.at].canopy() }

fn site_at(part: Part, pick: Pick) -> Site {
  centre = part.grid.centre(part.stands[pick.stand].place(pick.at))
  Site { stand: part.forest_type.stands[pick.stand], centre, canopy: canopy_at(part, pick) }
}

// For each stand, the positions of some of its measured cells.
type Selection = List<List<u32>>

// Trying every site against every other takes the square of their number, so a large woodland is
// judged by this many, evenly spaced.
const max_sample = 4096

// Each type in order gets up to `count`, or if it borrows, up to as many as it lacks.
pub fn suggest(found: Assessment, count: Size, sample_size: Size = max_sample) -> List<Suggestion> {
  circles = found.plots.map(measured => measured.plot.circle)
  var suggestions = List<Suggestion>()
  for _, forest_type in found.types.by_key {
    part = Part { forest_type, stands: found.stands_of(forest_type), circles, grid: found.grid }
    if forest_type.model.is_borrowed() {
      lacking = min_plots - forest_type.usable_plots()
      for next in suggest_in(part, min(count, lacking), sample_size) {
        suggestions.push(Suggestion { ..next, reason: :lacks_plots })
      }
    } else {
      suggestions.append(suggest_in(part, count, sample_size))
    }
  }

  suggestions
}

// Each suggestion supposes that those before it have been measured. The range is that of the type's
// own plots, even if they're too few for its model to have one.
fn suggest_in(part: Part, count: Size, sample_size: Size) -> List<Suggestion> {
  var known = part.forest_type.plots(), range = PlotRange.of(known)
  var marked =
    parallel.filled_by(part.stands.size, stand => marked_cells(part.stands[stand], range))
  var free = parallel.filled_by(part.stands.size, stand => only_free(part, stand, marked[stand]))
  var taken = List<Pick>(), suggestions = List<Suggestion>()
  for _ in 0..count {
    widening = best_widening(
      part,
      range,
      spread_sample(marked, sample_size),
      spread_sample(free, sample_size),
    )
    pick = widening else widest_gap(part, known, taken) else break
    site = site_at(part, pick)
    range = range.including(site.canopy)
    known.push(site.canopy)
    taken.push(pick)

    brought_in = remove_in_range(edit marked, part, range)
    _ = remove_in_range(edit free, part, range)
    suggestions.push(Suggestion {
      site,
      reason: if widening is none { :fills_gap } else { :widens_range(brought_in) },
    })
  }

  suggestions
}

fn marked_cells(result: StandResult, range: PlotRange) -> List<u32> {
  var marked = List<u32>()
  marked.reserve_exact(result.marked_cells)
  for at, cell in result.cells {
    if not range.has(cell.canopy()) { marked.push(u32(at)) }
  }

  marked
}

// Returns how many it removed.
fn remove_in_range(edit selection: Selection, part: Part, range: PlotRange) -> Size {
  before = selection.sum(list => list.size)
  selection.parallel_each(
    (stand, edit list) => list.retain(at => not range.has(canopy_at(part, Pick { stand, at })))
  )
  before - selection.sum(list => list.size)
}

// Leaves out each clearing, and each cell that the square around a plot reaches into. `positions`
// have to be in order.
fn only_free(part: Part, stand: Size, positions: [u32]) -> List<u32> {
  (result, half) = (part.stands[stand], part.grid.width() / 2)
  var free = List<u32>(), next: Size = 0, first: Size = 0
  for span in result.spans {
    start = part.grid.centre(Cell { row: span.row, column: span.first })
    near = part.circles.filter(plot => (plot.centre.y - start.y).abs() < plot.radius + half)
    while positions.get(next) is some(at) and at < first + span.size() {
      x = start.x + (Int(at) - first) * part.grid.width()
      has_plot = near.any(plot => (plot.centre.x - x).abs() < plot.radius + half)
      if not has_plot and not result.cells[at].is_clearing() { free.push(at) }
      next += 1
    }

    first += span.size()
  }

  free
}

fn spread_sample(selection: Selection, limit: Size) -> List<Pick> {
  total = selection.sum(list => list.size)
  size = min(total, limit)
  var picks = List<Pick>(), stand: Size = 0, passed: Size = 0
  for n in 0..size {
    rank = n * total / size
    while rank >= passed + selection[stand].size {
      passed += selection[stand].size
      stand += 1
    }

    picks.push(Pick { stand, at: selection[stand][rank - passed] })
  }

  picks
}

// The range has a low and a high side for each measure. A canopy's *reach* toward a side is its
// measure, which is negated for a low side.
const side_count = 2 * Measure.all.size
type Side = Int where 0 <= it < side_count

fn reach(canopy: Canopy, side: Side) -> Int {
  value = Measure.all[side / 2].of(canopy)
  if side % 2 == 0 { -value } else { value }
}

// A marked cell. It comes into range if a new plot reaches as far on each side that it's beyond.
data Witness { m3_per_ha: F64, beyond: List<(Side, Int)> }

fn Witness.of(canopy: Canopy, part: Part, range: PlotRange) -> Witness {
  var beyond = List<(Side, Int)>()
  for at, measure in Measure.all {
    interval = range.judging(canopy).interval(measure)
    if measure.of(canopy) < interval.low { beyond.push((2 * at, reach(canopy, 2 * at))) }

    if measure.of(canopy) > interval.high { beyond.push((2 * at + 1, reach(canopy, 2 * at + 1))) }
  }

  Witness { m3_per_ha: part.forest_type.model.per_hectare(canopy).amount, beyond }
}

// Finds the candidate whose canopy would bring the most marked timber into range.
fn best_widening(part: Part, range: PlotRange, marked: [Pick], candidates: [Pick]) -> Pick? {
  witnesses = parallel.map(marked, pick => Witness.of(canopy_at(part, pick), part, range))
  gains = parallel.map(
    candidates.chunks(lanes).list(),
    group => gains_of(group.map(pick => canopy_at(part, pick)), witnesses),
  )
  candidates[try gains.flatten().find_max_by(gain => gain)]
}

const lanes = 64

// Each candidate has a lane, and so adds up its timber in the order of the witnesses.
simd fn gains_of(candidates: [Canopy], witnesses: [Witness]) -> List<F64> {
  require candidates.size <= lanes

  simd512.enable()
  var reaches = [[0; lanes]; side_count], gains = [0.0; lanes]
  for k, candidate in candidates {
    for side in 0..side_count { reaches[side][k] = reach(candidate, side) }
  }

  for witness in witnesses {
    var timber = [witness.m3_per_ha; lanes]
    for (side, needed) in witness.beyond {
      for k in 0..lanes {
        timber[k] = if reaches[side][k] >= needed { timber[k] } else { 0.0 }
      }
    }

    for k in 0..lanes { gains[k] += timber[k] }
  }

  copy gains[..candidates.size]
}

// Finds the free cell whose canopy is furthest from the nearest plot's.
fn widest_gap(part: Part, known: [Canopy], taken: [Pick]) -> Pick? {
  range = CanopyRange.of(known)
  by_stand = parallel.filled_by(part.stands.size, stand => {
    var best: Pick? = none, widest = -1.0
    for at in only_free(part, stand, List.filled_by(part.stands[stand].cells.size, n => u32(n))) {
      pick = Pick { stand, at }
      canopy = canopy_at(part, pick)
      if taken.has(pick) or known.any(plot => distance(canopy, plot, range) <= widest) { continue }
      widest = known.map(plot => distance(canopy, plot, range)).min()
        else panic("with no plots, every free cell widens the range")
      best = pick
    }

    (best, widest)
  })

  (try by_stand.max_by(((_, widest)) => widest)).0
}

// The square of the distance, with each measure as a share of the plots' range in it.
fn distance(a: Canopy, b: Canopy, range: CanopyRange) -> F64 {
  [Measure.cover, Measure.height, Measure.spread].sum(measure => {
    interval = range.interval(measure)
    (F64(measure.of(a) - measure.of(b)) / F64(interval.high - interval.low + 1)).powi(2)
  })
}
