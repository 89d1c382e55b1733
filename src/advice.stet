// Suggests where to measure further plots.
import parallel
import ./assessment { Assessment }
import ./canopy { Canopy }
import ./canopy_range { CanopyRange, Measure }
import ./grid { Position }
import ./plots { Circle }

pub type Reason =
  | widens_range(cells: Size)  // This many marked cells would come into the range of the plots.
  | fills_gap                  // Of all the canopy, this is the least like any plot's.

// `stand` is a position in the assessment's list of stands.
pub data Site { stand: Size, centre: Position, canopy: Canopy, m3_per_ha: F64 }

pub data Suggestion { site: Site, reason: Reason }

// Each suggestion supposes that those before it have been measured.
pub fn suggest(found: Assessment, count: Size) -> List<Suggestion> {
  var all = List<Site>(), free = List<Site>()
  for stand, result in found.stands {
    for at, cell in result.cells {
      m3_per_ha = found.model.per_hectare(cell.canopy()).amount
      site = Site {
        stand,
        centre: found.grid.centre(result.place(at)),
        canopy: cell.canopy(),
        m3_per_ha,
      }

      all.push(site)
      has_plot = found.plots.any(old_one => is_at(old_one.plot.circle, site, found.grid.width()))
      if not cell.is_clearing and not has_plot { free.push(site) }
    }
  }

  var known = copy found.model.plots, suggestions = List<Suggestion>()
  for _ in 0..count {
    next = best_widening(all, free, known) else widest_gap(free, known) else break
    known.push(next.site.canopy)
    free.retain(site => site.centre != next.site.centre)
    suggestions.push(next)
  }

  suggestions
}

// Whether the square around a plot reaches into the site's cell.
fn is_at(plot: Circle, site: Site, cell_width: Int) -> Bool {
  reach = plot.radius + cell_width / 2
  (plot.centre.x - site.centre.x).abs() < reach and (plot.centre.y - site.centre.y).abs() < reach
}

// Finds the site whose canopy would bring the most marked timber into range.
fn best_widening(all: [Site], free: [Site], known: [Canopy]) -> Suggestion? {
  range = CanopyRange.of(known)
  marked = all.filter(site => not range.has(site.canopy))
  witnesses = spread_sample(marked)
  candidates = spread_sample(free.filter(site => not range.has(site.canopy)))
  gains = parallel.map(candidates, candidate => {
    wider = range.including(candidate.canopy)
    witnesses.sum(site => if wider.has(site.canopy) { site.m3_per_ha } else { 0.0 })
  })

  site = candidates[try gains.find_max_by(gain => gain)]
  wider = range.including(site.canopy)
  Suggestion { site, reason: :widens_range(marked.count(other => wider.has(other.canopy))) }
}

// Trying every site against every other takes the square of their number, so a large woodland is
// judged by this many, evenly spaced.
const max_sample = 4096

fn spread_sample(sites: [Site]) -> List<Site> {
  size = min(sites.size, max_sample)
  List.filled_by(size, at => sites[at * sites.size / size])
}

// Finds the site whose canopy is furthest from the nearest plot's.
fn widest_gap(free: [Site], known: [Canopy]) -> Suggestion? {
  range = CanopyRange.of(known)
  gaps = parallel.map(free, site => {
    known.map(plot => distance(site.canopy, plot, range)).min() else panic("a model has plots")
  })

  Suggestion { site: free[try gaps.find_max_by(gap => gap)], reason: :fills_gap }
}

// The square of the distance, with each measure as a share of the plots' range in it.
fn distance(a: Canopy, b: Canopy, range: CanopyRange) -> F64 {
  [Measure.cover, Measure.height, Measure.spread].sum(measure => {
    interval = range.interval(measure)
    (F64(measure.of(a) - measure.of(b)) / F64(interval.high - interval.low + 1)).powi(2)
  })
}
