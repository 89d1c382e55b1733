import random
import ./assessment { MeasuredCell, StandResult }
import ./grid { Cell, Grid, Span }
import ./made_up_plots { flat_canopy, plot_result }
import ./model { Model }
import ./plots { Circle }
import ./stands { Stand }

fn wooded_or_bare(metres: Length) -> Canopy {
  flat_canopy(metres, if metres == 0 { 0 } else { 8000 })
}

type Length = Int where 0 <= it <= 50

// One row of cells with these heights, where 0 is a clearing. The plots are 10, 12 and 30 m high,
// and each is at the centre of the cell in `plot_column`.
fn woodland(heights: [Length], plot_column: Int = -5) -> Assessment {
  twenty_metres = Grid { metres: 20 }
  circle = Circle {
    centre: twenty_metres.centre(Cell { row: 0, column: plot_column }),
    radius: 9000,
  }

  cells = heights.map(metres => MeasuredCell(wooded_or_bare(metres)))
  stand = Stand { name: "S", hectares: 1.0, cell_count: cells.size }
  Assessment(
    twenty_metres,
    [10, 12, 30].map(
      metres => plot_result(wooded_or_bare(metres), 10.0 * F64(metres), circle: circle)
    ),
    [stand],
    _ => (cells, [Span { row: 0, first: 0, end: cells.size }]),
  )
}

fn outcomes(found: Assessment) -> List<(Int, Reason)> {
  suggest(found, 3).map(next => (next.site.canopy.height / 100, next.reason))
}

test "the most timber comes first, then the rest of the marked canopy, then the widest gap" {
  expect outcomes(woodland([4, 5, 6, 11, 20, 28, 35, 40, 0]))
    == [(40, :widens_range(2)), (4, :widens_range(3)), (20, :fills_gap)]
}

test "nobody is sent to a clearing, to a plot that's there already, or to one cell twice" {
  expect outcomes(woodland([0, 40, 35], plot_column: 1)) == [(35, :widens_range(1))]
  expect outcomes(woodland([])).is_empty()
}

test "no other plot would take the mark off more timber" (heights: List<Length>) {
  // With one measure varying, a new plot stretches the range of 10 to 30 m to its own height.
  gains = heights.filter(new => new > 0).map(new => {
    heights.sum(height => if new <= height < 10 or 30 < height <= new { Int(height) } else { 0 })
  })

  (new, _) = outcomes(woodland(heights)).first() else {
    expect gains.is_empty()
    return
  }

  expect heights.sum(height => if new <= height < 10 or 30 < height <= new {
    Int(height)
  } else {
    0
  }) == gains.max()
}

test "a sample of many sites is spread from end to end" {
  sample = spread_sample(List<List<u32>>.filled(max_sample, [5, 6, 7]), max_sample)
  expect sample == List.filled_by(max_sample, stand => Pick { stand, at: 5 })
}

fn plain_suggest(found: Assessment, count: Size, limit: Size) -> List<Suggestion> {
  names = Set.of(found.stands.map(result => result.stand.forest_type?.lower_ascii())).keys()
  names.flat_map(name => {
    own = found.plots
      .filter(result => result.plot.forest_type?.lower_ascii() == name)
      .filter_map(result => result.sample())
    plots = own.map(sample => sample.canopy)
    model = Model(own) catch _ {
      lacking = 3 - plots.count(plot => plot.cover > 0 and plot.height > 0)
      return plain_suggest_for(
        found,
        name,
        plots,
        found.types.all_plots,
        min(count, lacking),
        limit,
      ).map(next => Suggestion { site: next.site, reason: :lacks_plots })
    }

    plain_suggest_for(found, name, plots, model, count, limit)
  })
}

// The plain version lists every site of a type, and tries them one at a time.
fn plain_suggest_for(
  found: Assessment,
  forest_type: Text?,
  plots: [Canopy],
  model: Model,
  count: Size,
  limit: Size,
) -> List<Suggestion> {
  var all = List<Site>(), free = List<Site>()
  for stand, result in found.stands {
    if result.stand.forest_type?.lower_ascii() != forest_type { continue }
    for at, cell in result.cells {
      site = Site { stand, centre: found.grid.centre(result.place(at)), canopy: cell.canopy() }

      all.push(site)
      has_plot = found.plots.any(old_one => is_at(old_one.plot.circle, site, found.grid.width()))
      if not cell.is_clearing() and not has_plot { free.push(site) }
    }
  }

  var known = copy plots, suggestions = List<Suggestion>()
  for _ in 0..count {
    next = plain_best_widening(all, free, known, model, limit)
      else plain_widest_gap(free, known)
      else break
    known.push(next.site.canopy)
    free.retain(site => site.centre != next.site.centre)
    suggestions.push(next)
  }

  suggestions
}

fn is_at(plot: Circle, site: Site, cell_width: Int) -> Bool {
  reach = plot.radius + cell_width / 2
  (plot.centre.x - site.centre.x).abs() < reach and (plot.centre.y - site.centre.y).abs() < reach
}

data PlainRange { all: CanopyRange, wooded: CanopyRange? }

fn PlainRange.of(plots: [Canopy]) -> PlainRange {
  wooded = plots.filter(plot => plot.cover >= 1000)
  PlainRange {
    all: CanopyRange.of(plots),
    wooded: if wooded.is_empty() { none } else { CanopyRange.of(wooded) },
  }
}

fn PlainRange.has(self, cell: Canopy) -> Bool {
  if cell.cover < 1000 { @all.has(cell) } else { @wooded is some(range) and range.has(cell) }
}

fn plain_best_widening(
  all: [Site],
  free: [Site],
  known: [Canopy],
  model: Model,
  limit: Size,
) -> Suggestion? {
  range = PlainRange.of(known)
  marked = all.filter(site => not range.has(site.canopy))
  witnesses = plain_spread_sample(marked, limit)
  candidates = plain_spread_sample(free.filter(site => not range.has(site.canopy)), limit)
  gains = candidates.map(candidate => {
    wider = PlainRange.of(known + [candidate.canopy])
    witnesses.sum(site => if wider.has(site.canopy) {
      model.per_hectare(site.canopy).amount
    } else {
      0.0
    })
  })

  site = candidates[try gains.find_max_by(gain => gain)]
  wider = PlainRange.of(known + [site.canopy])
  Suggestion { site, reason: :widens_range(marked.count(other => wider.has(other.canopy))) }
}

fn plain_spread_sample(sites: [Site], limit: Size) -> List<Site> {
  size = min(sites.size, limit)
  List.filled_by(size, at => sites[at * sites.size / size])
}

fn plain_widest_gap(free: [Site], known: [Canopy]) -> Suggestion? {
  range = CanopyRange.of(known)
  gaps = free.map(site => {
    known.map(plot => distance(site.canopy, plot, range)).min() else panic("a model has plots")
  })

  Suggestion { site: free[try gaps.find_max_by(gap => gap)], reason: :fills_gap }
}

// There are few values of each measure, so that there are ties.
fn random_canopy(edit rng: random.Rng) -> Canopy {
  cover = [0, 999, 1000, 2500, 5000, 7500, 10_000][rng.below(7)]
  Canopy { cover, height: 700 * rng.below(5), spread: 111 * rng.below(3) }
}

// One in four has no wooded plot.
fn random_woodland(edit rng: random.Rng, types: [Text?]) -> Assessment {
  max_cover = if rng.below(4) == 0 { 999 } else { 10_000 }
  plots = List.filled_by(3 + rng.below(12), at => {
    drawn = if at < 3 { wooded_or_bare(10 + at) } else { random_canopy(edit rng) }
    centre = Position { x: 1000 * rng.below(400), y: 1000 * rng.below(200) }
    plot_result(
      Canopy { ..drawn, cover: min(drawn.cover, max_cover) },
      F64(rng.below(900)),
      types[rng.below(types.size)],
      Circle { centre, radius: 15_000 },
    )
  })

  measured = List.filled_by(4, stand => {
    spans = List.filled_by(rng.below(3), n => Span {
      row: 2 * stand + n,
      first: n,
      end: 2 + rng.below(40),
    })

    cells =
      List.filled_by(spans.sum(span => span.size()), _ => MeasuredCell(random_canopy(edit rng)))
    (cells, spans)
  })

  stands = measured.map(_ => Stand {
    name: "S",
    hectares: 1.0,
    cell_count: 100,
    forest_type: types[rng.below(types.size)],
  })

  Assessment(Grid { metres: 20 }, plots, stands, at => measured[at])
}

test "the suggestions are the plain version's" (seed: u32) {
  var rng = random.new(seed)
  found = random_woodland(edit rng, [none])
  for limit in [7, 100] {
    expect suggest(found, 8, limit) == plain_suggest(found, 8, limit)
  }
}

test "each type's suggestions are the plain version's, with no plots, a few or enough" (seed: u32) {
  var rng = random.new(seed)
  found = random_woodland(edit rng, ["fir", "FIR", "oak", "ash"])
  for limit in [7, 100] {
    expect suggest(found, 8, limit) == plain_suggest(found, 8, limit)
  }
}
