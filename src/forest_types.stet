// Sorts the plots and the stands into forest types, and gives each type its model.
//
// In a run without types, no plot or stand names one. They then make up a single type that has no
// name, and so has the fit of all plots.
import ./canopy { Canopy }
import ./fit { Sample }
import ./model { Model }
import ./plots { PlotResult }
import ./problem { Problem }
import ./stands { Stand }

pub data ForestType {
  name: Text?,
  stands: List<Size>,     // positions in the list of stands
  samples: List<Sample>,  // its plots that have enough points
  model: Model,
}

pub fn ForestType.plots(self) -> List<Canopy> { @samples.map(sample => sample.canopy) }

pub fn ForestType.usable_plots(self) -> Size { @samples.count(sample => sample.has_canopy()) }

pub type ForestTypes {
  pub readonly by_key: Map<Text?, ForestType>,  // in the order of the report
  pub readonly are_named: Bool,                 // whether the run has types
  pub readonly all_plots: Model,
  pub readonly borrowed: Model,
}

// Names with the same key are one type. They're read without the spaces around them.
fn key_of(name: Text?) -> Text? { name?.lower_ascii() }

fn samples_in(plots: [PlotResult]) -> List<Sample> { plots.filter_map(listed => listed.sample()) }

pub spec fn plots_of(plots: [PlotResult], key: Text?) -> [PlotResult] {
  plots.filter(listed => listed.plot.forest_type?.lower_ascii() == key)
}

pub spec fn are_enough(plots: [PlotResult]) -> Bool {
  samples = plots.filter_map(listed => listed.sample())
  samples.count(sample => sample.canopy.cover > 0 and sample.canopy.height > 0) >= 3
}

// With three plots that have canopy, a type's range and fit come from just its own. Otherwise it
// borrows.
pub spec fn is_model_of(model: Model, own: [PlotResult], all_plots: Model) -> Bool {
  opaque

  if are_enough(own) {
    model.is_fitted_to(own.filter_map(listed => listed.sample()))
  } else {
    model.is_borrowed() and identical(model.fit, all_plots.fit)
  }
}

pub spec fn ForestTypes.are_fitted_to(self, plots: [PlotResult]) -> Bool {
  opaque

  @all_plots.is_fitted_to(plots.filter_map(listed => listed.sample())) and every name: Text? {
    is_model_of(@model_for(name), plots_of(plots, name?.lower_ascii()), @all_plots)
  }
}

// Each stand is listed once, under its own type.
pub spec fn ForestTypes.share_out(self, stands: [Stand]) -> Bool {
  opaque

  (every stand in stands { @by_key.has(stand.forest_type?.lower_ascii()) })
    and every key, forest_type in @by_key {
      forest_type.stands == stands_of(stands, key, stands.size)
    }
}

spec fn stands_of(stands: [Stand], key: Text?, end: Int) -> [Int] {
  range_list(0, end).filter(at => at < stands.size and stands[at].forest_type?.lower_ascii() == key)
}

// Fails if too few of all the plots can be used.
pub fn ForestTypes.new(plots: [PlotResult], stands: [Stand]) -> ForestTypes {
  claim if succeeds { result.are_fitted_to(plots) }
  claim if succeeds { result.share_out(stands) }

  all_plots = Model(samples_in(plots))
  (plot_groups, stand_groups) = (group_plots(plots), group_stands(stands))
  names = stands.map(stand => stand.forest_type) + plots.map(listed => listed.plot.forest_type)

  var by_key = Map<Text?, ForestType>()
  for done, name in names {
    invariant every seen in names[..done] { by_key.has(seen?.lower_ascii()) }
    invariant every key, forest_type in by_key {
      forest_type.stands == stands_of(stands, key, stands.size)
    }

    invariant every key, forest_type in by_key {
      is_model_of(forest_type.model, plots_of(plots, key), all_plots)
    }

    key = key_of(name)
    if by_key.has(key) { continue }

    own = plot_groups.get(key) else []
    prove identical(own, plots_of(plots, key))
    prove if own.size == plots.size { identical(own, plots) }
    by_key[key] = ForestType {
      name,
      stands: stand_groups.get(key) else [],
      samples: samples_in(own),
      // A type that has every plot needn't be fitted again.
      model: if own.size == plots.size { all_plots } else { model_of(own, all_plots) },
    }
  }

  prove every at, stand in stands { names[at] == stand.forest_type }
  prove every at, listed in plots { names[stands.size + at] == listed.plot.forest_type }
  prove every listed in plots { by_key.has(listed.plot.forest_type?.lower_ascii()) }
  prove every name: Text? {
    by_key.has(name?.lower_ascii()) or plots_of(plots, name?.lower_ascii()).size == 0
  }

  are_named = names.all(name => name is not none)
  ForestTypes { by_key, are_named, borrowed: all_plots.borrowed(), all_plots }
}

fn group_plots(plots: [PlotResult]) -> Map<Text?, List<PlotResult>> {
  claim every key: Text? { identical(result.get(key) else [], plots_of(plots, key)) }

  plots.group_by(listed => key_of(listed.plot.forest_type))
}

fn group_stands(stands: [Stand]) -> Map<Text?, List<Size>> {
  claim every key: Text? {
    (result.get(key) else []) == stands_of(stands, key, stands.size)
  }

  var groups = Map<Text?, List<Size>>()
  for done, stand in stands {
    invariant every key: Text? { (groups.get(key) else []) == stands_of(stands, key, done) }

    groups.get_or_insert(key_of(stand.forest_type), []).push(done)
  }

  groups
}

fn model_of(own: [PlotResult], all_plots: Model) -> Model {
  claim is_model_of(result, own, all_plots)

  Model(samples_in(own)) catch Problem(_) { all_plots.borrowed() }
}

// A table has a column of types only in a run that has them. So this returns that column's part of
// a line, which is one field or none.
pub fn ForestTypes.column(self, field: Str) -> List<Text> {
  if @are_named { [field] } else { [] }
}

// The same, for the line of a plot or a stand of this type.
pub fn ForestTypes.column_for(self, name: Text?) -> List<Text> {
  if @are_named { [@spelling(name)] } else { [] }
}

// The spelling that the report and the map use, in a run with types.
pub fn ForestTypes.spelling(self, name: Text?) -> Text {
  @by_key.get(key_of(name))?.name else panic("every plot's and stand's type is listed")
}

pub fn ForestTypes.model_for(self, name: Text?) -> read Model {
  if @by_key.get(key_of(name)) is some(found) { found.model } else { @borrowed }
}

// In a run with types, nothing says what grows on ground that's in no stand, so it borrows.
pub fn ForestTypes.model_outside_stands(self) -> read Model {
  if @are_named { @borrowed } else { @all_plots }
}

// A type with enough plots gets what the model of just those gives, whatever other plots there are.
pub proof fn own_fit_stands_alone(
  types: ForestTypes,
  plots: [PlotResult],
  name: Text?,
  alone: Model,
  cell: Canopy,
) {
  require types.are_fitted_to(plots), are_enough(plots_of(plots, name?.lower_ascii()))
  require alone.is_fitted_to(
    plots_of(plots, name?.lower_ascii()).filter_map(listed => listed.sample())
  )
  claim identical(types.model_for(name).per_hectare(cell), alone.per_hectare(cell))
}
