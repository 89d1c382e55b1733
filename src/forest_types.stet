// Sorts the plots and the stands into forest types, and gives each type its model.
//
// In a run without types, every plot and stand has the blank type, so that has the fit of all
// plots.
import ./canopy { Canopy }
import ./fit { Sample }
import ./model { Model, min_plots }
import ./plots { PlotResult }
import ./stands { Stand }

pub data ForestType {
  name: Text,
  stands: List<Size>,     // positions in the list of stands
  samples: List<Sample>,  // its plots that have enough points
  model: Model,
}

pub fn ForestType.plots(self) -> List<Canopy> { @samples.map(sample => sample.canopy) }

pub fn ForestType.usable_plots(self) -> Size { @samples.count(sample => sample.has_canopy()) }

pub type ForestTypes {
  pub readonly by_key: Map<Text, ForestType>,  // in the order of the report
  pub readonly all_plots: Model,
  pub readonly borrowed: Model,
}

// Names with the same key are one type. They're read without the spaces around them.
fn key_of(name: Str) -> Text { name.lower_ascii() }

// Fails if too few of all the plots can be used.
pub fn ForestTypes.new(plots: [PlotResult], stands: [Stand]) -> ForestTypes {
  all_samples = plots.filter_map(plot => plot.sample())
  all_plots = Model(all_samples)
  borrowed = all_plots.borrowed()

  var by_key = Map<Text, ForestType>()
  for at, stand in stands {
    by_key.get_or_insert(
      key_of(stand.forest_type),
      ForestType.empty(stand.forest_type, borrowed),
    ).stands.push(at)
  }

  for result in plots {
    name = result.plot.forest_type
    edit forest_type = by_key.get_or_insert(key_of(name), ForestType.empty(name, borrowed))
    if result.sample() is some(sample) { forest_type.samples.push(sample) }
  }

  for _, edit forest_type in by_key {
    if forest_type.samples.size == all_samples.size {
      forest_type.model = all_plots  // This saves fitting them twice.
    } else if forest_type.usable_plots() >= min_plots {
      forest_type.model = Model(forest_type.samples)
    }
  }

  ForestTypes { by_key, all_plots, borrowed }
}

fn ForestType.empty(name: Str, borrowed: Model) -> ForestType {
  ForestType { name, stands: [], samples: [], model: borrowed }
}

pub fn ForestTypes.are_named(self) -> Bool { not @by_key.has("") }

// The spelling that the report and the map use.
pub fn ForestTypes.spelling(self, name: Str) -> Str {
  (@by_key.get(key_of(name)) else panic("every plot's and stand's type is listed")).name
}

// Ground that's in no stand has the blank type, so it borrows if the types are named.
pub fn ForestTypes.model_for(self, name: Str) -> read Model {
  if @by_key.get(key_of(name)) is some(found) { found.model } else { @borrowed }
}
