// Makes up canopies and measured plots for the modules' tests.
import ./canopy { Canopy, Cover }
import ./grid { Position }
import ./plots { Circle, Plot, PlotResult }

// All of its points are at one height.
pub fn flat_canopy(metres: Int, cover: Cover = 5000) -> Canopy {
  Canopy { cover, height: 100 * metres, spread: 0 }
}

// A plot with no canopy is one that has too few points.
pub fn plot_result(
  canopy: Canopy?,
  m3_per_ha: F64 = 100.0,
  forest_type: Text? = none,
  circle: Circle = Circle { centre: Position { x: 0, y: 0 }, radius: 9000 },
) -> PlotResult {
  PlotResult { plot: Plot { name: "P", circle, m3_per_ha, forest_type }, points: 1, canopy }
}
