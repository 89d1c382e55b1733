// The forester's plots: circles in which the timber was measured on the ground.
import ./canopy { Canopy }
import ./fit { Sample }
import ./grid { Position, parse_coordinate }
import ./problem { Problem }
import ./sheet { Columns, Row }

pub type Radius = Int where 1000 <= it <= 1_000_000  // in millimetres

pub data Circle { centre: Position, radius: Radius }

// A point on the circle's edge is inside it.
pub spec fn Circle.encloses(self, x: Int, y: Int) -> Bool {
  opaque

  claim if result {
    (x - @centre.x).abs() <= @radius and (y - @centre.y).abs() <= @radius
  }

  (x - @centre.x) * (x - @centre.x) + (y - @centre.y) * (y - @centre.y) <= @radius * @radius
}

pub fn Circle.has(self, position: Position) -> Bool {
  claim result == @encloses(position.x, position.y)

  // The first two tests keep a distant point's squares from overflowing.
  (east, north) = (position.x - @centre.x, position.y - @centre.y)
  east.abs() <= @radius
    and north.abs() <= @radius
    and east * east + north * north <= @radius * @radius
}

// The type is as its row spells it, and is none in a run without types.
pub data Plot { name: Text, circle: Circle, m3_per_ha: F64, forest_type: Text? = none }

// A plot with too few points has no canopy, and is left out of the model.
pub data PlotResult { plot: Plot, points: Int, canopy: Canopy? }

pub fn PlotResult.sample(self) -> Sample? {
  Sample { canopy: try @canopy, m3_per_ha: @plot.m3_per_ha }
}

// The heaviest forests on Earth hold about a tenth of this.
const max_m3_per_ha = 100_000.0

pub fn parse(text: Str, type_column: Str? = none) -> List<Plot> {
  var plots = List<Plot>(), names = Set<Text>()
  columns = Columns { names: ["plot", "x", "y", "radius_m", "m3_per_ha"], forest_type: type_column }
  sheet.each_row(text, columns, row => {
    plot = parse_plot(row)
    if names.has(plot.name) { fail Problem("plot {plot.name} is listed twice") }
    names.add(plot.name)
    plots.push(plot)
  })

  plots
}

fn parse_plot(row: Row) -> Plot {
  [name, x, y, radius, volume] = row.fields else panic("there's a field for each column")
  if name.is_empty() { fail Problem("the plot has no name") }

  forest_type = row.required_type("plot")
  centre = Position {
    x: parse_coordinate(x) else fail Problem("x isn't a coordinate in metres"),
    y: parse_coordinate(y) else fail Problem("y isn't a coordinate in metres"),
  }

  circle = Circle {
    centre,
    radius: parse_radius(radius) else fail Problem("radius_m isn't a number from 1 to 1000"),
  }

  if volume.to_float() is some(m3_per_ha) and 0.0 <= m3_per_ha <= max_m3_per_ha {
    // `abs` turns -0 into 0.
    return Plot { name, circle, m3_per_ha: m3_per_ha.abs(), forest_type }
  }

  fail Problem("m3_per_ha isn't a number from 0 to {max_m3_per_ha}")
}

fn parse_radius(text: Str) -> Radius? { Radius.of(try parse_coordinate(text)) }
