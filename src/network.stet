// A plane control network: its points, and the angles and distances measured between them.
import math { pi }

// Grid coordinates, in metres.
pub data Position { east: F64, north: F64 }

// A name is one word of the file, so a message that quotes it stays on one line.
pub type Name = Text where not it.has('\n')

// The position of a point that isn't fixed is only approximate.
pub data Point { line: Int, name: Name, position: Position, is_fixed: Bool }

// What was measured. The numbers are indexes into the network's points, and an angle is turned
// clockwise from the backsight to the foresight.
pub type Measurement =
  | distance(from: Size, to: Size)
  | angle(station: Size, backsight: Size, foresight: Size)

pub data Observation {
  line: Int,  // Its line in the file, by which the engineer knows it.
  measurement: Measurement,
  written: Text,  // The value as it appears in the file.
  value: F64,     // In metres or radians.
  sigma: F64,     // The standard deviation, in the same unit.
}

pub data Network { points: List<Point>, observations: List<Observation> }

// The units of standard deviations and residuals. `scale` is one of them in metres or radians.
pub table Unit | symbol: Str | scale: F64 {
  millimetre   | "mm"        | 0.001
  arcsecond    | "sec"       | pi / 648_000.0
}

pub fn Position.moved(self, east: F64, north: F64) -> Position {
  Position { east: @east + east, north: @north + north }
}

pub fn Measurement.unit(self) -> Unit {
  match self {
    :distance(_, _) => :millimetre
    :angle(_, _, _) => :arcsecond
  }
}

pub fn Measurement.points(self) -> List<Size> {
  match self {
    :distance(from, to) => [from, to]
    :angle(station, backsight, foresight) => [station, backsight, foresight]
  }
}

// Says whether a point is still fixed, once those with the indexes in `freed` have been set free.
pub spec fn is_held(survey: Network, freed: [Size], index: Int) -> Bool {
  0 <= index < survey.points.size and survey.points[index].is_fixed and not freed.has(index)
}

// Returns the indexes of the points that are still fixed, in the file's order.
pub fn Network.fixed_points(self, freed: [Size] = []) -> List<Size> {
  claim every i in 0..@points.size { result.has(i) == is_held(self, freed, i) }
  claim every index in result { is_held(self, freed, index) }
  claim every k in 1..result.size { result[k - 1] < result[k] }
  claim result.size == range_list(0, @points.size).count(i => is_held(self, freed, i))

  List<Size>.filled_by(@points.size, i => i).filter(i => @points[i].is_fixed and not freed.has(i))
}

// Each point that isn't fixed has two unknown coordinates.
pub fn Network.unknowns(self, freed: [Size] = []) -> Size {
  claim result == range_list(0, @points.size).sum(i => if is_held(self, freed, i) { 0 } else { 2 })

  2 * (@points.size - @fixed_points(freed).size)
}

// Returns the network that the file would give if these were new points.
pub fn Network.with_new_points(self, freed: [Size]) -> Network {
  var loosened = copy self
  for index in freed { loosened.points[index].is_fixed = false }
  loosened
}

// Names a measurement as the file does, as in "angle A B P".
pub fn Network.describe(self, measurement: Measurement) -> Text {
  kind = if measurement is :distance(_, _) { "distance" } else { "angle" }
  names = measurement.points().map(index => @points[index].name).join(" ")
  "{kind} {names}"
}

// Names an observation in a message, as in "line 12 (distance A P)".
pub fn Network.cite(self, index: Size) -> Text {
  claim result.starts_with("line {@observations[index].line} (")
  claim not result.has('\n')

  observation = @observations[index]
  "line {observation.line} ({@describe(observation.measurement)})"
}
