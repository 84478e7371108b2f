// What an observation would read if the points were at given positions, and how that changes as
// they move.
import math { pi, tau }
import ./network { Measurement, Observation, Position }

// How fast a reading grows for each metre that one of its points moves east or north.
pub data Slope { point: Size, east: F64, north: F64 }

// Returns the measured value minus the computed one. Angles are compared the short way round.
pub fn misclosure(observation: Observation, positions: [Position]) -> F64 {
  match observation.measurement {
    :distance(from, to) => observation.value - length(positions[from], positions[to])
    :angle(station, backsight, foresight) => {
      here = positions[station]
      computed = azimuth(here, positions[foresight]) - azimuth(here, positions[backsight])
      (observation.value - computed + pi).floor_mod(tau) - pi
    }
  }
}

// The slopes aren't finite if a sight has no length.
pub fn slopes(measurement: Measurement, positions: [Position]) -> List<Slope> {
  match measurement {
    :distance(from, to) => {
      metres = length(positions[from], positions[to])
      east = (positions[to].east - positions[from].east) / metres
      north = (positions[to].north - positions[from].north) / metres
      [Slope { point: from, east: -east, north: -north }, Slope { point: to, east, north }]
    }
    :angle(station, backsight, foresight) => {
      back = azimuth_slope(station, backsight, positions)
      fore = azimuth_slope(station, foresight, positions)
      [
        Slope { point: station, east: back.east - fore.east, north: back.north - fore.north },
        Slope { point: backsight, east: -back.east, north: -back.north },
        fore,
      ]
    }
  }
}

pub fn length(from: Position, to: Position) -> F64 {
  (to.east - from.east).hypot(to.north - from.north)
}

// Returns the direction in radians, clockwise from north.
fn azimuth(from: Position, to: Position) -> F64 {
  (to.east - from.east).atan2(to.north - from.north)
}

fn azimuth_slope(station: Size, target: Size, positions: [Position]) -> Slope {
  east = positions[target].east - positions[station].east
  north = positions[target].north - positions[station].north
  squared = east * east + north * north
  Slope { point: target, east: north / squared, north: -east / squared }
}
