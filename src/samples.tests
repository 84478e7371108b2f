// Networks and criteria for the other modules' tests.
import math { tau }
import random
import ./adjustment
import ./network { Measurement, Network, Observation, Point, Position }
import ./network_file
import ./snooping { Criteria }

// What a review uses if it's given no options.
pub const usual = Criteria { critical: snooping.default_critical, floor: snooping.default_floor }

const bridge_file: [u8] = embed "../examples/bridge.net"

pub fn bridge_text() -> Text { bridge_file.utf8_lossy() }

pub fn network_of(text: Str) -> Network {
  network_file.parse(text) catch e { panic("{e.message}") }
}

pub fn bridge() -> Network { network_of(bridge_text()) }

// Returns points in a ring, of which two are fixed. Each new point is tied to the two before it,
// and there are up to 12 more observations. All have normal errors and no blunders.
pub fn random_network(seed: u64) -> Network {
  var rng = random.new(seed), points = List<Point>(), truth = List<Position>()
  count = 3 + rng.below(5)
  for i in 0..count {
    (turn, radius) = (tau * F64(i) / F64(count), 400.0 + 100.0 * rng.float())
    position = Position { east: 5e5 + radius * turn.sin(), north: 6e6 + radius * turn.cos() }
    guess = if i < 2 { position } else { position.moved(rng.normal(), rng.normal()) }
    truth.push(position)
    points.push(Point { line: 100 + i, name: "P{i}", position: guess, is_fixed: i < 2 })
  }

  var measurements = List<Measurement>()
  for i in 2..count {
    measurements.extend([:distance(i - 1, i), :angle(i - 1, i - 2, i)])
  }

  for _ in 0..rng.below(13) {
    var ends = List<Size>.filled_by(count, i => i)
    rng.shuffle(edit ends)
    measurements.push(
      if rng.below(2) == 0 {
        :distance(ends[0], ends[1])
      } else {
        :angle(ends[0], ends[1], ends[2])
      }
    )
  }

  var observations = List<Observation>()
  for i, measurement in measurements {
    sigma = (1.0 + 4.0 * rng.float()) * measurement.unit().scale
    value = true_value(measurement, truth) + sigma * rng.normal()
    observations.push(Observation { line: i + 1, measurement, written: "", value, sigma })
  }

  Network { points, observations }
}

// Returns such a network with more of its points fixed, each a few centimetres from where it fits.
pub fn random_control(seed: u64) -> Network {
  var survey = random_network(seed), rng = random.new(~seed)
  fitted = adjustment.adjust(survey, []) catch _ { panic("a random network is sound") }
  sure = 2 + rng.below(survey.points.size - 2)
  for i in 2..survey.points.size {
    if i != sure and rng.below(2) == 0 { continue }
    survey.points[i].is_fixed = true
    survey.points[i].position = fitted.positions[i].moved(0.02 * rng.normal(), 0.02 * rng.normal())
  }

  survey
}

// This shares no formula with the geometry module.
pub fn true_value(measurement: Measurement, positions: [Position]) -> F64 {
  match measurement {
    :distance(from, to) => {
      (x, y) = offset(positions[from], positions[to])
      (x * x + y * y).sqrt()
    }
    :angle(station, backsight, foresight) => {
      (x, y) = offset(positions[station], positions[backsight])
      (u, v) = offset(positions[station], positions[foresight])
      (y * u - x * v).atan2(x * u + y * v).floor_mod(tau)
    }
  }
}

fn offset(from: Position, to: Position) -> (F64, F64) {
  (to.east - from.east, to.north - from.north)
}

// Four fixed points, of which C has been moved by some 70 mm. The readings are all good.
pub const disturbed = """
  fixed A 1000.000 1000.000
  fixed B 1620.500 1085.250
  fixed C 1710.460 1560.850
  fixed D 905.800 1480.600
  point P 1215 1291
  point Q 1440 1385
  distance A P 361.748 3
  distance B P 454.302 3
  distance D P 363.119 3
  distance B Q 349.880 3
  distance C Q 322.356 3
  distance D Q 542.867 3
  distance P Q 243.906 3
  distance C P 564.033 3
  angle A D P 47-36-53.8 2
  angle B A Q 66-48-12.2 2
  angle C B Q 46-14-54.9 2
  angle D C P 37-13-50.6 2
  angle P A Q 210-42-17.2 2
  angle Q P C 169-43-13.2 2
  """

// The same site, measured again. This time the distance from A to P is some 40 mm too short.
pub const disturbed_and_misread = """
  fixed A 1000.000 1000.000
  fixed B 1620.500 1085.250
  fixed C 1710.460 1560.850
  fixed D 905.800 1480.600
  point P 1215 1291
  point Q 1440 1385
  distance A P 361.706 3
  distance B P 454.304 3
  distance D P 363.115 3
  distance B Q 349.883 3
  distance C Q 322.359 3
  distance D Q 542.866 3
  distance P Q 243.909 3
  distance C P 564.035 3
  angle A D P 47-36-48.9 2
  angle B A Q 66-48-14.7 2
  angle C B Q 46-14-50.8 2
  angle D C P 37-13-51.6 2
  angle P A Q 210-42-20.0 2
  angle Q P C 169-43-13.1 2
  """

// The instrument's reading on line 5 is 100 mm too long. Two tapes are all that check it.
pub const taped = """
  fixed A 0 0
  fixed B 0 100
  point P 50 0
  angle A B P 90-00-00 5
  distance A P 50.100 1
  distance A P 50.002 15
  distance P A 49.997 20
  """

// The distances from A and B are too short to meet, so only the one from C, on line 9, holds P.
pub const held_by_a_blunder = """
  fixed A 0 0
  fixed B 100 0
  fixed C 50 100
  point P 50 10
  distance A P 49.99 3
  distance A P 49.99 3
  distance B P 49.99 3
  distance B P 49.99 3
  distance C P 90 3
  """
