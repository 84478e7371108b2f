import random

fn reading(measurement: Measurement, value: F64) -> Observation {
  Observation { line: 1, measurement, written: "", value, sigma: 1.0 }
}

// A station, a point due north of it and one due east.
const corner: List<Position> = [
  Position { east: 0.0, north: 0.0 },
  Position { east: 0.0, north: 30.0 },
  Position { east: 40.0, north: 0.0 },
]

test "a misclosure is measured minus computed, and angles run clockwise" {
  expect misclosure(reading(:distance(1, 2), 50.25), corner) == 0.25
  expect misclosure(reading(:angle(0, 1, 2), pi / 2.0 + 0.1), corner).is_near(0.1, 1e-14)
  expect misclosure(reading(:angle(0, 2, 1), 1.5 * pi - 0.1), corner).is_near(-0.1, 1e-14)
}

test "an angle just under a full turn is close to one of zero" {
  in_line = [corner[0], corner[1], Position { east: 0.0, north: 90.0 }]
  expect misclosure(reading(:angle(0, 1, 2), tau - 1e-5), in_line).is_near(-1e-5, 1e-14)
}

test "slopes predict what a small move does" (seed: u64, is_angle: Bool) {
  var rng = random.new(seed)
  measurement: Measurement = if is_angle { :angle(0, 1, 2) } else { :distance(1, 2) }
  var before = copy corner
  for edit position in before {
    position.east += 20.0 * rng.float()
    position.north += 20.0 * rng.float()
  }

  var after = copy before, predicted = 0.0
  for slope in slopes(measurement, before) {
    (east, north) = (1e-6 * rng.float(), 1e-6 * rng.float())
    after[slope.point].east += east
    after[slope.point].north += north
    predicted += slope.east * east + slope.north * north
  }

  observation = reading(measurement, pi / 2.0)
  change = misclosure(observation, before) - misclosure(observation, after)
  expect change.is_near(predicted, 1e-12)
}
