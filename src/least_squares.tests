import ./samples { bridge_text, network_of, random_control, random_network, true_value }

fn solve_all(survey: Network) -> Solution {
  solve(survey, List<Size>.filled_by(survey.observations.size, i => i))
}

fn weighted_squares(survey: Network, positions: [Position]) -> F64 {
  math.sum_of(survey.observations, each => {
    ((true_value(each.measurement, positions) - each.value) / each.sigma).powi(2)
  })
}

test "a distance that's measured twice gets its weighted mean" {
  // The weights are 4 to 1, so the first reading takes a fifth of the 10 mm between them.
  solution = solve_all(network_of("""
    fixed A 0 0
    fixed B 0 100
    point P 48 3
    distance A P 50.000 1
    distance A P 50.010 2
    angle A B P 90-00-00 2
    """))

  expect solution.positions[2].east.is_near(50.002, 1e-9)
  expect solution.positions[2].north.is_near(0.0, 1e-9)
  for i, (residual, redundancy) in [(0.002, 0.2), (-0.008, 0.8), (0.0, 0.0)] {
    expect solution.outcomes[i].residual.is_near(residual, 1e-9)
    expect solution.outcomes[i].redundancy.is_near(redundancy, 1e-9)
  }
}

test "residuals lead to the adjusted positions, and no nearby ones fit better" (seed: u64) {
  survey = random_network(seed)
  solution = solve_all(survey)
  for i, each in survey.observations {
    adjusted = true_value(each.measurement, solution.positions)
    expect (each.value + solution.outcomes[i].residual).is_near(adjusted, 1e-4 * each.sigma)
  }

  best = weighted_squares(survey, solution.positions)
  for i, point in survey.points {
    if point.is_fixed { continue }
    for (east, north) in [(1e-5, 0.0), (-1e-5, 0.0), (0.0, 1e-5), (0.0, -1e-5)] {
      var nearby = copy solution.positions
      nearby[i] = nearby[i].moved(east, north)
      expect weighted_squares(survey, nearby) > best
    }
  }
}

test "a redundancy number is the share of an error that shows in the residual" (seed: u64) {
  survey = random_network(seed)
  before = solve_all(survey).outcomes
  for i, each in survey.observations {
    var changed = copy survey
    changed.observations[i].value += each.sigma
    share = (before[i].residual - solve_all(changed).outcomes[i].residual) / each.sigma
    expect before[i].redundancy.is_near(share, 1e-3)
  }
}

test "a point that can slide is named" {
  fixed = "fixed A 0 0\nfixed B 100 0\ndistance A B 100 3\n"
  survey = network_of(
    fixed + each(
      "point P 30 40\ndistance A P 50 3\ndistance P A 50 3",
      "point P 50 0.0000001\ndistance A P 50 3\ndistance B P 50 3",
      "point P 30 40",
    )
  )

  expect solve_all(survey) fails :undetermined(2)
}

test "gross blunders don't stop the iteration" {
  (right, wrong) = each(
    ("905.132", "509.132"),
    ("905.132", "9051.32"),
    ("458.790", "1458.790"),
    ("32-22-20.1", "42-22-20.1"),
    ("71-45-09.9", "171-45-09.9"),
  )

  expect solve_all(network_of(bridge_text().replace(right, wrong))).outcomes.size == 20
}

// The bridge has four new points, and side shots make up the rest. With this slip, some 45
// corrections have to be cut to an eighth or less.
fn slow_to_converge(new_points: Size) -> Network {
  var text = bridge_text().replace("905.132", "9051.32")
  for i in 4..new_points {
    text.add("point S{i} 1000 900\ndistance A S{i} 100 3\nangle A B S{i} 97-49-21 2\n")
  }

  network_of(text)
}

test "a network of 1,000 new points is given all the rounds that it needs, and a larger isn't" {
  expect solve_all(slow_to_converge(1000)).outcomes.size == 2012
  expect solve_all(slow_to_converge(1001)) fails :no_convergence
}

test "distances that can't meet don't converge" {
  survey = network_of("""
    fixed A 0 0
    fixed B 100 0
    point P 50 10
    distance A P 49 3
    distance B P 49 3
    """)

  expect solve_all(survey) fails :no_convergence
}

// P's distances add up to less than the 100 m from A to B.
fn out_of_reach(metres: F64, sigma: F64) -> Text {
  """
    fixed A 0 0
    fixed B 100 0
    point P 50 10
    distance A P {metres} {sigma}
    distance B P {metres} {sigma}

    """
}

// The larger the standard deviation, the smaller the stalled correction seems: from 100 down to
// 0.005.
test "an iteration that stalls far from its end isn't reported" {
  survey = network_of(out_of_reach(40.0, each(3.0, 1e3, 1e4, 1e5, 1e6, 3e6)))
  expect solve_all(survey) fails :no_convergence
}

// The readings are exact, and their standard deviations are about the size of a rounding error.
test "an iteration that rounding stalls within a standard deviation of its end isn't reported" {
  var survey = network_of(bridge_text())
  truth = solve_all(survey).positions
  for edit observation in survey.observations {
    observation.value = true_value(observation.measurement, truth)
    observation.sigma *= 1e-10
  }

  expect solve_all(survey) fails :no_convergence
}

// With 49.99 and 1000, P was once reported 2 km away, with residuals of 0.0 mm.
test "a gross blunder elsewhere doesn't hide that a point hasn't converged" {
  unsolvable = out_of_reach(each(49.999, 49.99, 49.9), 3.0)
  survey = network_of("{unsolvable}distance A B {each(109, 200, 1000)} 3")
  expect solve_all(survey) fails :no_convergence
}

test "an iteration that runs out of rounds isn't reported" {
  expect solve_all(network_of(bridge_text().replace("905.132", "905132"))) fails :no_convergence
}

test "a gross blunder between fixed points leaves the others' residuals as they were" (seed: u64) {
  var survey = random_network(seed)
  clean = solve_all(survey).outcomes
  survey.observations.push(Observation {
    line: 99,
    measurement: :distance(0, 1),
    written: "",
    value: 1.0,
    sigma: 0.003,
  })

  spoiled = solve_all(survey).outcomes
  for i, outcome in clean {
    expect spoiled[i].residual.is_near(outcome.residual, 0.01 * survey.observations[i].sigma)
  }
}

test "a small correction that takes an angle's misclosure past half a turn has no error" {
  survey = network_of("fixed A 0 0\nfixed B 0 100\npoint P 0.001 50\nangle A B P 180-00-00 2")
  unknowns = Unknowns.new(survey, survey.observations)
  positions = survey.points.map(point => point.position)
  equations = [unknowns.equation(survey.observations[0], positions)]
  correction = [-0.002, 0.0]
  landing = unknowns.moved(positions, correction, 1.0)
  expect correction_error(correction, equations, survey.observations, landing) < 0.01
}

fn shifts_of(survey: Network, tried: [Size]) -> List<Shift?> {
  solve(survey, List<Size>.filled_by(survey.observations.size, i => i), tried).shifts
}

// The plain model of a linear estimate: one correction from the given positions, by a full matrix
// and numerical slopes. It's none if that matrix is singular.
fn model_shift(survey: Network, positions: [Position], point: Size) -> Shift? {
  var moving =
    List<Size>.filled_by(positions.size, i => i).filter(i => not survey.points[i].is_fixed)
  moving.insert(0, point)
  size = 2 * moving.size

  var normal = Matrix.new(List<Size>.filled(size, 0)), sums = List.filled(size, 0.0)
  for each in survey.observations {
    misclosure = (each.value - true_value(each.measurement, positions)) / each.sigma
    row = List.filled_by(size, i => numerical_slope(each, positions, moving[i / 2], i % 2))
    for i in 0..size {
      sums[i] += row[i] * misclosure
      for j in 0..=i { normal.add(i, j, row[i] * row[j]) }
    }
  }

  scales = List.filled_by(size, i => normal.at(i, i) + normal.at(i ^ 1, i ^ 1))
  factor = normal.factor(scales) catch _ { return none }
  factor.check_rank() catch _ { return none }
  correction = factor.solve(sums)
  Shift { east: correction[0], north: correction[1], score: math.dot(correction, sums).sqrt() }
}

fn numerical_slope(each: Observation, positions: [Position], point: Size, axis: Int) -> F64 {
  nudge = 1.0 / 256.0
  values = [nudge, -nudge].map(metres => {
    var nudged = copy positions
    nudged[point] = positions[point].moved(F64(1 - axis) * metres, F64(axis) * metres)
    true_value(each.measurement, nudged)
  })

  (values[0] - values[1]) / (2.0 * nudge * each.sigma)
}

test "each fixed point's shift and score agree with a plain model" (seed: u64) {
  survey = random_control(seed)
  fixed = survey.fixed_points()
  adjusted = solve_all(survey).positions
  for k, estimate in shifts_of(survey, fixed) {
    model = model_shift(survey, adjusted, fixed[k])
    expect (estimate is none) == (model is none)
    (some(shift), some(expected)) = (estimate, model) else continue

    error = (shift.east - expected.east).hypot(shift.north - expected.north)
    expect error < 1e-5 + 1e-3 * expected.east.hypot(expected.north)
    expect shift.score.is_near(expected.score, 1e-3 * (1.0 + expected.score))
  }
}

test "a fixed point that two distances pull on moves by their misclosures" {
  survey = network_of("""
    fixed A 0 100
    fixed B 100 0
    fixed C 100 100
    distance A C 100.009 3
    distance B C 99.992 2
    """)

  [none, none, some(shift)] = shifts_of(survey, [0, 1, 2]) else panic("only C has two readings")
  expect shift.east.is_near(0.009, 1e-9) and shift.north.is_near(-0.008, 1e-9)
  expect shift.score.is_near(5.0, 1e-9)
}

test "a fixed point has no shift if it could slide, or the network could swing" {
  in_line = "fixed A 0 0\nfixed B 30 40\nfixed C 90 120\ndistance A C 150 3\ndistance B C 100 3"
  expect shifts_of(network_of(in_line), [2]) == [none]

  // No reading reaches the third fixed point, so the other two are both needed.
  expect shifts_of(network_of("{bridge_text()}fixed Far 0 0"), [0, 1, 6]) == [none, none, none]
}

test "a fixed point has no shift if it would stay put, but leave a far point too weak" {
  // C is a metre from A, and all that would turn the kilometre to P is a poor angle from B.
  survey = network_of("""
    fixed A 0 0
    fixed B 1000 0
    fixed C 0 1
    point P 0 -1000
    distance A C 1 1
    distance A P 1000 0.01
    angle A C P 180-00-00 2
    angle A B C 270-00-00 10000
    """)

  var loosened = copy survey
  loosened.points[2].is_fixed = false
  expect solve_all(loosened) fails :undetermined(3)
  expect shifts_of(survey, [2]) == [none]
}
