import ./samples { bridge_text, network_of, random_network, true_value }

fn solve_all(survey: Network) -> Solution {
  solve(survey, List<Size>.filled_by(survey.observations.size, i => i))
}

fn weighted_squares(survey: Network, positions: [Position]) -> F64 {
  math.sum_of(survey.observations, each => {
    ((true_value(each.measurement, positions) - each.value) / each.sigma).powi(2)
  })
}

test "a distance that's measured twice gets its weighted mean" {
  // The weights are 4 to 1, so the first reading takes a fifth of the 10 mm between them.
  solution = solve_all(network_of("""
    fixed A 0 0
    fixed B 0 100
    point P 48 3
    distance A P 50.000 1
    distance A P 50.010 2
    angle A B P 90-00-00 2
    """))

  expect solution.positions[2].east.is_near(50.002, 1e-9)
  expect solution.positions[2].north.is_near(0.0, 1e-9)
  for i, (residual, redundancy) in [(0.002, 0.2), (-0.008, 0.8), (0.0, 0.0)] {
    expect solution.outcomes[i].residual.is_near(residual, 1e-9)
    expect solution.outcomes[i].redundancy.is_near(redundancy, 1e-9)
  }
}

test "residuals lead to the adjusted positions, and no nearby ones fit better" (seed: u64) {
  survey = random_network(seed)
  solution = solve_all(survey)
  for i, each in survey.observations {
    adjusted = true_value(each.measurement, solution.positions)
    expect (each.value + solution.outcomes[i].residual).is_near(adjusted, 1e-4 * each.sigma)
  }

  best = weighted_squares(survey, solution.positions)
  for i, point in survey.points {
    if point.is_fixed { continue }
    for (east, north) in [(1e-5, 0.0), (-1e-5, 0.0), (0.0, 1e-5), (0.0, -1e-5)] {
      var nearby = copy solution.positions
      nearby[i] = nearby[i].moved(east, north)
      expect weighted_squares(survey, nearby) > best
    }
  }
}

test "a redundancy number is the share of an error that shows in the residual" (seed: u64) {
  survey = random_network(seed)
  before = solve_all(survey).outcomes
  for i, each in survey.observations {
    var changed = copy survey
    changed.observations[i].value += each.sigma
    share = (before[i].residual - solve_all(changed).outcomes[i].residual) / each.sigma
    expect before[i].redundancy.is_near(share, 1e-3)
  }
}

test "a point that can slide is named" {
  fixed = "fixed A 0 0\nfixed B 100 0\ndistance A B 100 3\n"
  survey = network_of(
    fixed + each(
      "point P 30 40\ndistance A P 50 3\ndistance P A 50 3",
      "point P 50 0.0000001\ndistance A P 50 3\ndistance B P 50 3",
      "point P 30 40",
    )
  )

  expect solve_all(survey) fails :undetermined(2)
}

test "gross blunders don't stop the iteration" {
  (right, wrong) = each(
    ("905.132", "509.132"),
    ("458.790", "1458.790"),
    ("32-22-20.1", "42-22-20.1"),
    ("71-45-09.9", "171-45-09.9"),
  )

  expect solve_all(network_of(bridge_text().replace(right, wrong))).outcomes.size == 20
}

test "distances that can't meet don't converge" {
  survey = network_of("""
    fixed A 0 0
    fixed B 100 0
    point P 50 10
    distance A P 49 3
    distance B P 49 3
    """)

  expect solve_all(survey) fails :no_convergence
}
