import ./samples { bridge, network_of, random_network }

fn refusal(text: Str) -> Text {
  survey = network_of(text)
  _ = adjust(survey, []) catch e { return e.explain(survey) }
  "none"
}

fn weighted_squares(survey: Network, adjusted: Adjustment) -> F64 {
  (adjusted.reference_sigma(survey) else 0.0).powi(2) * F64(adjusted.degrees_of_freedom())
}

test "redundancy numbers lie from 0 to 1, and sum to the degrees of freedom" (seed: u64) {
  survey = random_network(seed)
  var total = 0.0
  for fit in adjust(survey, []).fits {
    expect -1e-9 <= fit.redundancy <= 1.0 + 1e-9
    total += fit.redundancy
  }

  expect total.is_near(F64(survey.observations.size - 2 * (survey.points.size - 2)), 1e-9)
}

test "leaving a reading out lowers the weighted squares by its normalized residual, squared" (
  seed: u64,
) {
  survey = random_network(seed)
  whole = adjust(survey, [])
  for fit in whole.fits {
    if fit.redundancy <= 0.01 { continue }
    normalized = fit.normalized else panic("it has redundancy")
    without = adjust(survey, [fit.observation])
    drop = weighted_squares(survey, whole) - weighted_squares(survey, without)
    expect drop.is_near(normalized.powi(2), 0.01 * (1.0 + drop))
    expect (normalized < 0.0) == (fit.residual < 0.0)
  }
}

test "a side shot has no redundancy, and can't be left out" {
  side_shot = each(18, 19)
  fit = adjust(bridge(), []).fits[side_shot]
  expect fit.redundancy.abs() < 1e-12 and fit.normalized is none
  expect adjust(bridge(), [side_shot]) fails :undetermined(5)
}

const fixed = "fixed A 0 0\nfixed B 100 0\n"
const intersection = "point P 50 50\ndistance A P 70 3\ndistance B P 70 3\n"

test "as many observations as unknowns is enough, and one fewer isn't" {
  survey = network_of("{fixed}{intersection}")
  expect adjust(survey, []).degrees_of_freedom() == 0
  expect adjust(survey, []).reference_sigma(survey) is none
  expect adjust(survey, [1]) fails :too_few_observations(1, 2)
}

test "a network with no unknowns is just checked" {
  expect adjust(network_of(fixed), []).fits.is_empty()

  fit = adjust(network_of("{fixed}distance A B 100.006 3"), []).fits[0]
  expect fit.redundancy == 1.0 and (fit.normalized else 0.0).is_near(-2.0, 1e-9)
}

test "each unsolvable network is explained" {
  expect refusal("{fixed}point P 5 5") == "there are fewer observations (0) than unknowns (2)"
  expect refusal("") == "at least two points have to be fixed"
  expect refusal("{fixed}{intersection.replace("50 50", "100 0")}")
    == "line 5 (distance B P) joins points that have the same coordinates"
  expect refusal("{fixed}{intersection.replace("B P", "A P")}")
    == "the observations don't determine point P"
  expect refusal("{fixed}{intersection.replace("B P 70", "B P 7")}")
    == "the adjustment doesn't converge, and line 5 (distance B P) fits the file's coordinates worst"
}

test "one fixed point is too few, and an angle's foresight needs a length too" {
  expect refusal(
    "{fixed.replace("fixed B", "point B")}{intersection}{"distance A B 100 3\n".repeat(2)}"
  ) == "at least two points have to be fixed"
  expect refusal("{fixed}fixed C 0 0\nangle A B C 10-00-00 2")
    == "line 4 (angle A B C) joins points that have the same coordinates"
}

test "the reading that's blamed is still in, and is the most standard deviations off" {
  // The file's coordinates miss these by 1 m, 11 m, 41 m and 51 m.
  survey = network_of("""
    {fixed}point P 50 10
    distance A P 49.99 3
    distance B P 40 3
    distance B P 10 300
    distance A B 49 3
    """)

  expect adjust(survey, []) fails :no_convergence(3)
  expect adjust(survey, [3]) fails :no_convergence(1)
}

test "the total counts each redundancy number as it is, even below zero" {
  fits = [0.5, -0.125, 1.25].map(redundancy => {
    Fit { observation: 0, residual: 0.0, redundancy, normalized: none }
  })

  expect total_redundancy(fits) == 1.625
}

test "numbers too large or small to compute with are refused" {
  observation = each("distance A P 1e300 3", "distance A P 70 1e-300", "distance A B 101 1e-320")
  expect refusal("{fixed}{intersection}{observation}") != "none"
}

test "an index that's left out twice, or doesn't exist, takes no other with it" {
  survey = network_of("{fixed}{intersection}distance A B 100 3")
  expect remaining(survey, []) == [0, 1, 2]
  expect remaining(survey, [1, 7, 1]) == [0, 2]
  expect remaining(survey, [2, 0, 1]).is_empty()
}

// Each point is 0.2 mm off the line from A to B, so its two distances barely hold it, and rounding
// spoils its redundancy numbers by some millionths. The points are alike, so those errors add up.
fn weak_intersections(count: Size) -> Text {
  var text = "fixed A 0 0\nfixed B 100 100\n"
  metres = 49.99985.hypot(50.00015)
  for i in 0..count {
    text.add("point P{i} 49.99985 50.00015\n")
    text.add("distance A P{i} {metres} 3\ndistance B P{i} {metres} 3\n")
  }

  text
}

test "a network is refused once rounding spoils the sum of its redundancy numbers" {
  sum = total_redundancy(adjust(network_of(weak_intersections(30)), []).fits)
  expect 1e-5 < sum.abs() < 0.0005

  expect adjust(network_of(weak_intersections(300)), []) fails :ill_conditioned
  expect refusal(weak_intersections(300))
    == "the network is too weak for its redundancy numbers to be computed"
}

test "a fixed point keeps the file's coordinates, to the last bit" {
  // The solver works from the first point, and this one doesn't survive the trip there and back.
  survey = network_of("fixed A 500000.1 6000000.1\nfixed B 0.00005 100.00015\n")
  expect adjust(survey, []).positions == survey.points.map(point => point.position)
}

test "the fixed points are tried in the file's order, if there are three or more" {
  expect adjust(bridge(), []).trials.is_empty()
  survey = network_of("{fixed}{intersection}fixed C 50 -50\n")
  expect adjust(survey, []).trials.map(trial => trial.point) == [0, 1, 3]
}

test "a fixed point's trial doesn't count a reading that's left out" {
  survey = network_of("{fixed}fixed C 0 100\ndistance A C 100 3\ndistance B C 141.42 3")
  expect adjust(survey, []).trials[2].shift is not none
  expect adjust(survey, [1]).trials[2].shift is none
}

test "a freed point isn't tried again, and two points have to stay fixed" {
  survey = network_of(samples.disturbed)
  expect adjust(survey, [], [2]).trials.map(trial => trial.point) == [0, 1, 3]
  expect adjust(survey, [], [2, 0]).trials.is_empty()
  expect adjust(survey, [], [2, 0, 1]) fails :too_few_fixed_points
}
