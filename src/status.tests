import math { pi, tau }
import random
import ./network { Observation }
import ./samples { random_network, true_value, usual }
import ./snooping { Criteria }

test "a lone gross blunder is proposed, or else it's the one to check" (seed: u64) {
  var rng = random.new(seed)
  clean = random_network(seed)
  for index in 0..clean.observations.size {
    var survey = copy clean
    edit bad = survey.observations[index]
    bad.value = match bad.measurement {
      :angle(_, _, _) => (bad.value + (30.0 + 300.0 * rng.float()).to_radians()).floor_mod(tau)
      :distance(_, _) => bad.value * [0.5, 1.0 / 0.3048][rng.below(2)]
    }

    // The network may not converge, or may take up the blunder and show little or nothing of it.
    review = Review.new(survey, usual) catch _ { continue }
    suspect = review.proposal() else continue
    if suspect.size <= 100.0 { continue }

    shown = render(review)
    expect shown.contains("reject line {index + 1} (") != shown.contains("Check line {index + 1} (")
  }
}

// The plain model of the warnings, from their rules in README.md.
fn expected_warnings(review: Review, proposed: Size, size: F64) -> List<Text> {
  survey = review.survey
  var alike = List<Text>(), worse = List<Text>(), far = List<Text>(), largest = 1.0
  for fit in review.current.fits {
    cited = survey.cite(fit.observation)
    if fit.observation != proposed and fit.normalized is some(w) {
      if (w.abs() / size - 1.0).abs() <= 0.001 {
        alike.push("  The test can't tell it from {cited}.")
      } else if w.abs() > size and fit.redundancy <= review.criteria.floor {
        worse.push("  It may be dragged by {cited}, which is untested but looks worse.")
      }
    }

    multiple = multiple_of_limit(review, survey.observations[fit.observation])
    if size > 100.0 and multiple > largest {
      largest = multiple
      far = ["  Check {cited} first: it's far from the file's coordinates."]
      if fit.observation == proposed { far.clear() }
    }
  }

  alike + worse + far
}

fn multiple_of_limit(review: Review, observation: Observation) -> F64 {
  computed = true_value(observation.measurement, review.survey.points.map(point => point.position))
  difference = (observation.value - computed).abs()
  match observation.measurement {
    :distance(_, _) => 3.0 * difference / computed
    :angle(_, _, _) => min(difference, tau - difference) / (pi / 9.0)
  }
}

test "at every step, the warnings agree with a plain model" (seed: u64) {
  var rng = random.new(seed), survey = random_network(seed)
  for edit point in survey.points {
    if point.is_fixed or rng.below(4) > 0 { continue }
    point.position = point.position.moved(150.0 * rng.normal(), 150.0 * rng.normal())
  }

  for edit observation in survey.observations {
    if rng.below(4) > 0 { continue }
    error = [30.0 * observation.sigma, 200.0 * observation.sigma, 0.5 * observation.value]
    observation.value += error[rng.below(3)] * (2.0 * rng.float() - 1.0)
    if observation.measurement is :angle(_, _, _) {
      observation.value = observation.value.floor_mod(tau)
    }
  }

  criteria = Criteria { ..usual, floor: 0.001 + 0.8 * rng.float() }
  var review = Review.new(survey, criteria) catch _ { return }  // It may not converge.
  while review.proposal() is some(suspect) {
    // The warnings follow a blank line and the proposal's three.
    lines = render(review).lines().map(line => copy line)
    warnings = expected_warnings(review, suspect.fit.observation, suspect.size)
    expect lines[4..] == if warnings.size > 5 { warnings + [lines[1]] } else { warnings }

    review.reject("") catch _ { return }  // What's left can be too weak to adjust.
  }
}
