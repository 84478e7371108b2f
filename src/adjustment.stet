// An adjustment of a network, some of whose observations may be left out, and some of whose fixed
// points may be set free. Only `adjust` makes one, so every adjustment that the engineer sees keeps
// the claims on its type.
import math
import ./geometry
import ./least_squares { Outcome, Shift }
import ./network { Network, Position, is_held }

// Redundancy numbers are shown to three places, so this much is lost in rounding.
pub const rounding = 0.0005

// How one observation fits the adjusted network.
pub data Fit {
  observation: Size,  // An index into the network's observations.
  residual: F64,      // Adjusted minus measured, in metres or radians.
  redundancy: F64,
  normalized: F64?,  // It's none where there's no redundancy to divide by.
}

// What if this fixed point alone were a new one? There's no shift if the observations wouldn't then
// determine the network.
pub data Trial { point: Size, shift: Shift? }

pub type Adjustment {
  pub readonly left_out: List<Size>,
  pub readonly freed: List<Size>,  // Indexes into the network's points.
  pub readonly fits: List<Fit>,
  pub readonly unknowns: Size,
  pub readonly positions: List<Position>,
  pub readonly trials: List<Trial>,  // One for each point that's still fixed, if three or more are.
}
  claim @fits.size >= @unknowns
  // The limit is written out, so that a change to `rounding` can't loosen it.
  claim (total_redundancy(@fits) - F64(@fits.size - @unknowns)).abs() < 0.0005
  // No observation that's above the lowest floor escapes the test.
  claim every fit in @fits {
    if fit.redundancy > 0.001 { fit.normalized is not none }
  }

pub type Unsolvable =
  | too_few_observations(observations: Size, unknowns: Size)
  | too_few_fixed_points
  | no_length(observation: Size)
  | undetermined(point: Size)
  | no_convergence(worst_observation: Size)
  | ill_conditioned

pub fn adjust(survey: Network, left_out: [Size], freed: [Size] = []) -> Adjustment {
  claim if succeeds {
    result.left_out == left_out
      and result.freed == freed
      and result.unknowns == survey.unknowns(freed)
  }

  claim if succeeds {
    result.fits.map(fit => fit.observation) == remaining(survey, left_out)
  }

  claim if succeeds { holds_fixed_points(result, survey) }

  claim (remaining(survey, left_out).size < survey.unknowns(freed))
    == fails Unsolvable.too_few_observations(_, _)

  used = remaining(survey, left_out)
  unknowns = survey.unknowns(freed)
  if used.size < unknowns { fail Unsolvable.too_few_observations(used.size, unknowns) }

  // Angles and distances can't orient a network, so it would turn about a single fixed point.
  fixed = survey.fixed_points(freed)
  if fixed.size < 2 { fail Unsolvable.too_few_fixed_points }
  check_lengths(survey, used)

  // Two points have to stay fixed, so neither of the last two can be tried as a new one.
  tried = if fixed.size >= 3 { fixed } else { List<Size>() }

  solution = least_squares.solve(survey.with_new_points(freed), used, tried) catch e {
    fail match e {
      :undetermined(point) => Unsolvable.undetermined(point)
      :no_convergence => Unsolvable.no_convergence(worst_misclosure(survey, used))
    }
  }

  fits = List.filled_by(used.size, i => new_fit(survey, used[i], solution.outcomes[i]))

  // The sum is exact in theory, so a miss means that rounding has spoiled the numbers.
  if not ((total_redundancy(fits) - F64(fits.size - unknowns)).abs() < rounding) {
    fail Unsolvable.ill_conditioned
  }

  // The solver works from a local origin, so even a point that it holds comes back rounded.
  positions = List.filled_by(survey.points.size, i => {
    point = survey.points[i]
    if point.is_fixed and not freed.has(i) { point.position } else { solution.positions[i] }
  })

  trials = List.filled_by(tried.size, k => Trial { point: tried[k], shift: solution.shifts[k] })
  Adjustment { left_out: copy left_out, freed: copy freed, fits, unknowns, positions, trials }
}

// At least two points are still fixed, and each has the file's coordinates. All of them are tried,
// unless there are just two.
pub spec fn holds_fixed_points(adjusted: Adjustment, survey: Network) -> Bool {
  fixed = survey.fixed_points(adjusted.freed)
  fixed.size >= 2
    and (if fixed.size == 2 {
      adjusted.trials.size == 0
    } else {
      adjusted.trials.map(trial => trial.point) == fixed
    })
    and adjusted.positions.size == survey.points.size
    and every i, point in survey.points {
      if is_held(survey, adjusted.freed, i) { identical(adjusted.positions[i], point.position) }
    }
}

// Returns the indexes of the observations that aren't left out, in the file's order.
pub fn remaining(survey: Network, left_out: [Size]) -> List<Size> {
  claim every i in 0..survey.observations.size { result.has(i) == not left_out.has(i) }

  // Each is a real observation and none comes twice, so the list's size is their number.
  claim every index in result { index < survey.observations.size }
  claim every k in 1..result.size { result[k - 1] < result[k] }
  claim result.size == range_list(0, survey.observations.size).count(i => not left_out.has(i))

  List<Size>.filled_by(survey.observations.size, i => i).filter(i => not left_out.has(i))
}

pub fn total_redundancy(fits: [Fit]) -> F64 { math.sum_of(fits, fit => fit.redundancy) }

pub fn Adjustment.degrees_of_freedom(self) -> Size { @fits.size - @unknowns }

// Returns the standard deviation of unit weight. It's near 1 if the file's own are realistic.
pub fn Adjustment.reference_sigma(self, survey: Network) -> F64? {
  if @degrees_of_freedom() == 0 { return none }
  squares = math.sum_of(@fits, fit => {
    (fit.residual / survey.observations[fit.observation].sigma).powi(2)
  })

  (squares / F64(@degrees_of_freedom())).sqrt()
}

fn new_fit(survey: Network, observation: Size, outcome: Outcome) -> Fit {
  claim result.observation == observation
  claim identical((result.residual, result.redundancy), (outcome.residual, outcome.redundancy))
  claim (result.normalized is not none) == (outcome.redundancy >= 0.0005)

  sigma = survey.observations[observation].sigma
  normalized = if outcome.redundancy >= rounding {
    some(outcome.residual / (sigma * outcome.redundancy.sqrt()))
  } else {
    none
  }

  Fit { observation, residual: outcome.residual, redundancy: outcome.redundancy, normalized }
}

// Finds a fault that can be named more exactly than the solver could.
fn check_lengths(survey: Network, used: [Size]) {
  for index in used {
    ends = survey.observations[index].measurement.points().map(i => survey.points[i].position)
    if ends[1..].has(ends[0]) { fail Unsolvable.no_length(index) }
  }
}

// Returns the observation that disagrees most with the file's coordinates.
fn worst_misclosure(survey: Network, used: [Size]) -> Size {
  positions = survey.points.map(point => point.position)
  used.max_by(index => {
    observation = survey.observations[index]
    geometry.misclosure(observation, positions).abs() / observation.sigma
  }) else panic("with no observations, the solver has nothing to iterate on")
}

pub fn Unsolvable.explain(self, survey: Network) -> Text {
  match self {
    :too_few_observations(observations, unknowns) =>
      "there are fewer observations ({observations}) than unknowns ({unknowns})"
    :too_few_fixed_points => "at least two points have to be fixed"
    :no_length(index) => "{survey.cite(index)} joins points that have the same coordinates"
    :undetermined(point) => "the observations don't determine point {survey.points[point].name}"
    :no_convergence(index) =>
      "the adjustment doesn't converge, and {survey.cite(index)} fits the file's coordinates worst"
    :ill_conditioned => "the network is too weak for its redundancy numbers to be computed"
  }
}
