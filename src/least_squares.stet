// Finds the positions that fit the observations best, by Gauss-Newton iteration.
import math
import ./effort { Effort }
import ./envelope { Factor, Matrix }
import ./geometry
import ./network { Network, Observation, Position }
import ./ordering

part shifts

const max_halvings = 30

// The iteration ends at a negligible correction. It can also stall just short of that, where
// rounding in the misfit hides what a correction gains. These are sizes as `scaled_size` measures
// them.
const negligible_correction = 1e-4
const largest_stalled_correction = 1e-2

// `points` has the points that aren't fixed. Numbers 2k and 2k + 1 stand for the east and north of
// `points[k]`, and `first_unknown` leads back from a point to its 2k.
type Unknowns { points: List<Size>, first_unknown: List<Size?> }

type Term { unknown: Size, coefficient: F64 }

// A linearized observation. It's divided by its standard deviation, so all have the same weight.
type Equation { terms: List<Term>, misclosure: F64 }

// One round of the iteration: the equations at these positions, and the correction that solves
// them.
type Round {
  positions: List<Position>,
  equations: List<Equation>,
  factor: Factor,
  correction: List<F64>,
  size: F64,  // The correction's, by `correction_size`.
}

// The residual is adjusted minus measured, in metres or radians.
pub data Outcome { residual: F64, redundancy: F64 }

// How many metres a fixed point would move if it alone were a new point. The score is the square
// root of what the sum of (residual / sigma)² would fall by.
pub data Shift { east: F64, north: F64, score: F64 }

// There's an outcome for each observation that was used, and a shift for each point that was tried,
// in the same order. A shift is none if the observations wouldn't determine the network.
pub data Solution { positions: List<Position>, outcomes: List<Outcome>, shifts: List<Shift?> }

pub type SolveError = undetermined(point: Size) | no_convergence

// `used` has indexes into the network's observations. The iteration always starts from the file's
// coordinates, so a blunder that has been left out has no hold on the answer. `tried` has the
// fixed points whose shifts are wanted.
pub fn solve(survey: Network, used: [Size], tried: [Size] = []) -> Solution {
  // Nothing is reported unless the last correction, and the error in taking it, were both small.
  // The limit is written out, so that a change to the constants can't loosen it.
  claim before outcomes(_, _, _, _) {
    (last correction_size returned size and size <= 0.01)
      and (last correction_error returned error and error <= 0.01)
  }

  claim if succeeds { outcomes returned _ }

  observations = used.map(index => survey.observations[index])
  unknowns = Unknowns.new(survey, observations)

  // Grid coordinates run to millions of metres, so a local origin saves several digits.
  origin = survey.points.first()?.position else Position { east: 0.0, north: 0.0 }
  start = survey.points.map(point => point.position.moved(-origin.east, -origin.north))

  Round { positions, equations, factor, correction, size } = iterate(observations, unknowns, start)
  adjusted = unknowns.moved(positions, correction, 1.0)
  error = correction_error(correction, equations, observations, adjusted)
  if not (size <= largest_stalled_correction and error <= largest_stalled_correction) {
    fail SolveError.no_convergence
  }

  cofactors = factor.partial_inverse()
  ties = ties_by_point(tried, observations, positions)
  Solution {
    positions: adjusted.map(position => position.moved(origin.east, origin.north)),
    outcomes: outcomes(observations, equations, correction, cofactors),
    shifts: tried.map(at => estimate_shift(ties[at], equations, correction, factor, cofactors)),
  }
}

// Returns the first round whose correction is negligible, or can't improve the fit.
fn iterate(observations: [Observation], unknowns: Unknowns, take start: List<Position>) -> Round {
  claim if succeeds {
    last correction_size returned size and identical(size, result.size)
  }

  var positions = start, effort = Effort.new(new_points: unknowns.points.size)
  while not effort.should_give_up() {
    round = Round.new(observations, unknowns, positions, is_first: effort.rounds == 0)
    if not (round.size > negligible_correction) { return round }

    (better, fraction) =
      descend(observations, unknowns, round.positions, round.correction) else return round

    effort.count_round(fraction)
    positions = better
  }

  fail SolveError.no_convergence
}

fn Round.new(
  observations: [Observation],
  unknowns: Unknowns,
  take positions: List<Position>,
  is_first: Bool,
) -> Round {
  equations = observations.map(observation => unknowns.equation(observation, positions))
  factor = {
    found = factor_normal_matrix(equations, unknowns.count())
    if is_first { found.check_rank() }
    found
  } catch singular {
    // Later on, it's the iteration that has led the points into a bad shape.
    if not is_first { fail SolveError.no_convergence }
    fail SolveError.undetermined(unknowns.points[singular.row / 2])
  }

  correction = factor.solve(right_side(equations, unknowns.count()))
  size = correction_size(correction, equations)
  Round { positions, equations, factor, correction, size }
}

fn Unknowns.new(survey: Network, observations: [Observation]) -> Unknowns {
  points = ordering.order_new_points(survey.points, observations)
  var first_unknown = List<Size?>.filled(survey.points.size, none)
  for k, point in points { first_unknown[point] = 2 * k }
  Unknowns { points, first_unknown }
}

fn Unknowns.count(self) -> Size { 2 * @points.size }

fn Unknowns.equation(self, observation: Observation, positions: [Position]) -> Equation {
  var terms = List<Term>()
  for slope in geometry.slopes(observation.measurement, positions) {
    unknown = @first_unknown[slope.point] else continue
    terms.push(Term { unknown, coefficient: slope.east / observation.sigma })
    terms.push(Term { unknown: unknown + 1, coefficient: slope.north / observation.sigma })
  }

  Equation { terms, misclosure: geometry.misclosure(observation, positions) / observation.sigma }
}

fn Unknowns.moved(self, positions: [Position], correction: [F64], fraction: F64) -> List<Position> {
  var moved = copy positions
  for k, point in @points {
    moved[point] =
      positions[point].moved(fraction * correction[2 * k], fraction * correction[2 * k + 1])
  }

  moved
}

// Returns how many standard deviations the correction adds to the computed reading.
fn Equation.change(self, correction: [F64]) -> F64 {
  math.sum_of(@terms, term => term.coefficient * correction[term.unknown])
}

fn factor_normal_matrix(equations: [Equation], size: Size) -> Factor {
  var first_columns = List<Size>.filled_by(size, i => i)
  for equation in equations {
    lowest = equation.terms.map(term => term.unknown).min() else continue
    for term in equation.terms {
      first_columns[term.unknown] = min(first_columns[term.unknown], lowest)
    }
  }

  var normal = Matrix.new(first_columns)
  for equation in equations {
    for i, a in equation.terms {
      for b in equation.terms[..=i] {
        normal.add(a.unknown, b.unknown, a.coefficient * b.coefficient)
      }
    }
  }

  // A point's two unknowns share a scale, so that a weak direction is found even along an axis.
  normal.factor(List.filled_by(size, i => normal.at(i, i) + normal.at(i ^ 1, i ^ 1)))
}

fn right_side(equations: [Equation], size: Size) -> List<F64> {
  var sums = List.filled(size, 0.0)
  for equation in equations {
    for term in equation.terms { sums[term.unknown] += term.coefficient * equation.misclosure }
  }

  sums
}

// Returns how much the equations say that the correction changes the readings by.
fn correction_size(correction: [F64], equations: [Equation]) -> F64 {
  scaled_size(math.sum_of(equations, equation => equation.change(correction).powi(2)), equations)
}

// Returns how far the residuals that the equations predict are from those where the correction
// lands. Along a weak direction, a correction that seems to change no reading can be kilometres
// long.
fn correction_error(
  correction: [F64],
  equations: [Equation],
  observations: [Observation],
  landing: [Position],
) -> F64 {
  var squares = 0.0
  for i, equation in equations {
    predicted = equation.misclosure - equation.change(correction)
    actual = geometry.misclosure(observations[i], landing) / observations[i].sigma

    // Signs are ignored, since an angle's flips at half a turn.
    squares += (actual.abs() - predicted.abs()).powi(2)
  }

  scaled_size(squares, equations)
}

// Turns a sum of squared changes into a number of standard deviations. Beside gross misclosures,
// whose rounding errors are larger too, it's measured in hundredths of those instead.
fn scaled_size(squares: F64, equations: [Equation]) -> F64 {
  misfit = math.sum_of(equations, equation => equation.misclosure.powi(2))
  if not misfit.is_finite() { fail SolveError.no_convergence }
  (squares / (1.0 + 1e-4 * misfit)).sqrt()
}

// Takes the correction, or as much of it as improves the fit, and also returns what fraction that
// was. A gross blunder makes whole corrections overshoot.
fn descend(
  observations: [Observation],
  unknowns: Unknowns,
  positions: [Position],
  correction: [F64],
) -> (List<Position>, F64)? {
  before = misfit_at(observations, positions)
  for halvings in 0..max_halvings {
    fraction = 0.5.powi(halvings)
    moved = unknowns.moved(positions, correction, fraction)
    if misfit_at(observations, moved) < before { return (moved, fraction) }
  }

  none
}

fn misfit_at(observations: [Observation], positions: [Position]) -> F64 {
  math.sum_of(observations, each => (geometry.misclosure(each, positions) / each.sigma).powi(2))
}

fn outcomes(
  observations: [Observation],
  equations: [Equation],
  correction: [F64],
  cofactors: Matrix,
) -> List<Outcome> {
  var found = List<Outcome>()
  for i, equation in equations {
    // This is the share of an error in the reading that the coordinates would absorb.
    var leverage = 0.0
    for a in equation.terms {
      for b in equation.terms {
        leverage += a.coefficient * cofactors.at(a.unknown, b.unknown) * b.coefficient
      }
    }

    residual = (equation.change(correction) - equation.misclosure) * observations[i].sigma
    found.push(Outcome { residual, redundancy: 1.0 - leverage })
  }

  found
}
