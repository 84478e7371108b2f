// Estimates what would happen if a fixed point were a new one, without adjusting again. Its east
// and north would be two more unknowns. Eliminating all the others, by the factor that the
// adjustment has already, leaves two equations in those two.
part of least_squares

// An equation that a fixed point is in, and the coefficients that its east and north would have.
type Tie { equation: Size, coefficients: [F64; 2] }

// A point that isn't tried gets no ties.
fn ties_by_point(
  tried: [Size],
  observations: [Observation],
  positions: [Position],
) -> List<List<Tie>> {
  if tried.is_empty() { return [] }

  wanted = Set.of(tried)
  var ties = List.filled(positions.size, List<Tie>())
  for equation, observation in observations {
    for slope in geometry.slopes(observation.measurement, positions) {
      if not wanted.has(slope.point) { continue }
      coefficients = [slope.east / observation.sigma, slope.north / observation.sigma]
      ties[slope.point].push(Tie { equation, coefficients })
    }
  }

  ties
}

// `correction` solves the equations. Returns none where `check_rank` would refuse the larger
// matrix.
fn estimate_shift(
  ties: [Tie],
  equations: [Equation],
  correction: [F64],
  factor: Factor,
  cofactors: Matrix,
) -> Shift? {
  if ties.size < 2 { return none }

  // How far every other unknown would give way, for each metre that the point moves east or north.
  var responses = [
    coupling(ties, 0, equations, correction.size),
    coupling(ties, 1, equations, correction.size),
  ]
  factor.solve_together(edit responses)

  var reduced = Matrix.new([0, 0]), pull = [0.0, 0.0], scale = 0.0
  for tie in ties {
    equation = equations[tie.equation]
    for i, coefficient in tie.coefficients {
      scale += coefficient * coefficient
      pull[i] += coefficient * (equation.misclosure - equation.change(correction))
      for j in 0..=i {
        reduced.add(i, j, coefficient * (tie.coefficients[j] - equation.change(responses[j])))
      }
    }
  }

  {
    own = reduced.factor([scale, scale])
    own.check_rank()
    check_others(responses, own.partial_inverse(), factor, cofactors)
    metres = own.solve(pull)
    Shift { east: metres[0], north: metres[1], score: math.dot(metres, pull).sqrt() }
  } catch _ {
    return none
  }
}

// Returns the column that the point's east or north would add to the normal matrix.
fn coupling(ties: [Tie], axis: Size, equations: [Equation], size: Size) -> List<F64> {
  var column = List.filled(size, 0.0)
  for tie in ties {
    for term in equations[tie.equation].terms {
      column[term.unknown] += term.coefficient * tie.coefficients[axis]
    }
  }

  column
}

// The other unknowns would take on the point's own uncertainty. If the network could swing, that
// shows best far from the pivot, where rounding can't hide it.
fn check_others(responses: [List<F64>], own: Matrix, factor: Factor, cofactors: Matrix) {
  (east_east, east_north, north_north) = (own.at(0, 0), own.at(0, 1), own.at(1, 1))
  for i, east in responses[0] {
    north = responses[1][i]
    if east == 0.0 and north == 0.0 { continue }
    added = east * east * east_east + 2.0 * east * north * east_north + north * north * north_north
    factor.check_row(i, cofactors.at(i, i) + added)
  }
}
