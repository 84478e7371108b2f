import random

// Returns a matrix with a ragged envelope and a dominant diagonal, and the same matrix in full.
fn random_matrix(size: Size, seed: u64) -> (Matrix, List<List<F64>>) {
  var rng = random.new(seed)
  var first_columns = List<Size>()
  for i in 0..size { first_columns.push(rng.below(i + 1)) }
  fill_envelope(first_columns, edit rng)
}

fn fill_envelope(first_columns: [Size], edit rng: random.Rng) -> (Matrix, List<List<F64>>) {
  size = first_columns.size
  var matrix = Matrix.new(first_columns), full = List.filled(size, List.filled(size, 0.0))
  for i, first in first_columns {
    for j in first..=i {
      value = if i == j { F64(size) } else { 2.0 * rng.float() - 1.0 }
      matrix.add(i, j, value)
      full[i][j] = value
      full[j][i] = value
    }
  }

  (matrix, full)
}

type SmallSize = Size where it <= 12

test "a solution satisfies its equations" (size: SmallSize, seed: u64) {
  (matrix, full) = random_matrix(size, seed)
  right_side = List.filled_by(size, i => F64(i) - 3.0)
  x = matrix.factor(List.filled(size, 1.0)).solve(right_side)
  for i, row in full { expect math.dot(row, x).is_near(right_side[i], 1e-12) }
}

fn check_partial_inverse(matrix: Matrix) {
  size = matrix.rows.size
  factor = matrix.factor(List.filled(size, 1.0))
  inverse = factor.partial_inverse()
  for i, row in matrix.rows {
    column = factor.solve(List.filled_by(size, j => if j == i { 1.0 } else { 0.0 }))
    for j in row.first..=i { expect inverse.at(j, i).is_near(column[j], 1e-12) }
  }
}

test "the partial inverse agrees with solving for each column" (size: SmallSize, seed: u64) {
  check_partial_inverse(random_matrix(size, seed).0)
}

test "the partial inverse is right when a few rows of a narrow band reach far back" (seed: u64) {
  var rng = random.new(seed), first_columns = List<Size>()
  for i in 0..5 * widest_gap {
    reach = if rng.below(widest_gap) == 0 { i } else { min(i, 4) }
    first_columns.push(i - rng.below(reach + 1))
  }

  check_partial_inverse(fill_envelope(first_columns, edit rng).0)
}

test "a row that depends on an earlier one is named" {
  var matrix = Matrix.new([0, 0])
  matrix.add(0, 0, 0.1)
  matrix.add(0, 1, 0.3)
  matrix.add(1, 1, each(0.9, 0.9 + 1e-13, 0.0, F64.nan()))
  expect matrix.factor([1.0, 1.0]) fails Singular { row: 1 }
}

test "a matrix that's nearly singular is found even if every pivot passes" {
  var matrix = Matrix.new([0, 0])
  matrix.add(0, 0, 1e-6)
  matrix.add(0, 1, 1e-3)
  matrix.add(1, 1, 1.0 + 1e-8)
  expect matrix.factor([1.0, 1.0]).check_rank() fails Singular { row: 0 }
}

test "sparse right sides that are solved together satisfy their equations" (
  size: SmallSize,
  seed: u64,
) {
  (matrix, full) = random_matrix(size, seed)
  var rng = random.new(seed), sides = [List.filled(size, 0.0), List.filled(size, 0.0)]
  for edit side in sides {
    for edit value in side {
      if rng.below(5) == 0 { value = rng.normal() }
    }
  }

  var solutions = copy sides
  matrix.factor(List.filled(size, 1.0)).solve_together(edit solutions)
  for k, x in solutions {
    for i, row in full { expect math.dot(row, x).is_near(sides[k][i], 1e-12) }
  }
}
