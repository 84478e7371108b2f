// Symmetric positive definite matrices, stored by their envelope: each row is kept from its first
// entry that isn't zero up to the diagonal. A Cholesky factor fits in the same envelope, and the
// inverse's entries there can be found without any of the others, which is all that redundancy
// numbers need.
import math

// A pivot this small, beside its row's scale, can't be told from rounding error.
const smallest_pivot = 1e-11

// It's quicker to work through this many zeros than to go round them.
const widest_gap = 64

type Row { first: Size, entries: List<F64> }

// The indexes from `from` up to `to`, which isn't one of them.
type Span { from: Size, to: Size }

pub type Matrix { rows: List<Row> }

// The lower triangle L of a matrix that equals L times its transpose.
pub type Factor { rows: List<Row>, scales: List<F64> }

// This row is a combination of the earlier ones, or very nearly.
pub data Singular { row: Size }

fn Row.at(self, column: Int) -> F64 { @entries[column - @first] }

fn Row.between(self, from: Int, to: Int) -> [F64] { @entries[from - @first..to - @first] }

fn add_multiple(edit target: [F64], multiple: F64, source: [F64]) {
  require target.size == source.size

  for i, value in source { target[i] += multiple * value }
}

// Returns zeros, with room in each row from its first column to the diagonal.
pub fn Matrix.new(first_columns: [Size]) -> Matrix {
  var rows = List<Row>()
  for i, first in first_columns {
    rows.push(Row { first, entries: List.filled(i - first + 1, 0.0) })
  }

  Matrix { rows }
}

// The entry has to be inside the envelope, on either side of the diagonal.
pub fn Matrix.at(self, i: Size, j: Size) -> F64 { @rows[max(i, j)].at(min(i, j)) }

// Adds to an entry, and so to its mirror image.
pub fn Matrix.add(edit self, i: Size, j: Size, value: F64) {
  edit row = @rows[max(i, j)]
  row.entries[min(i, j) - row.first] += value
}

// `scales` has the size of each row's diagonal that counts as ordinary.
pub fn Matrix.factor(self, scales: [F64]) -> Factor {
  var done = List<Row>()
  for i, original in @rows {
    var row = copy original
    for j in row.first..i {
      from = max(row.first, done[j].first)
      known = math.dot(row.between(from, j), done[j].between(from, j))
      row.entries[j - row.first] = (row.at(j) - known) / done[j].at(j)
    }

    pivot = row.at(i) - math.dot(row.between(row.first, i), row.between(row.first, i))
    if not (pivot > smallest_pivot * scales[i]) { fail Singular { row: i } }  // NaN fails too.
    row.entries[i - row.first] = pivot.sqrt()
    done.push(row)
  }

  Factor { rows: done, scales: copy scales }
}

// In a large singular matrix, rounding can build up a pivot that passes. So this tests the pivot
// that each row would have had if it came last, which is one over the inverse's diagonal.
pub fn Factor.check_rank(self) {
  inverse = @partial_inverse()
  for i in 0..@rows.size { @check_row(i, inverse.at(i, i)) }
}

// The same test for one row, given its entry on the inverse's diagonal.
pub fn Factor.check_row(self, row: Size, diagonal: F64) {
  if not (1.0 / diagonal > smallest_pivot * @scales[row]) { fail Singular { row } }
}

// Returns the x for which the matrix times x is `right_side`.
pub fn Factor.solve(self, right_side: [F64]) -> List<F64> {
  var sides = [copy right_side]
  @solve_together(edit sides)
  sides[0]
}

// Replaces each right side with its solution. Every row has to wait for the one before it, so two
// sides take little longer than one. Rows that would stay zero are skipped.
pub fn Factor.solve_together<n>(self, edit sides: [List<F64>; n]) {
  var last_solved = -1
  for i, row in @rows {
    if row.first > last_solved and sides.all(x => x[i] == 0.0) { continue }
    (entries, root) = (row.between(row.first, i), row.at(i))
    for edit x in sides { x[i] = (x[i] - math.dot(entries, x[row.first..i])) / root }
    last_solved = i
  }

  for i, row in reverse @rows {
    if sides.all(x => x[i] == 0.0) { continue }
    (entries, root) = (row.between(row.first, i), row.at(i))
    for edit x in sides {
      value = x[i] / root
      x[i] = value
      add_multiple(edit x[row.first..i], -value, entries)
    }
  }
}

// Returns the inverse's entries that are inside the envelope. This is Takahashi's recurrence, which
// turns the factor into the inverse a column at a time, from the last.
pub fn Factor.partial_inverse(self) -> Matrix {
  var rows = copy @rows
  var below = List<Size>()                   // The rows under the diagonal that reach the column.
  var column = List.filled(rows.size, 0.0)   // The factor's column, divided by its diagonal.
  var product = List.filled(rows.size, 0.0)  // The finished part of the inverse, times `column`.

  for j in reverse 0..rows.size {
    below.retain(i => rows[i].first <= j)
    root = rows[j].at(j)
    for i in below {
      column[i] = rows[i].at(j) / root
      product[i] = 0.0
    }

    spans = spans_of(below, j + 1)
    for i in below {
      var sum = rows[i].at(i) * column[i]
      for span in spans {
        if span.from >= i { break }
        (from, to) = (span.from, min(span.to, i))
        finished = rows[i].between(from, to)
        sum += math.dot(finished, column[from..to])
        add_multiple(edit product[from..to], column[i], finished)
      }

      product[i] += sum
    }

    var diagonal = 1.0 / (root * root)
    for i in below {
      edit row = rows[i]
      row.entries[j - row.first] = -product[i]
      diagonal += column[i] * product[i]
      column[i] = 0.0
    }

    edit row = rows[j]
    row.entries[j - row.first] = diagonal
    below.push(j)
  }

  Matrix { rows }
}

// Covers the rows in `below`, which has the last first, with spans that leave out the wide gaps.
// The column is zero there, and a row that reaches far back would otherwise cost its whole length.
fn spans_of(below: [Size], start: Size) -> List<Span> {
  var spans: List<Span> = [Span { from: start, to: start }]
  for i in reverse below {
    if i - spans[spans.size - 1].to > widest_gap { spans.push(Span { from: i, to: i }) }
    spans[spans.size - 1].to = i + 1
  }

  spans
}
