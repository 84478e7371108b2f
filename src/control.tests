import ./least_squares { Shift }
import ./samples { usual }

// The points are numbered from 0. Each pair is a reading's normalized residual and its redundancy.
fn suspects_among(scores: [F64?], pairs: [(F64?, F64)]) -> List<Size> {
  trials = List.filled_by(scores.size, point => {
    Trial { point, shift: scores[point].map(score => Shift { east: 0.0, north: 0.0, score }) }
  })

  fits = pairs.map(((normalized, redundancy)) => {
    Fit { observation: 0, residual: 0.0, normalized, redundancy }
  })

  suspects(trials, fits, usual)
}

test "a suspect's score is above the critical value" {
  expect suspects_among([3.29, 3.2901, none, 0.0, 50.0], []) == [1, 4]
}

test "a suspect's score is at least 99.9% of the worst reading's, ignoring sign" {
  worst = each(1000.0, -1000.0)
  expect suspects_among([998.99, 999.0, 1000.0], [(5.0, 0.5), (worst, 0.5), (7.0, 0.5)]) == [1, 2]
}

test "an untested reading doesn't clear a point" {
  expect suspects_among([10.0], [(90.0, 0.01), (none, 0.0)]) == [0]
  expect suspects_among([10.0], [(90.0, 0.0101)]).is_empty()
}
