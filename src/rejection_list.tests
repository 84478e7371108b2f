import ./samples { bridge }
import ./snooping { Criteria }

test "any note stays whole in its own cell" (note: Text) {
  var review = Review.new(bridge(), Criteria { critical: 4.0, floor: 0.01 })
  review.reject("{note}, \"really\"")

  rows = csv.rows(render(review), ',')
  expect rows.map(row => row.size) == [8, 8]
  expect csv.unescape_formula(rows[1][7])
    == "largest normalized residual above 4: {note}, \"really\""
}
