import ./samples { bridge }
import ./snooping { Criteria }

test "any note stays whole in its own cell" (note: Text) {
  var review = Review.new(bridge(), Criteria { critical: 4.0, floor: 0.01 })
  review.reject("{note}, \"really\"")

  rows = csv.rows(render(review), ',')
  expect rows.map(row => row.size) == [8, 8]
  expect csv.unescape_formula(rows[1][7])
    == "largest normalized residual above 4: {note}, \"really\""
}

test "a freed point has a row among the rejections, in the order of the steps" {
  survey = samples.network_of(samples.disturbed)
  var review = Review.new(survey, Criteria { critical: 1.0, floor: 0.01 })
  review.set_free(2, "kerb relaid")
  review.reject("")
  review.set_free(0, "")

  lines = render(review).lines()
  expect lines.size == 4
  expect lines[1] == "1,3,fixed C 1710.4600 1560.8500,72.6,mm,18.81,,set free: kerb relaid"
  expect lines[2].starts_with("2,20,angle Q P C 169-43-13.2,1.9,sec,1.93,0.245,largest ")
  expect lines[3].starts_with("3,1,fixed A 1000.0000 1000.0000,")
    and lines[3].ends_with(",set free")
}

test "a point that was set free while untested has no shift or score" {
  // P is adjusted onto the line from A to C, along which both of C's distances then run.
  survey = samples.network_of("""
    fixed A 0 0
    fixed B 50 100
    fixed C 100 0
    point P 50 1
    distance A P 50 3
    distance B P 100 3
    distance A C 99.99 3
    distance P C 50 3
    """)

  var review = Review.new(survey, Criteria { critical: 4.0, floor: 0.01 })
  review.set_free(2, "")
  expect render(review).lines()[1] == "1,3,fixed C 100.0000 0.0000,,mm,,,set free"
}
