// Takes these fractions in turn, again and again.
fn rounds_allowed(new_points: Size, fractions: [F64]) -> Int {
  var effort = Effort.new(new_points)
  while not effort.should_give_up() {
    effort.count_round(fractions[effort.rounds % fractions.size])
  }

  effort.rounds
}

test "an adjustment gets 500 rounds, unless it's large and its corrections are short" {
  expect rounds_allowed(1000, [0.125]) == 500
  expect rounds_allowed(1001, [0.25]) == 500
}

test "over 1,000 new points are given up on at the 20th short correction, in a row or not" {
  expect rounds_allowed(1001, [0.125]) == 20
  expect rounds_allowed(1001, [1.0, 0.0625]) == 40
}
