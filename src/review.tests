import random
import ./samples { bridge, network_of, random_control, random_network, usual }

fn Review.proposed_line(self) -> Int? {
  @survey.observations[(try @proposal()).fit.observation].line
}

fn Review.used(self) -> List<Size> { @current.fits.map(fit => fit.observation) }

test "the bridge's two blunders go one at a time, and the readings they dragged along stay" {
  var review = Review.new(bridge(), usual)
  expect review.proposed_line() == 16
  review.reject("wrong prism")
  expect review.proposed_line() == 31
  review.reject("")
  expect review.proposed_line() is none

  expect review.reject("") fails :nothing_proposed
  expect review.decline() fails :nothing_proposed
  expect review.steps.map(step => step.note) == ["wrong prism", ""]
  expect review.current.fits.size == 18
}

test "nothing is proposed after declining, until the engineer goes back" {
  var review = Review.new(bridge(), usual)
  review.decline()
  expect review.proposed_line() is none and review.current.fits.size == 20
  expect review.reject("") fails :nothing_proposed

  expect review.go_back() and review.proposed_line() == 16
  expect not review.go_back()
}

test "a step that would leave the network unsolvable is refused" {
  var review = Review.new(network_of(samples.held_by_a_blunder), usual)
  start = copy review
  expect review.proposed_line() == 9
  expect review.reject("") fails :unsolvable(_)
  expect review == start
}

test "testing stops by itself when no degree of freedom is left" (seed: u64) {
  var review = Review.new(random_network(seed), Criteria { critical: 1e-9, floor: 0.001 })
  while review.proposal() is not none {
    review.reject("") catch _ { return }  // What's left can be too weak to adjust.
    expect review.current.fits.size >= review.survey.unknowns()
  }

  expect review.current.degrees_of_freedom() == 0
}

test "only a fixed point can be set free, once, and only while three or more are fixed" {
  var review = Review.new(network_of(samples.disturbed), usual)
  expect review.set_free(each(4, 99), "") fails :not_offered

  review.set_free(2, "")
  expect review.set_free(2, "") fails :not_offered

  review.set_free(0, "")
  expect review.set_free(1, "") fails :not_offered
  expect review.current.freed == [2, 0]
}

test "setting a point free resumes testing, and going back returns to the decline" {
  var review = Review.new(network_of(samples.disturbed), usual)
  review.decline()
  declined = copy review
  review.set_free(0, "")
  expect review.proposal() is not none
  expect review.go_back() and review == declined
}

type Move = reject | decline | set_free | back

test "any steps act like a stack of states" (seed: u64, has_control: Bool, steps: List<Move>) {
  var survey = if has_control { random_control(seed) } else { random_network(seed) }
  var rng = random.new(seed)
  for edit observation in survey.observations {
    if rng.below(3) == 0 { observation.value += 40.0 * observation.sigma * rng.normal() }
  }

  var review = Review.new(survey, usual), earlier = List<Review>()
  for step in steps {
    before = copy review
    match step {
      :back => {
        expect review.go_back() == not earlier.is_empty()
        expect review == (earlier.pop() else before)
      }
      :set_free => {
        point: Size = rng.below(survey.points.size)
        review.set_free(point, "note") catch _ {
          expect review == before
          continue
        }

        expect review.used() == before.used()
        expect review.current.freed == before.current.freed + [point]
        earlier.push(before)
      }
      :reject | :decline => {
        (if step is :reject { review.reject("note") } else { review.decline() }) catch _ {
          expect review == before
          continue
        }

        removed = if step is :reject { before.proposal()?.fit.observation } else { none }
        expect review.used() == before.used().filter(index => index != removed)
        expect review.current.freed == before.current.freed
        earlier.push(before)
      }
    }
  }
}
