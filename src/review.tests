import random
import ./samples { bridge, network_of, random_network }

const usual = Criteria { critical: snooping.default_critical, floor: snooping.default_floor }

fn Review.proposed_line(self) -> Int? {
  @survey.observations[(try @proposal()).fit.observation].line
}

fn Review.used(self) -> List<Size> { @current.fits.map(fit => fit.observation) }

test "the bridge's two blunders go one at a time, and the readings they dragged along stay" {
  var review = Review.new(bridge(), usual)
  expect review.proposed_line() == 16
  review.reject("wrong prism")
  expect review.proposed_line() == 31
  review.reject("")
  expect review.proposed_line() is none

  expect review.reject("") fails :nothing_proposed
  expect review.decline() fails :nothing_proposed
  expect review.rejections.map(rejection => rejection.note) == ["wrong prism", ""]
  expect review.current.fits.size == 18
}

test "nothing is proposed after declining, until the engineer goes back" {
  var review = Review.new(bridge(), usual)
  review.decline()
  expect review.proposed_line() is none and review.current.fits.size == 20
  expect review.reject("") fails :nothing_proposed

  expect review.go_back() and review.proposed_line() == 16
  expect not review.go_back()
}

test "a step that would leave the network unsolvable is refused" {
  var review = Review.new(network_of(samples.held_by_a_blunder), usual)
  start = copy review
  expect review.proposed_line() == 9
  expect review.reject("") fails :unsolvable(_)
  expect review == start
}

test "testing stops by itself when no degree of freedom is left" (seed: u64) {
  var review = Review.new(random_network(seed), Criteria { critical: 1e-9, floor: 0.001 })
  while review.proposal() is not none {
    review.reject("") catch _ { return }  // What's left can be too weak to adjust.
    expect review.current.fits.size >= review.survey.unknowns()
  }

  expect review.current.degrees_of_freedom() == 0
}

type Step = reject | decline | back

test "any steps act like a stack of states" (seed: u64, steps: List<Step>) {
  var survey = random_network(seed), rng = random.new(seed)
  for edit observation in survey.observations {
    if rng.below(3) == 0 { observation.value += 40.0 * observation.sigma * rng.normal() }
  }

  var review = Review.new(survey, usual), earlier = List<Review>()
  for step in steps {
    before = copy review
    match step {
      :back => {
        expect review.go_back() == not earlier.is_empty()
        expect review == (earlier.pop() else before)
      }
      :reject | :decline => {
        (if step is :reject { review.reject("note") } else { review.decline() }) catch _ {
          expect review == before
          continue
        }

        removed = if step is :reject { before.proposal()?.fit.observation } else { none }
        expect review.used() == before.used().filter(index => index != removed)
        earlier.push(before)
      }
    }
  }
}
