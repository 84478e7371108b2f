import random
import ./adjustment { adjust }
import ./samples { bridge, random_network, usual }

// Takes pairs of a normalized residual and a redundancy number.
fn fits_of(pairs: [(F64, F64)]) -> List<Fit> {
  List.filled_by(pairs.size, i => {
    Fit { observation: i, residual: 0.0, normalized: pairs[i].0, redundancy: pairs[i].1 }
  })
}

fn proposed(pairs: [(F64, F64)]) -> Size? { propose(fits_of(pairs), usual)?.fit.observation }

test "the largest normalized residual is proposed, whatever its sign or place" {
  expect proposed([(4.0, 0.5), (-6.0, 0.2), (5.0, 0.9)]) == 1
  expect proposed([(1.0, 0.5), (6.0, 0.5), (-6.0, 0.5)]) == 1
  expect proposed([]) is none
}

test "reaching the critical value or the floor isn't exceeding it" {
  expect proposed([(3.29, 0.5), (-3.29, 0.5), (99.0, 0.01)]) is none
  expect proposed([(3.291, 0.011)]) == 0
}

test "a larger residual with too little redundancy doesn't hide the next" {
  expect proposed([(99.0, 0.002), (4.0, 0.5)]) == 1
}

test "rivals are the other readings of the same size, even under the floor" {
  fits = fits_of([(8.0, 0.5), (-7.9999, 0.5), (7.9, 0.5), (8.0, 0.002)])
  suspect = propose(fits, usual) else panic("there are outliers")
  expect rivals(suspect, fits).map(rival => rival.observation) == [1, 3]
}

test "a rival can be just short of the critical value, or just larger and untested" {
  fits = fits_of([(3.291, 0.5), (3.289, 0.5), (-3.294, 0.002), (3.295, 0.002)])
  suspect = propose(fits, usual) else panic("there is an outlier")
  expect rivals(suspect, fits).map(rival => rival.observation) == [1, 2]
}

test "a rival is within 0.1%, and no further" {
  fits = fits_of([(999.001, 0.5), (998.999, 0.5), (1000.0, 0.5), (-999.001, 0.5), (-998.999, 0.5)])
  suspect = propose(fits, usual) else panic("there are outliers")
  expect rivals(suspect, fits).map(rival => rival.observation) == [0, 3]
}

test "an untested reading is a rival within 0.1%, and worse beyond that" {
  fits =
    fits_of([(2000.0, 0.01), (1000.0, 0.5), (1000.999, 0.002), (-1001.001, 0.002), (998.0, 0.002)])

  suspect = propose(fits, usual) else panic("there is an outlier")
  expect rivals(suspect, fits).map(rival => rival.observation) == [2]
  expect worse_untested(suspect, fits, usual).map(worse => worse.observation) == [0, 3]
}

test "the bridge's bad distance is proposed first" {
  survey = bridge()
  suspect = propose(adjust(survey, []).fits, usual) else panic("there are outliers")
  expect survey.cite(suspect.fit.observation) == "line 16 (distance B D)"
}

test "a lone blunder in exact readings is proposed, or named as a rival" (seed: u64) {
  check_lone_blunders(seed)
}

test "a blunder is found where rounding hides what the last correction gains" {
  check_lone_blunders(6971054412596220731)
}

test "whatever the settings, readings that only check each other are all named" (seed: u64) {
  var rng = random.new(seed)

  // A side shot is measured twice, and one of the readings is off by 10 standard deviations.
  sigmas = [1.0, 1.0 + 39.0 * rng.float()]
  metres = 199.032 + 0.01 * sigmas[0].hypot(sigmas[1])
  var survey = samples.network_of("""
    fixed C 0 0
    fixed D 0 100
    point M 199 0
    distance C M 199.032 {sigmas[0]}
    distance M C {metres} {sigmas[1]}
    angle C D M 90-00-00 2
    """)

  rng.shuffle(edit survey.observations)
  criteria = Criteria { critical: 0.1 + 9.8 * rng.float(), floor: 0.001 + 0.498 * rng.float() }
  fits = adjust(survey, []).fits
  suspect = propose(fits, criteria) else panic("the blunder was missed")
  named = [suspect.fit] + rivals(suspect, fits)
  expect named.map(each => survey.observations[each.observation].line).sorted() == [4, 5]
}

fn check_lone_blunders(seed: u64) {
  var exact = random_network(seed)
  clean = adjust(exact, [])
  for fit in clean.fits { exact.observations[fit.observation].value += fit.residual }
  expect propose(adjust(exact, []).fits, usual) is none

  for fit in clean.fits {
    if fit.redundancy < 0.02 { continue }
    var spoiled = copy exact
    edit observation = spoiled.observations[fit.observation]
    observation.value += 30.0 * observation.sigma

    fits = adjust(spoiled, []).fits
    suspect = propose(fits, usual) else panic("the blunder was missed")
    named = [suspect.fit] + rivals(suspect, fits)
    expect named.any(each => each.observation == fit.observation)
  }
}
