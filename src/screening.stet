// A gross blunder can bend the adjustment until a good reading looks worst. It can't bend the
// file's coordinates, so comparing the readings with those can find it.
import math { pi }
import ./adjustment { Fit }
import ./geometry
import ./network { Network, Observation, Position }
import ./snooping { Suspect }

// A normalized residual has to exceed this to suggest a gross blunder.
const gross_size = 100.0

const angle_limit = 20.0 * pi / 180.0

// Returns the observation that the engineer should check before rejecting the suspect, if any.
pub fn check_first(survey: Network, suspect: Suspect, fits: [Fit]) -> Size? {
  if suspect.size <= gross_size { return none }

  positions = survey.points.map(point => point.position)
  multiples = fits.map(fit => multiple_of_limit(survey.observations[fit.observation], positions))
  at = try multiples.find_max_by(multiple => multiple)
  farthest = fits[at].observation
  if multiples[at] > 1.0 and farthest != suspect.fit.observation { farthest } else { none }
}

// Returns how far a reading is from what the positions give for it, as a multiple of its limit.
fn multiple_of_limit(observation: Observation, positions: [Position]) -> F64 {
  limit = match observation.measurement {
    :distance(from, to) => geometry.length(positions[from], positions[to]) / 3.0
    :angle(_, _, _) => angle_limit
  }

  // Nine places are kept, so that rounding doesn't break a tie or put exactly 20° over the limit.
  (geometry.misclosure(observation, positions).abs() / limit * 1e9).round() / 1e9
}
