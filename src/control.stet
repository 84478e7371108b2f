// The test of the fixed points, which finds those that may have been disturbed or mistyped.
import ./adjustment { Fit, Trial }
import ./snooping { Criteria }

// This is the rule in README.md. It calls nothing of the code's.
pub spec fn is_suspect(trial: Trial, fits: [Fit], criteria: Criteria) -> Bool {
  trial.shift is some(shift)
    and shift.score > criteria.critical
    and every fit in fits { not outweighs(fit, shift.score, criteria) }
}

spec fn outweighs(fit: Fit, score: F64, criteria: Criteria) -> Bool {
  fit.redundancy > criteria.floor and fit.normalized is some(w) and 0.999 * w.abs() > score
}

// Returns the fixed points that explain the residuals about as well as any one reading, or better.
pub fn suspects(trials: [Trial], fits: [Fit], criteria: Criteria) -> List<Size> {
  claim every trial in trials {
    if is_suspect(trial, fits, criteria) { result.has(trial.point) }
  }

  claim every point in result {
    any trial in trials { trial.point == point and is_suspect(trial, fits, criteria) }
  }

  needed = score_needed(fits, criteria)
  trials
    .filter(trial => {
      trial.shift is some(shift) and shift.score > criteria.critical and shift.score >= needed
    })
    .map(trial => trial.point)
}

// Returns 99.9% of the largest normalized residual that's tested, ignoring sign.
fn score_needed(fits: [Fit], criteria: Criteria) -> F64 {
  claim result >= 0.0
  claim every fit in fits { not outweighs(fit, result, criteria) }
  claim result == 0.0 or any fit in fits { sets_bar(fit, result, criteria) }

  var needed = 0.0
  for at, fit in fits {
    // `needed` is the answer for the fits that have been seen.
    invariant every earlier in fits[..at] { not outweighs(earlier, needed, criteria) }
    invariant needed == 0.0 or any earlier in fits[..at] { sets_bar(earlier, needed, criteria) }

    size = fit.normalized?.abs() else continue
    if criteria.can_test(fit) and 0.999 * size > needed { needed = 0.999 * size }
  }

  needed
}

spec fn sets_bar(fit: Fit, needed: F64, criteria: Criteria) -> Bool {
  fit.redundancy > criteria.floor and fit.normalized is some(w) and 0.999 * w.abs() == needed
}
