// Baarda's data snooping: the test that picks the one observation to propose for rejection.
import ./adjustment { Fit }

pub type CriticalValue = F64 where it > 0.0, "has to be above 0"

// Below 0.001, an observation that nothing checks could be proposed.
pub type Floor = F64 where 0.001 <= it < 1.0, "has to be at least 0.001, and below 1"

pub data Criteria { critical: CriticalValue, floor: Floor }

// A good observation exceeds this once in a thousand times.
pub const default_critical: CriticalValue = 3.29
pub const default_floor: Floor = 0.01

// An observation that fails the test, and the size of its normalized residual.
pub data Suspect { fit: Fit, size: F64 }

// Says whether the other observations check this one enough for it to be tested.
pub fn Criteria.can_test(self, fit: Fit) -> Bool { fit.redundancy > @floor }

pub fn Criteria.suspect(self, fit: Fit) -> Suspect? {
  size = (try fit.normalized).abs()
  if @can_test(fit) and size > @critical { Suspect { fit, size } } else { none }
}

// These two are the spec's rule. They call nothing of the code's.
pub spec fn is_outlier(fit: Fit, criteria: Criteria) -> Bool {
  fit.redundancy > criteria.floor and fit.normalized is some(w) and w.abs() > criteria.critical
}

pub spec fn is_worst_outlier(suspect: Suspect, fits: [Fit], criteria: Criteria) -> Bool {
  is_outlier(suspect.fit, criteria)
    and suspect.fit.normalized is some(own)
    and suspect.size == own.abs()
    and (any fit in fits { identical(fit, suspect.fit) })
    and every fit in fits {
      not (fit.redundancy > criteria.floor and fit.normalized is some(w) and w.abs() > suspect.size)
    }
}

// Of several that are exactly equal, the first is proposed.
pub fn propose(fits: [Fit], criteria: Criteria) -> Suspect? {
  claim if result is some(suspect) { is_worst_outlier(suspect, fits, criteria) }
  claim (result is none) == every fit in fits { not is_outlier(fit, criteria) }

  // Whatever the engineer's settings, a reading that nothing checks is safe.
  claim if result is some(suspect) { suspect.fit.redundancy > 0.001 }

  var worst: Suspect? = none
  for at, fit in fits {
    // `worst` is the answer for the fits that have been seen.
    invariant if worst is some(so_far) { is_worst_outlier(so_far, fits[..at], criteria) }
    invariant (worst is none) == every earlier in fits[..at] { not is_outlier(earlier, criteria) }

    suspect = criteria.suspect(fit) else continue
    if worst is some(so_far) and so_far.size >= suspect.size { continue }
    worst = suspect
  }

  worst
}

// The floor and the critical value say what may be proposed, and not which reading may be wrong.
spec fn is_rival(fit: Fit, suspect: Suspect) -> Bool {
  fit.observation != suspect.fit.observation
    and fit.normalized is some(w)
    and 0.999 * suspect.size <= w.abs() <= 1.001 * suspect.size
}

// Returns the other observations that are within a thousandth of this one, even if they're
// untested. Where observations only check each other, an error in any gives all the same normalized
// residual.
pub fn rivals(suspect: Suspect, fits: [Fit]) -> List<Fit> {
  claim every rival in result { is_rival(rival, suspect) }
  claim every rival in result {
    any fit in fits { identical(fit, rival) }
  }

  claim every fit in fits {
    if is_rival(fit, suspect) {
      any rival in result { identical(rival, fit) }
    }
  }

  fits.filter(other => {
    size = other.normalized?.abs() else return false
    other.observation != suspect.fit.observation
      and 0.999 * suspect.size <= size <= 1.001 * suspect.size
  })
}

// Returns the untested observations that are more than a thousandth larger than this one. An error
// in one of them shows mostly in the observations that check it.
pub fn worse_untested(suspect: Suspect, fits: [Fit], criteria: Criteria) -> List<Fit> {
  fits.filter(other => {
    size = other.normalized?.abs() else return false
    not criteria.can_test(other) and size > 1.001 * suspect.size
  })
}
