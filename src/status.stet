// What the engineer is told before each set of choices: the proposal, or why there's none, and the
// warnings.
import ./adjustment { Fit }
import ./control
import ./report { decimal }
import ./review { Review }
import ./screening
import ./snooping { Suspect }

const max_warnings_in_view = 5

pub fn render(review: Review) -> Text {
  with_reminder("\n{status(review)}{point_warnings(review)}", review)
}

// Repeats the proposal's first line if the warnings could push it off the screen. Each line of
// `text` begins with a line break, and the first three are the proposal's own.
fn with_reminder(text: Str, review: Review) -> Text {
  claim result.starts_with(text)

  if review.proposal() is some(suspect) and text.count("\n") > 3 + max_warnings_in_view {
    return "{text}\n{headline(review, suspect)}"
  }

  text
}

// The question is the text's last line, or else its first with at most seven after it.
pub spec fn keeps_proposal_in_view(text: Str, review: Review) -> Bool {
  suspect = review.proposal() else return true
  line = "\nStep {review.steps.size + 1}: reject {review.survey.cite(suspect.fit.observation)}?"
  text.ends_with(line) or (text.starts_with(line) and text.count("\n") <= 8)
}

fn status(review: Review) -> Text {
  // The question names the proposal, which is what `Review.reject` takes out.
  claim if review.proposal() is some(suspect) {
    result.starts_with(
      "Step {review.steps.size + 1}: reject {review.survey.cite(suspect.fit.observation)}?"
    )
  }

  // The engineer is never asked to reject a reading with no word of one that looks as bad or worse.
  claim if review.proposal() is some(suspect) {
    every fit in review.current.fits {
      if looks_as_bad(fit, suspect) { result.contains(review.survey.cite(fit.observation)) }
    }
  }

  claim if review.proposal() is none and not review.is_declined {
    result == completion_text(review)
  }

  if review.proposal() is some(suspect) { return proposal_text(review, suspect) }

  if review.is_declined {
    return "You kept the worst observation, so testing stops here. It distorts the others' residuals."
  }

  completion_text(review)
}

// Says whether another observation's normalized residual is at least as large, ignoring sign.
spec fn looks_as_bad(fit: Fit, suspect: Suspect) -> Bool {
  fit.observation != suspect.fit.observation
    and fit.normalized is some(w)
    and suspect.fit.normalized is some(own)
    and w.abs() >= own.abs()
}

fn completion_text(review: Review) -> Text {
  proved require every fit in review.current.fits { not snooping.is_outlier(fit, review.criteria) }

  // It counts all that don't exceed the engineer's floor, and not just those with no redundancy.
  claim {
    skipped = review.current.fits.count(fit => not (fit.redundancy > review.criteria.floor))
    warning = "Too little redundancy to test: {skipped} of {review.current.fits.size}."
    if skipped > 0 { result.ends_with(warning) }
  }

  fits = review.current.fits
  untested = fits.count(fit => not review.criteria.can_test(fit))
  done = "Testing is complete: no tested observation is above {review.criteria.critical}."
  if untested == 0 { return done }
  "{done}\nToo little redundancy to test: {untested} of {fits.size}."
}

fn proposal_text(review: Review, suspect: Suspect) -> Text {
  proved require snooping.is_worst_outlier(suspect, review.current.fits, review.criteria)
  claim every fit in review.current.fits {
    if looks_as_bad(fit, suspect) { result.contains(review.survey.cite(fit.observation)) }
  }

  lines = evidence(review, suspect) + warnings(review, suspect)
  "{headline(review, suspect)}\n" + lines.join("\n")
}

fn headline(review: Review, suspect: Suspect) -> Text {
  "Step {review.steps.size + 1}: reject {review.survey.cite(suspect.fit.observation)}?"
}

fn evidence(review: Review, suspect: Suspect) -> List<Text> {
  (survey, fit) = (review.survey, suspect.fit)
  unit = survey.observations[fit.observation].measurement.unit()

  // Only the share of an error that the redundancy number gives shows in the residual.
  error = -fit.residual / fit.redundancy / unit.scale
  direction = if error > 0.0 { "large" } else { "small" }

  [
    "  Normalized residual {report.normalized_text(fit)}, redundancy {decimal(fit.redundancy, 3)}.",
    "  The reading looks {decimal(error.abs(), 1)} {unit.symbol} too {direction}.",
  ]
}

// Names the other readings that may be the bad one.
fn warnings(review: Review, suspect: Suspect) -> List<Text> {
  proved require snooping.is_worst_outlier(suspect, review.current.fits, review.criteria)
  claim every fit in review.current.fits {
    if looks_as_bad(fit, suspect) {
      any line in result { line.contains(review.survey.cite(fit.observation)) }
    }
  }

  (survey, fits) = (review.survey, review.current.fits)

  // One that's equal is a rival. One that's larger still is untested, or it would be the proposal.
  prove 0.999 * suspect.size <= suspect.size <= 1.001 * suspect.size
  alike = snooping.rivals(suspect, fits).map(rival => alike_line(survey.cite(rival.observation)))
  worse = snooping.worse_untested(suspect, fits, review.criteria)
    .map(each => worse_line(survey.cite(each.observation)))

  var lines = alike + worse
  if screening.check_first(survey, suspect, fits) is some(far) {
    lines.push("  Check {survey.cite(far)} first: it's far from the file's coordinates.")
  }

  lines
}

fn alike_line(cited: Str) -> Text {
  claim result.contains(cited)

  "  The test can't tell it from {cited}."
}

fn worse_line(cited: Str) -> Text {
  claim result.contains(cited)

  "  It may be dragged by {cited}, which is untested but looks worse."
}

// Returns a line for each suspect fixed point. Each begins with a line break, to follow the status.
fn point_warnings(review: Review) -> Text {
  claim every trial in review.current.trials {
    if control.is_suspect(trial, review.current.fits, review.criteria) {
      result.contains(point_line(review.survey.points[trial.point].name))
    }
  }

  control.suspects(review.current.trials, review.current.fits, review.criteria)
    .map(point => point_line(review.survey.points[point].name))
    .join("")
}

fn point_line(name: Str) -> Text {
  "\n  Fixed point {name} may be wrong. Type f to see its test."
}
