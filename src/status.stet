// What the engineer is told before each set of choices: the proposal, or why there's none, and the
// warnings. Each part is a list of lines, and only `text_of` joins them.
import ./adjustment { Fit }
import ./control
import ./report { decimal }
import ./review { Review }
import ./screening
import ./snooping { Suspect }

// More warnings than this could push the proposal off the screen.
const max_warnings_in_view = 5

pub fn render(review: Review) -> Text {
  // The question names the proposal, which is what `Review.reject` takes out.
  claim if review.proposal() is some(suspect) { result.starts_with(question(review, suspect)) }

  // However many warnings there are, the question is the last line or has at most seven after it.
  claim if review.proposal() is some(suspect) {
    lines_after = result.bytes.parts('\n').size - 2  // The first two are a blank and the question.
    result.ends_with(question(review, suspect)) or lines_after <= 7
  }

  // The engineer is never asked to reject a reading with no word of one that looks as bad or worse.
  claim if review.proposal() is some(suspect) {
    every fit in review.current.fits {
      if looks_as_bad(fit, suspect) { result.contains(review.survey.cite(fit.observation)) }
    }
  }

  claim if review.proposal() is none and not review.is_declined {
    result.starts_with("\n{completion_lines(review).join("\n")}")
  }

  claim every trial in review.current.trials {
    if control.is_suspect(trial, review.current.fits, review.criteria) {
      result.contains("\n{point_warning(review.survey.points[trial.point].name)}")
    }
  }

  lines = if review.proposal() is some(suspect) {
    proposal_lines(review, suspect)
  } else if review.is_declined {
    declined_lines() + point_warnings(review)
  } else {
    completion_lines(review) + point_warnings(review)
  }

  prove every trial in review.current.trials {
    if control.is_suspect(trial, review.current.fits, review.criteria) {
      lines.has(point_warning(review.survey.points[trial.point].name))
    }
  }

  text_of(lines)
}

// The text begins with a blank line, which sets it off from what came before.
fn text_of(lines: [Text]) -> Text {
  proved require lines.size > 0
  claim result.starts_with("\n{lines[0]}") and result.ends_with("\n{lines[lines.size - 1]}")
  claim every line in lines { result.contains("\n{line}") }
  claim if have_no_breaks(lines) { result.bytes.parts('\n').size == 1 + lines.size }

  "\n{lines.join("\n")}"
}

// The proposal's first line, with the break before it. It's written out apart from `headline`, so
// that a slip there can't change the claims too.
spec fn question(review: Review, suspect: Suspect) -> Text {
  "\nStep {review.steps.size + 1}: reject {review.survey.cite(suspect.fit.observation)}?"
}

// Says whether another observation's normalized residual is at least as large, ignoring sign.
spec fn looks_as_bad(fit: Fit, suspect: Suspect) -> Bool {
  fit.observation != suspect.fit.observation
    and fit.normalized is some(w)
    and suspect.fit.normalized is some(own)
    and w.abs() >= own.abs()
}

// This is what lets the claims count items of a list as lines on the screen.
spec fn have_no_breaks(lines: [Text]) -> Bool {
  every line in lines { not line.has('\n') }
}

fn proposal_lines(review: Review, suspect: Suspect) -> List<Text> {
  proved require snooping.is_worst_outlier(suspect, review.current.fits, review.criteria)
  claim result.size > 0 and result[0] == headline(review, suspect)
  claim result[result.size - 1] == headline(review, suspect) or result.size <= 1 + 7
  claim have_no_breaks(result)
  claim every line in reading_warnings(review, suspect) { result.has(line) }
  claim every line in point_warnings(review) { result.has(line) }

  warnings = reading_warnings(review, suspect) + point_warnings(review)
  is_crowded = warnings.size > max_warnings_in_view
  var lines = [headline(review, suspect)] + evidence(review, suspect) + warnings
  if is_crowded { lines.push(headline(review, suspect)) }
  lines
}

fn declined_lines() -> List<Text> {
  ["You kept the worst observation, so testing stops here. It distorts the others' residuals."]
}

fn completion_lines(review: Review) -> List<Text> {
  proved require every fit in review.current.fits { not snooping.is_outlier(fit, review.criteria) }

  // It counts all that don't exceed the engineer's floor, and not just those with no redundancy.
  claim {
    skipped = review.current.fits.count(fit => not (fit.redundancy > review.criteria.floor))
    warning = "Too little redundancy to test: {skipped} of {review.current.fits.size}."
    if skipped > 0 { result.last() == some(warning) }
  }

  fits = review.current.fits
  untested = fits.count(fit => not review.criteria.can_test(fit))
  done = "Testing is complete: no tested observation is above {review.criteria.critical}."
  if untested == 0 { return [done] }
  [done, "Too little redundancy to test: {untested} of {fits.size}."]
}

fn headline(review: Review, suspect: Suspect) -> Text {
  "Step {review.steps.size + 1}: reject {review.survey.cite(suspect.fit.observation)}?"
}

fn evidence(review: Review, suspect: Suspect) -> List<Text> {
  claim result.size == 2 and have_no_breaks(result)

  (survey, fit) = (review.survey, suspect.fit)
  unit = survey.observations[fit.observation].measurement.unit()

  // Only the share of an error that the redundancy number gives shows in the residual.
  error = -fit.residual / fit.redundancy / unit.scale
  direction = if error > 0.0 { "large" } else { "small" }

  [
    "  Normalized residual {report.normalized_text(fit)}, redundancy {decimal(fit.redundancy, 3)}.",
    "  The reading looks {decimal(error.abs(), 1)} {unit.symbol} too {direction}.",
  ]
}

// Names the other readings that may be the bad one.
fn reading_warnings(review: Review, suspect: Suspect) -> List<Text> {
  proved require snooping.is_worst_outlier(suspect, review.current.fits, review.criteria)
  claim have_no_breaks(result)
  claim every fit in review.current.fits {
    if looks_as_bad(fit, suspect) {
      any line in result { line.contains(review.survey.cite(fit.observation)) }
    }
  }

  (survey, fits) = (review.survey, review.current.fits)

  // One that's equal is a rival. One that's larger still is untested, or it would be the proposal.
  prove 0.999 * suspect.size <= suspect.size <= 1.001 * suspect.size
  alike = snooping.rivals(suspect, fits).map(rival => alike_line(survey.cite(rival.observation)))
  worse = snooping.worse_untested(suspect, fits, review.criteria)
    .map(each => worse_line(survey.cite(each.observation)))

  var lines = alike + worse
  if screening.check_first(survey, suspect, fits) is some(far) {
    lines.push("  Check {survey.cite(far)} first: it's far from the file's coordinates.")
  }

  lines
}

// This and `worse_line` are functions for the sake of their claims. With their words written inside
// `map`, the prover can't tell that each line of `reading_warnings` names its reading.
fn alike_line(cited: Str) -> Text {
  claim result.contains(cited)

  "  The test can't tell it from {cited}."
}

fn worse_line(cited: Str) -> Text {
  claim result.contains(cited)

  "  It may be dragged by {cited}, which is untested but looks worse."
}

// Names the fixed points that are suspect.
fn point_warnings(review: Review) -> List<Text> {
  claim have_no_breaks(result)
  claim every trial in review.current.trials {
    if control.is_suspect(trial, review.current.fits, review.criteria) {
      result.has(point_warning(review.survey.points[trial.point].name))
    }
  }

  control.suspects(review.current.trials, review.current.fits, review.criteria)
    .map(point => point_warning(review.survey.points[point].name))
}

fn point_warning(name: Str) -> Text { "  Fixed point {name} may be wrong. Type f to see its test." }
