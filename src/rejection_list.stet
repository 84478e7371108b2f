// The list of rejections and freed points that the engineer saves, as CSV.
import csv
import ./adjustment { Fit, Trial }
import ./network { Unit }
import ./report { decimal }
import ./review { Review }

pub fn render(review: Review) -> Text {
  // The header is followed by `rows`, each once and in order.
  claim before csv.Writer.write_row(_, cells) {
    written = csv.Writer.write_row.calls.size
    written == 0 or rows(review).get(written - 1) == some(copy cells)
  }

  claim csv.Writer.write_row.calls.size == 1 + review.steps.size
  claim last csv.Writer.take_text returned text and text == result

  var writer = csv.Writer.for_people(',', line_ending: :lf)
  writer.write_row([
    "step", "line", "observation", "residual", "unit", "normalized", "redundancy", "reason",
  ])

  for cells in rows(review) { writer.write_row(cells) }
  writer.take_text()
}

fn rows(review: Review) -> List<List<Text>> {
  // There's a row for each observation that's out of the adjustment, one for each freed point, and
  // no other.
  claim result.size == review.steps.size
  claim result.size == review.current.left_out.size + review.current.freed.size
  claim every index in review.current.left_out {
    any row in result {
      row.size == 8 and row[1] == "{review.survey.observations[index].line}"
    }
  }

  claim every index in review.current.freed {
    any row in result {
      row.size == 8 and row[1] == "{review.survey.points[index].line}"
    }
  }

  // Each has its line, and the reason that was given for its step.
  claim every k, step in review.steps {
    result[k].size == 8 and match step.change {
      :rejected(suspect) => result[k][1]
          == "{review.survey.observations[suspect.fit.observation].line}"
        and result[k][7] == reason(review.criteria.critical, step.note)
      :freed(trial) => result[k][1] == "{review.survey.points[trial.point].line}"
        and result[k][7] == freeing_reason(step.note)
    }
  }

  List.filled_by(review.steps.size, k => match review.steps[k].change {
    :rejected(suspect) => rejection_row(review, k, suspect.fit)
    :freed(trial) => freed_row(review, k, trial)
  })
}

// A row has the numbers from the adjustment in which its observation was proposed.
fn rejection_row(review: Review, step: Size, fit: Fit) -> List<Text> {
  observation = review.survey.observations[fit.observation]
  [
    "{step + 1}",
    "{observation.line}",
    "{review.survey.describe(observation.measurement)} {observation.written}",
    report.residual_text(review.survey, fit),
    observation.measurement.unit().symbol,
    report.normalized_text(fit),
    decimal(fit.redundancy, 3),
    reason(review.criteria.critical, review.steps[step].note),
  ]
}

// A point that was untested has no shift or score.
fn freed_row(review: Review, step: Size, trial: Trial) -> List<Text> {
  (point, unit) = (review.survey.points[trial.point], Unit.millimetre)
  [
    "{step + 1}",
    "{point.line}",
    "fixed {point.name} {decimal(point.position.east, 4)} {decimal(point.position.north, 4)}",
    trial.shift.map(shift => decimal(shift.east.hypot(shift.north) / unit.scale, 1)) else "",
    unit.symbol,
    trial.shift.map(shift => decimal(shift.score, 2)) else "",
    "",
    freeing_reason(review.steps[step].note),
  ]
}

fn reason(critical: F64, note: Str) -> Text {
  claim result.starts_with("largest normalized residual above ") and result.ends_with(note)

  finding = "largest normalized residual above {critical}"
  if note.is_empty() { finding } else { "{finding}: {note}" }
}

fn freeing_reason(note: Str) -> Text {
  claim result.starts_with("set free") and result.ends_with(note)

  if note.is_empty() { "set free" } else { "set free: {note}" }
}
