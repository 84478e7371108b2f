// The list of rejections that the engineer saves, as CSV.
import csv
import io
import ./report { decimal }
import ./review { Rejection, Review }

pub data Destination { path: Path, may_replace: Bool }

pub fn Destination.save(self, review: Review) {
  claim if not @may_replace { io.save never called }

  // Without a byte-order mark, Excel garbles letters that aren't ASCII.
  text = "\u{feff}{render(review)}"
  if @may_replace { io.save(@path, text) } else { io.save_new(@path, text) }
}

// A row has the numbers from the adjustment in which its observation was proposed.
pub fn render(review: Review) -> Text {
  var writer = csv.Writer.for_people(',', line_ending: :lf)
  writer.write_row([
    "step", "line", "observation", "residual", "unit", "normalized", "redundancy", "reason",
  ])

  for index, rejection in review.rejections {
    fit = rejection.suspect.fit
    observation = review.survey.observations[fit.observation]
    writer.write_row([
      "{index + 1}",
      "{observation.line}",
      "{review.survey.describe(observation.measurement)} {observation.written}",
      report.residual_text(review.survey, fit),
      observation.measurement.unit().symbol,
      report.normalized_text(fit),
      decimal(fit.redundancy, 3),
      reason(review, rejection),
    ])
  }

  writer.take_text()
}

fn reason(review: Review, rejection: Rejection) -> Text {
  finding = "largest normalized residual above {review.criteria.critical}"
  if rejection.note.is_empty() { finding } else { "{finding}: {rejection.note}" }
}
