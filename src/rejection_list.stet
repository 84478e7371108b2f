// The list of rejections that the engineer saves, as CSV.
import csv
import io
import ./report { decimal }
import ./review { Rejection, Review }

// `at_start` tells the network's file by its identity, in case it's renamed during the review.
pub data NetworkFile { path: Path, at_start: io.Stat? }

pub data Destination { path: Path, may_replace: Bool, network: NetworkFile }

pub data IsNetwork {}

IsNetwork is Shown {
  fn text(self) -> LogLine { "the rejections can't be saved over the network" }
}

// The answer can change during a review, as files are moved and folders or links are made.
pub fn Destination.is_network(self) -> Bool {
  claim if succeeds and not result {
    any io.is_same_file(first, second) returned false { first == @network.path and second == @path }
  }

  if io.is_same_file(@network.path, @path) { return true }
  @network.at_start is some(network) and io.stat(@path) is some(now) and now.is_same_file(network)
}

pub fn Destination.save(self, review: Review) {
  claim if not @may_replace { io.save never called }

  // The only call that can replace a file is made after a fresh look at what that file is.
  claim never uses files except [files.read, io.save, io.save_new]
  claim before io.save(path, _) {
    path == @path and last Destination.is_network(self) returned false
  }

  if @is_network() { fail IsNetwork {} }

  // Without a byte-order mark, Excel garbles letters that aren't ASCII.
  text = "\u{feff}{render(review)}"
  if @may_replace { io.save(@path, text) } else { io.save_new(@path, text) }
}

// A row has the numbers from the adjustment in which its observation was proposed.
pub fn render(review: Review) -> Text {
  var writer = csv.Writer.for_people(',', line_ending: :lf)
  writer.write_row([
    "step", "line", "observation", "residual", "unit", "normalized", "redundancy", "reason",
  ])

  for index, rejection in review.rejections {
    fit = rejection.suspect.fit
    observation = review.survey.observations[fit.observation]
    writer.write_row([
      "{index + 1}",
      "{observation.line}",
      "{review.survey.describe(observation.measurement)} {observation.written}",
      report.residual_text(review.survey, fit),
      observation.measurement.unit().symbol,
      report.normalized_text(fit),
      decimal(fit.redundancy, 3),
      reason(review, rejection),
    ])
  }

  writer.take_text()
}

fn reason(review: Review, rejection: Rejection) -> Text {
  finding = "largest normalized residual above {review.criteria.critical}"
  if rejection.note.is_empty() { finding } else { "{finding}: {rejection.note}" }
}
