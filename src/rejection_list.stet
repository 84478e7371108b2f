// The list of rejections and freed points that the engineer saves, as CSV.
import csv
import io
import ./adjustment { Fit, Trial }
import ./network { Unit }
import ./report { decimal }
import ./review { Review }

// `opened` tells the network's file by its identity, in case it's renamed during the review. While
// it's open, no other file can be given that identity.
pub data NetworkFile { path: Path, opened: io.File }

pub data Destination { path: Path, may_replace: Bool, network: NetworkFile }

// The files that a review saves. A refusal calls each by its name, or by what it would hold.
pub table Output | title: LogLine        | contents: LogLine {
  list           | "the list"            | "the rejections"
  cleaned        | "the cleaned network" | "the cleaned network"
}

pub data IsNetwork { output: Output }

IsNetwork is Shown {
  fn text(self) -> LogLine { "{@output.contents} can't be saved over the network" }
}

// Says whether this path leads to the network's file. The answer can change during a review, as
// files are moved and folders or links are made.
pub fn NetworkFile.is_at(self, path: Path) -> Bool {
  claim if succeeds and not result {
    any io.is_same_file(first, second) returned false { first == @path and second == path }
  }

  if io.is_same_file(@path, path) { return true }
  io.stat(path) is some(now) and now.is_same_file(@opened.stat())
}

pub spec fn is_not_network(network: NetworkFile, path: Path) -> Bool {
  last NetworkFile.is_at(asked, at) returned false and identical(asked, network) and at == path
}

pub fn Destination.save(self, review: Review) {
  claim if not @may_replace { io.save never called }

  // The only call that can replace a file is made after a fresh look at what that file is.
  claim never uses files except [files.read, io.save, io.save_new]
  claim before io.save(path, _) { path == @path and is_not_network(@network, path) }

  // Success means that this review's list has been written, and nothing else.
  claim before io.save(_, bytes) { is_list_of(review, bytes) }
  claim before io.save_new(path, bytes) { path == @path and is_list_of(review, bytes) }
  claim if succeeds { io.save returned _ or io.save_new returned _ }

  if @network.is_at(@path) { fail IsNetwork { output: :list } }

  // Without a byte-order mark, Excel garbles letters that aren't ASCII.
  text = "\u{feff}{render(review)}"
  if @may_replace { io.save(@path, text) } else { io.save_new(@path, text) }
}

spec fn is_list_of(review: Review, bytes: [u8]) -> Bool {
  last render(rendered) returned text
    and identical(rendered, review)
    and bytes == "\u{feff}{text}".bytes
}

pub fn render(review: Review) -> Text {
  // The header is followed by `rows`, each once and in order.
  claim before csv.Writer.write_row(_, cells) {
    written = csv.Writer.write_row.calls.size
    written == 0 or rows(review).get(written - 1) == some(copy cells)
  }

  claim csv.Writer.write_row.calls.size == 1 + review.steps.size
  claim last csv.Writer.take_text returned text and text == result

  var writer = csv.Writer.for_people(',', line_ending: :lf)
  writer.write_row([
    "step", "line", "observation", "residual", "unit", "normalized", "redundancy", "reason",
  ])

  for cells in rows(review) { writer.write_row(cells) }
  writer.take_text()
}

fn rows(review: Review) -> List<List<Text>> {
  // There's a row for each observation that's out of the adjustment, one for each freed point, and
  // no other.
  claim result.size == review.steps.size
  claim result.size == review.current.left_out.size + review.current.freed.size
  claim every index in review.current.left_out {
    any row in result {
      row.size == 8 and row[1] == "{review.survey.observations[index].line}"
    }
  }

  claim every index in review.current.freed {
    any row in result {
      row.size == 8 and row[1] == "{review.survey.points[index].line}"
    }
  }

  // Each has its line, and the reason that was given for its step.
  claim every k, step in review.steps {
    result[k].size == 8 and match step.change {
      :rejected(suspect) => result[k][1]
          == "{review.survey.observations[suspect.fit.observation].line}"
        and result[k][7] == reason(review.criteria.critical, step.note)
      :freed(trial) => result[k][1] == "{review.survey.points[trial.point].line}"
        and result[k][7] == freeing_reason(step.note)
    }
  }

  List.filled_by(review.steps.size, k => match review.steps[k].change {
    :rejected(suspect) => rejection_row(review, k, suspect.fit)
    :freed(trial) => freed_row(review, k, trial)
  })
}

// A row has the numbers from the adjustment in which its observation was proposed.
fn rejection_row(review: Review, step: Size, fit: Fit) -> List<Text> {
  observation = review.survey.observations[fit.observation]
  [
    "{step + 1}",
    "{observation.line}",
    "{review.survey.describe(observation.measurement)} {observation.written}",
    report.residual_text(review.survey, fit),
    observation.measurement.unit().symbol,
    report.normalized_text(fit),
    decimal(fit.redundancy, 3),
    reason(review.criteria.critical, review.steps[step].note),
  ]
}

// A point that was untested has no shift or score.
fn freed_row(review: Review, step: Size, trial: Trial) -> List<Text> {
  (point, unit) = (review.survey.points[trial.point], Unit.millimetre)
  [
    "{step + 1}",
    "{point.line}",
    "fixed {point.name} {decimal(point.position.east, 4)} {decimal(point.position.north, 4)}",
    trial.shift.map(shift => decimal(shift.east.hypot(shift.north) / unit.scale, 1)) else "",
    unit.symbol,
    trial.shift.map(shift => decimal(shift.score, 2)) else "",
    "",
    freeing_reason(review.steps[step].note),
  ]
}

fn reason(critical: F64, note: Str) -> Text {
  claim result.starts_with("largest normalized residual above ") and result.ends_with(note)

  finding = "largest normalized residual above {critical}"
  if note.is_empty() { finding } else { "{finding}: {note}" }
}

fn freeing_reason(note: Str) -> Text {
  claim result.starts_with("set free") and result.ends_with(note)

  if note.is_empty() { "set free" } else { "set free: {note}" }
}
