// The list of rejections that the engineer saves, as CSV.
import csv
import io
import ./report { decimal }
import ./review { Review }

// `opened` tells the network's file by its identity, in case it's renamed during the review. While
// it's open, no other file can be given that identity.
pub data NetworkFile { path: Path, opened: io.File }

pub data Destination { path: Path, may_replace: Bool, network: NetworkFile }

pub data IsNetwork {}

IsNetwork is Shown {
  fn text(self) -> LogLine { "the rejections can't be saved over the network" }
}

// The answer can change during a review, as files are moved and folders or links are made.
pub fn Destination.is_network(self) -> Bool {
  claim if succeeds and not result {
    any io.is_same_file(first, second) returned false { first == @network.path and second == @path }
  }

  if io.is_same_file(@network.path, @path) { return true }
  io.stat(@path) is some(now) and now.is_same_file(@network.opened.stat())
}

pub fn Destination.save(self, review: Review) {
  claim if not @may_replace { io.save never called }

  // The only call that can replace a file is made after a fresh look at what that file is.
  claim never uses files except [files.read, io.save, io.save_new]
  claim before io.save(path, _) {
    path == @path and last Destination.is_network(self) returned false
  }

  // Success means that this review's list has been written, and nothing else.
  claim before io.save(_, bytes) { is_list_of(review, bytes) }
  claim before io.save_new(path, bytes) { path == @path and is_list_of(review, bytes) }
  claim if succeeds { io.save returned _ or io.save_new returned _ }

  if @is_network() { fail IsNetwork {} }

  // Without a byte-order mark, Excel garbles letters that aren't ASCII.
  text = "\u{feff}{render(review)}"
  if @may_replace { io.save(@path, text) } else { io.save_new(@path, text) }
}

spec fn is_list_of(review: Review, bytes: [u8]) -> Bool {
  last render(rendered) returned text
    and identical(rendered, review)
    and bytes == "\u{feff}{text}".bytes
}

pub fn render(review: Review) -> Text {
  // The header is followed by `rows`, each once and in order.
  claim before csv.Writer.write_row(_, cells) {
    written = csv.Writer.write_row.calls.size
    written == 0 or rows(review).get(written - 1) == some(copy cells)
  }

  claim csv.Writer.write_row.calls.size == 1 + review.rejections.size
  claim last csv.Writer.take_text returned text and text == result

  var writer = csv.Writer.for_people(',', line_ending: :lf)
  writer.write_row([
    "step", "line", "observation", "residual", "unit", "normalized", "redundancy", "reason",
  ])

  for cells in rows(review) { writer.write_row(cells) }
  writer.take_text()
}

fn rows(review: Review) -> List<List<Text>> {
  // There's a row for each observation that's out of the adjustment, and for no other.
  claim result.size == review.current.left_out.size
  claim every k, index in review.current.left_out {
    result[k].size == 8 and result[k][1] == "{review.survey.observations[index].line}"
  }

  // Its reason is the one that was given when that observation was rejected.
  claim every k, rejection in review.rejections {
    rejection.suspect.fit.observation == review.current.left_out[k]
      and result[k][7] == reason(review.criteria.critical, rejection.note)
  }

  List.filled_by(review.rejections.size, k => row(review, k))
}

// A row has the numbers from the adjustment in which its observation was proposed.
fn row(review: Review, step: Size) -> List<Text> {
  rejection = review.rejections[step]
  fit = rejection.suspect.fit
  observation = review.survey.observations[fit.observation]
  [
    "{step + 1}",
    "{observation.line}",
    "{review.survey.describe(observation.measurement)} {observation.written}",
    report.residual_text(review.survey, fit),
    observation.measurement.unit().symbol,
    report.normalized_text(fit),
    decimal(fit.redundancy, 3),
    reason(review.criteria.critical, rejection.note),
  ]
}

fn reason(critical: F64, note: Str) -> Text {
  claim result.starts_with("largest normalized residual above ") and result.ends_with(note)

  finding = "largest normalized residual above {critical}"
  if note.is_empty() { finding } else { "{finding}: {note}" }
}
