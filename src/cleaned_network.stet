// The network's file as the review leaves it.
import ./review { Review }

// `original` is the text that the review's network was read from.
pub fn render(original: Str, review: Review) -> Text {
  // No line is added or lost, and just those that the list names are changed.
  claim {
    (was, now) = (original.bytes.parts('\n'), result.bytes.parts('\n'))
    now.size == was.size
      and every k in 0..was.size { (now[k] != was[k]) == is_listed(review, k + 1) }
  }

  claim if review.steps.is_empty() { result == original }

  // Unlike `lines`, this keeps a byte-order mark and each CR.
  lines = original.split('\n').list()
  cleaned = clean_lines(lines, review)
  proof joined_lines_split(cleaned)
  prove if review.steps.is_empty() {
    cleaned.map(line => line.bytes) == original.bytes.parts('\n')
  }

  cleaned.join("\n")
}

// These are the lines that `rejection_list.rows` claims for its rows.
spec fn is_listed(review: Review, line: Int) -> Bool {
  any step in review.steps {
    match step.change {
      :rejected(suspect) => review.survey.observations.get(suspect.fit.observation)?.line == line
      :freed(trial) => review.survey.points.get(trial.point)?.line == line
    }
  }
}

proof fn joined_lines_split(lines: [Text]) {
  require lines.size > 0, every line in lines { not line.has('\n') }
  claim lines.join("\n").bytes.parts('\n') == lines.map(line => line.bytes)
}

fn clean_lines(lines: [Str], review: Review) -> List<Text> {
  claim result.size == lines.size
  claim every k, line in lines { (result[k] != line) == is_listed(review, k + 1) }
  claim every k, line in lines { result[k].has('\n') == line.has('\n') }

  rejected = review.current.left_out.map(index => review.survey.observations[index].line)
  freed = review.current.freed.map(index => review.survey.points[index].line)
  List.filled_by(lines.size, k => {
    if rejected.has(k + 1) {
      commented_out(lines[k])
    } else if freed.has(k + 1) {
      as_new_point(lines[k])
    } else {
      copy lines[k]
    }
  })
}

fn commented_out(line: Str) -> Text {
  claim result != line and result.has('\n') == line.has('\n')

  // A file that has been through two editors can begin with two marks, and is still read.
  var marks = "", rest = line
  while rest.strip_prefix("\u{feff}") is some(after) {
    marks.add("\u{feff}")
    rest = after
  }

  "{marks}# rejected: {rest}"
}

fn as_new_point(line: Str) -> Text {
  claim result != line and result.has('\n') == line.has('\n')

  (indent, some(rest)) = line.cut_text("fixed") else panic("a fixed point's line says so")
  "{indent}point{rest}"
}
