// The network's file as the review leaves it.
import ./review { Review }

// `original` is the text that the review's network was read from.
pub fn render(original: Str, review: Review) -> Text {
  rejected = review.current.left_out.map(index => review.survey.observations[index].line)
  freed = review.current.freed.map(index => review.survey.points[index].line)

  // Unlike `lines`, this keeps a byte-order mark and each CR.
  lines = original.split('\n').list()
  List
    .filled_by(lines.size, k => {
      if rejected.has(k + 1) {
        commented_out(lines[k])
      } else if freed.has(k + 1) {
        as_new_point(lines[k])
      } else {
        copy lines[k]
      }
    })
    .join("\n")
}

fn commented_out(line: Str) -> Text {
  // A file that has been through two editors can begin with two marks, and is still read.
  var marks = "", rest = line
  while rest.strip_prefix("\u{feff}") is some(after) {
    marks.add("\u{feff}")
    rest = after
  }

  "{marks}# rejected: {rest}"
}

fn as_new_point(line: Str) -> Text {
  (indent, some(rest)) = line.cut_text("fixed") else panic("a fixed point's line says so")
  "{indent}point{rest}"
}
