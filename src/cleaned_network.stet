// The network's file as the review leaves it.
import io
import ./rejection_list { Destination, IsNetwork }
import ./review { Review }

pub data CleanedFile {
  name: Text,  // As the engineer typed it.
  path: Path,
  original: Text,  // The network's text, as it was read at the start.
}

pub data IsList {}

IsList is Shown {
  fn text(self) -> LogLine { "the cleaned network can't be saved over the list" }
}

// `list` is where the list has just been saved. What it says of replacing a file goes for this too.
pub fn CleanedFile.save(self, review: Review, list: Destination) {
  if list.network.is_at(@path) { fail IsNetwork {} }
  if io.is_same_file(list.path, @path) { fail IsList {} }

  text = render(@original, review)
  if list.may_replace { io.save(@path, text) } else { io.save_new(@path, text) }
}

// `original` is the text that the review's network was read from.
pub fn render(original: Str, review: Review) -> Text {
  rejected = review.current.left_out.map(index => review.survey.observations[index].line)
  freed = review.current.freed.map(index => review.survey.points[index].line)

  // Unlike `lines`, this keeps a byte-order mark and each CR.
  lines = original.split('\n').list()
  List
    .filled_by(lines.size, k => {
      if rejected.has(k + 1) {
        commented_out(lines[k])
      } else if freed.has(k + 1) {
        as_new_point(lines[k])
      } else {
        copy lines[k]
      }
    })
    .join("\n")
}

fn commented_out(line: Str) -> Text {
  // A file that has been through two editors can begin with two marks, and is still read.
  var marks = "", rest = line
  while rest.strip_prefix("\u{feff}") is some(after) {
    marks.add("\u{feff}")
    rest = after
  }

  "{marks}# rejected: {rest}"
}

fn as_new_point(line: Str) -> Text {
  (indent, some(rest)) = line.cut_text("fixed") else panic("a fixed point's line says so")
  "{indent}point{rest}"
}
