// The network's file as the review leaves it.
import io
import ./rejection_list { Destination, IsNetwork, is_not_network }
import ./review { Review }

pub data CleanedFile {
  name: Text,  // As the engineer typed it.
  path: Path,
  original: Text,  // The network's text, as it was read at the start.
}

pub data IsList {}

IsList is Shown {
  fn text(self) -> LogLine { "the cleaned network can't be saved over the list" }
}

// `list` is where the list has just been saved. What it says of replacing a file goes for this too.
pub fn CleanedFile.save(self, review: Review, list: Destination) {
  claim if not list.may_replace { io.save never called }

  // The only call that can replace a file is made after a fresh look at what that file is.
  claim never uses files except [files.read, io.save, io.save_new]
  claim before io.save(path, _) {
    path == @path
      and is_not_network(list.network, path)
      and last io.is_same_file(first, second) returned false
      and first == list.path
      and second == path
  }

  // Success means that this review's cleaned network has been written, and nothing else.
  claim before io.save(_, bytes) { is_cleaned(@original, review, bytes) }
  claim before io.save_new(path, bytes) { path == @path and is_cleaned(@original, review, bytes) }
  claim if succeeds { io.save returned _ or io.save_new returned _ }

  if list.network.is_at(@path) { fail IsNetwork { output: :cleaned } }
  if io.is_same_file(list.path, @path) { fail IsList {} }

  text = render(@original, review)
  if list.may_replace { io.save(@path, text) } else { io.save_new(@path, text) }
}

spec fn is_cleaned(original: Str, review: Review, bytes: [u8]) -> Bool {
  last render(source, rendered) returned text
    and source == original
    and identical(rendered, review)
    and bytes == text.bytes
}

// `original` is the text that the review's network was read from.
pub fn render(original: Str, review: Review) -> Text {
  // No line is added or lost, and just those that the list names are changed.
  claim {
    (was, now) = (original.bytes.parts('\n'), result.bytes.parts('\n'))
    now.size == was.size
      and every k in 0..was.size { (now[k] != was[k]) == is_listed(review, k + 1) }
  }

  claim if review.steps.is_empty() { result == original }

  // Unlike `lines`, this keeps a byte-order mark and each CR.
  lines = original.split('\n').list()
  cleaned = clean_lines(lines, review)
  proof joined_lines_split(cleaned)
  prove if review.steps.is_empty() {
    cleaned.map(line => line.bytes) == original.bytes.parts('\n')
  }

  cleaned.join("\n")
}

// These are the lines that `rejection_list.rows` claims for its rows.
spec fn is_listed(review: Review, line: Int) -> Bool {
  any step in review.steps {
    match step.change {
      :rejected(suspect) => review.survey.observations.get(suspect.fit.observation)?.line == line
      :freed(trial) => review.survey.points.get(trial.point)?.line == line
    }
  }
}

proof fn joined_lines_split(lines: [Text]) {
  require lines.size > 0, every line in lines { not line.has('\n') }
  claim lines.join("\n").bytes.parts('\n') == lines.map(line => line.bytes)
}

fn clean_lines(lines: [Str], review: Review) -> List<Text> {
  claim result.size == lines.size
  claim every k, line in lines { (result[k] != line) == is_listed(review, k + 1) }
  claim every k, line in lines { result[k].has('\n') == line.has('\n') }

  rejected = review.current.left_out.map(index => review.survey.observations[index].line)
  freed = review.current.freed.map(index => review.survey.points[index].line)
  List.filled_by(lines.size, k => {
    if rejected.has(k + 1) {
      commented_out(lines[k])
    } else if freed.has(k + 1) {
      as_new_point(lines[k])
    } else {
      copy lines[k]
    }
  })
}

fn commented_out(line: Str) -> Text {
  claim result != line and result.has('\n') == line.has('\n')

  // A file that has been through two editors can begin with two marks, and is still read.
  var marks = "", rest = line
  while rest.strip_prefix("\u{feff}") is some(after) {
    marks.add("\u{feff}")
    rest = after
  }

  "{marks}# rejected: {rest}"
}

fn as_new_point(line: Str) -> Text {
  claim result != line and result.has('\n') == line.has('\n')

  (indent, some(rest)) = line.cut_text("fixed") else panic("a fixed point's line says so")
  "{indent}point{rest}"
}
