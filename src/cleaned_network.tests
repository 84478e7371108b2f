import random
import ./samples { network_of, usual }
import ./snooping { Criteria }

fn review_of(text: Str) -> Review { Review.new(network_of(text), usual) }

// Returns `samples.disturbed` with this line at the top, in place of `old_line`.
fn starting_with(line: Str, old_line: Str) -> Text {
  "{line}\n{samples.disturbed.replace(old_line, "")}"
}

test "with no steps, or with every step undone, the cleaned network is a plain copy" {
  text = "\u{feff}# Site\r\n\r\n{samples.disturbed}{each("", "\n", "\r\n", "\r", "\n\n ")}"
  var review = review_of(text)
  expect render(text, review) == text

  review.reject("")
  review.set_free(2, "")
  expect review.go_back() and review.go_back()
  review.decline()
  expect render(text, review) == text
}

test "a rejected reading's line is marked at its very start, after any byte-order mark" {
  (marks, reading) = (each("", "\u{feff}", "\u{feff}\u{feff}"), "angle Q P C 169-43-13.2 2")
  line = "{each("", " \t")}{reading}{each("", "\r", " # rejected: once")}"
  text = starting_with("{marks}{line}", reading)
  var review = review_of(text)
  review.reject("")
  expect render(text, review) == starting_with("{marks}# rejected: {line}", reading)
}

test "only a freed point's first word changes" {
  (before, point) = (each("", " \t", "\u{feff}", "\u{feff}\u{feff} "), "fixed C 1710.460 1560.850")
  rest = "\tfixed 1710.460 1560.850 # fixed in 2019\r"
  text = starting_with("{before}fixed{rest}", point).replace(" C ", " fixed ")
  var review = review_of(text)
  review.set_free(0, "")
  expect render(text, review)
    == starting_with("{before}point{rest}", point).replace(" C ", " fixed ")
}

fn pick(edit rng: random.Rng, choices: [Text]) -> Text { copy choices[rng.below(choices.size)] }

// Returns the lines of `samples.disturbed` and some others, shuffled and in any layout.
fn untidy_lines(edit rng: random.Rng) -> List<Text> {
  var lines = samples.disturbed.lines().map(line => copy line)
  lines.extend(["", "", "# fixed points", "# rejected: distance A P 361.706 3"])
  rng.shuffle(edit lines)
  for edit line in lines {
    indent = pick(edit rng, ["", "", " ", "\t", "\r"])
    line = "{indent}{line}{pick(edit rng, ["", "\r", " ", "\r\r", "#fixed Ø\u{feff}\r"])}"
  }

  lines
}

type Move = reject | set_free | back
type Moves = List<Move> where it.size <= 16

test "just the steps' lines change, and a new review begins where this one ended" (
  seed: u64,
  moves: Moves,
) {
  var rng = random.new(seed)
  var lines = untidy_lines(edit rng)
  mark = pick(edit rng, ["", "\u{feff}"])
  text = "{mark}{lines.join("\n")}"
  var review = Review.new(network_of(text), Criteria { critical: 0.01, floor: 0.001 })

  // A step that's refused changes nothing, and is as good a case as any.
  for move in moves {
    match move {
      :reject => review.reject("") catch _ {}
      :set_free => review.set_free(rng.below(6), "") catch _ {}
      :back => _ = review.go_back()
    }
  }

  for step in review.steps {
    match step.change {
      :rejected(suspect) => {
        lines[review.survey.observations[suspect.fit.observation].line - 1].insert(
          0,
          "# rejected: ",
        )
      }
      :freed(trial) => {
        edit line = lines[review.survey.points[trial.point].line - 1]
        indent = line.size - line.trim_start().size
        line = "{line[..indent]}point{line[indent + 5..]}"
      }
    }
  }

  cleaned = render(text, review)
  expect cleaned == "{mark}{lines.join("\n")}"

  again = review_of(cleaned)
  expect results(again) == results(review) and again.current.positions == review.current.positions
}

fn results(review: Review) -> List<(Int, F64, F64)> {
  review.current.fits.map(fit => {
    (review.survey.observations[fit.observation].line, fit.residual, fit.redundancy)
  })
}
