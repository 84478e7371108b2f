// Whole reviews, compared with a plain model: a rejection makes its line a comment, setting a point
// free writes `point` for its `fixed`, and either starts afresh.
import csv
import server/scenarios { CommandResult, read_file, run_command, write_file }
import ../adjustment
import ../main { with_tool }
import ../network { Network }
import ../samples { bridge_text }

data Finding { line: Int, normalized: F64, redundancy: F64 }

// A freed point has no finding.
data Entry { line: Int, finding: Finding?, note: Text, was_declined: Bool = false }

fn edited(file: Str, entries: [Entry]) -> Network { samples.network_of(edited_text(file, entries)) }

fn edited_text(file: Str, entries: [Entry]) -> Text {
  var lines = file.lines().map(line => copy line)
  for entry in entries {
    at = entry.line - 1
    lines[at] = if entry.finding is none {
      lines[at].replace("fixed", "point")
    } else {
      "# rejected: {lines[at]}"
    }
  }

  lines.join("\n")
}

fn can_adjust(survey: Network) -> Bool {
  _ = adjustment.adjust(survey, []) catch _ { return false }
  true
}

fn worst_in(survey: Network, critical: F64, floor: F64) -> Finding? {
  var findings = List<Finding>()
  for fit in adjustment.adjust(survey, []).fits {
    if fit.redundancy <= floor { continue }
    observation = survey.observations[fit.observation]
    normalized = fit.residual / (observation.sigma * fit.redundancy.sqrt())
    findings.push(Finding { line: observation.line, normalized, redundancy: fit.redundancy })
  }

  findings
    .sorted_by(each => -each.normalized.abs())
    .first_where(each => { each.normalized.abs() > critical })
}

type Name = a | b | c | d | e | m
type Action = yes | yes_with_reason | no | free(Name) | back | report | mistype | nearly_quit
type Actions = List<Action> where it.size <= 24

table Setting | critical: F64 | floor: F64 {
  usual       | 3.29          | 0.01
  eager       | 0.01          | 0.001
  high_floor  | 0.5           | 0.6
}

fn check_against_model(file: Str, setting: Setting, actions: [Action]) {
  write_file("site.net", file)
  var answers = "", entries = List<Entry>(), is_declined = false, questions = List<Text>()
  for turn in 0..=actions.size {
    survey = edited(file, entries)
    worst = if is_declined { none } else { worst_in(survey, setting.critical, setting.floor) }
    if worst is some(found) {
      questions.push("Step {entries.size + 1}: reject line {found.line}")
    }

    // A command that isn't on offer is typed all the same, and must do nothing.
    action = actions.get(turn) else break
    match action {
      :yes | :yes_with_reason => {
        answers.add("y\n")
        found = worst else continue
        note = if action is :yes { "" } else { "reason {turn}" }
        answers.add(" {note} \n")
        entries.push(Entry { line: found.line, finding: found, note })
      }
      :no => {
        answers.add("n\n")
        if worst is not none { is_declined = true }
      }
      :free(choice) => {
        answers.add("f\n")
        if survey.points.count(point => point.is_fixed) < 3 { continue }
        name = choice.name.upper_ascii()
        answers.add("{name}\n")
        point = survey.points.first_where(each => each.is_fixed and each.name == name) else continue
        answers.add("moved {turn}\n")
        entry = Entry {
          line: point.line,
          finding: none,
          note: "moved {turn}",
          was_declined: is_declined,
        }

        if not can_adjust(edited(file, entries + [entry])) { continue }
        entries.push(entry)
        is_declined = false
      }
      :back => {
        answers.add("b\n")
        is_declined = not is_declined and entries.pop() is some(last) and last.was_declined
      }
      :report => answers.add("r\n")
      :mistype => answers.add("t\n")
      :nearly_quit => if not entries.is_empty() { answers.add("q\nn\n") }
    }
  }

  options = "--replace --critical {setting.critical} --floor {setting.floor}"
  ended = run_command("site.net out.csv {options}", input: "{answers}s\n")
  expect ended.exit_code == 0

  rejected = entries.filter(entry => entry.finding is not none)
  freed = entries.size - rejected.size
  also = if freed == 0 { "" } else { " and {freed.with_noun("freed point", "freed points")}" }
  expect ended.stdout.ends_with(
    "Saved {rejected.size.with_noun("rejection", "rejections")}{also}.\n"
  )

  var asked = ended.stdout.lines()
    .filter(line => line.starts_with("Step "))
    .map(line => copy line.cut_text(" (").0)
  asked.dedup()
  questions.dedup()
  expect asked == questions

  last_report = ended.stdout.split_text("Observations:").last() else panic("there's a report")
  marked = last_report.lines().filter(line => line.ends_with(" rejected"))
  expect marked.filter_map(line => line.words().first()?.to_int())
    == rejected.map(entry => entry.line).sorted()

  expect last_report.count("  freed\n") == freed
  expect last_report.lines()
      .filter(line => line.ends_with("  fixed"))
      .map(line => line.words().list().join(" "))
    == edited(file, entries).points.filter(point => point.is_fixed).map(point => {
      "{point.name} {point.position.east.to_fixed(4)} {point.position.north.to_fixed(4)} fixed"
    })

  rows = csv.rows(read_file("out.csv") else "", ',')
  expect rows.size == 1 + entries.size
  for k, entry in entries {
    row = rows[k + 1]
    expect row[0] == "{k + 1}" and row[1] == "{entry.line}"
    found = entry.finding else {
      expect row[7] == "set free: {entry.note}"
      continue
    }

    expect row[5] == found.normalized.to_fixed(2) and row[6] == found.redundancy.to_fixed(3)
    note = if entry.note.is_empty() { "" } else { ": {entry.note}" }
    expect row[7] == "largest normalized residual above {setting.critical}{note}"
  }

  cleaning = run_command("site.net out.csv {options} --clean clean.net", input: "{answers}s\n")
  expect cleaning
    == CommandResult { stdout: "{ended.stdout}Saved the cleaned network as clean.net.\n" }
  expect read_file("clean.net") == "{edited_text(file, entries)}\n"
}

test "the questions, the report and the list agree with a plain model" (
  setting: Setting,
  actions: Actions,
) with scenarios {
  with_tool(() => check_against_model(bridge_text(), setting, actions))
}

test "a review agrees with the model when points can be set free" (
  setting: Setting,
  actions: Actions,
) with scenarios {
  // D is 40 mm out, and only a side shot reaches M.
  file = bridge_text()
    .replace("point C     1710      1561", "fixed C 1710.400 1560.900")
    .replace("point D     1290      1745", "fixed D 1290.240 1745.100")
    .replace("point M     1850      1702", "fixed M 1850.300 1702.460")

  with_tool(() => check_against_model(file, setting, actions))
}

test "a review agrees with the model down to the last spare observation, and back" with scenarios {
  there = List.filled(13, Action.yes_with_reason)
  actions = there + List.filled(each(0, 5, 13), Action.back) + [Action.yes]
  with_tool(() => check_against_model(bridge_text(), :eager, actions))
}
