// These tests run the real main on a simulated machine.
import server/scenarios {
  CommandResult, becomes_true, check_all_or_nothing, read_file, run_command, start_command,
  write_file,
}
import ./samples { bridge_text }
import ./scenes/bridge {
  finding, first_proposal, first_row, header, second_proposal, second_row, whole, without_one,
}

const bridge_file: [u8] = embed "../examples/bridge.net"

// Runs a scene on a machine that has the tool, and the bridge's network as bridge.net.
pub fn with_tool(scene: fn()) {
  scenarios.run(main, autostart: false, files: [("bridge.net", bridge_file)], scene)
}

pub fn cannot_start(message: Str) -> CommandResult {
  CommandResult { exit_code: 2, stderr: "blunder-review: {message}\n" }
}

// Reviews this network as site.net, with out.csv for the list.
fn run_review(network: Str, answers: Str, options: Str) -> CommandResult {
  write_file("site.net", network)
  run_command("site.net out.csv {options}", input: answers)
}

// Returns what the tool prints for these answers, with each report cut down to its first line.
pub fn conversation(network: Str, answers: Str, options: Str = "") -> Text {
  var kept = "", is_in_report = false, blanks = 0
  for line in run_review(network, answers, options).stdout.lines() {
    if not is_in_report and not line.is_empty() { kept.add("{line}\n") }
    if line.starts_with("Observations:") { (is_in_report, blanks) = (true, 0) }
    if line.is_empty() { blanks += 1 }
    if blanks == 3 { is_in_report = false }
  }

  kept
}

// Returns the list, if there is one, after a review that has to end with exit code 0.
pub fn saved_after(network: Str, answers: Str) -> Text? {
  expect run_review(network, answers, "--replace").exit_code == 0
  read_file("out.csv")
}

test "the report uses the critical value and the floor that were given" with scenarios {
  with_tool(() => {
    expect run_command("bridge.net out.csv").stdout
      .contains("Critical value: 3.29  Redundancy floor: 0.01\n")
    expect not run_command("bridge.net out.csv --critical 12").stdout.contains("WORST")
    expect not run_command("bridge.net out.csv --floor 0.9").stdout.contains("WORST")
    for floor in ["0", "0.00099", "1"] {
      expect run_command("bridge.net out.csv --floor {floor}")
        == cannot_start("--floor: has to be at least 0.001, and below 1 (see --help)")
    }

    expect run_command("bridge.net out.csv --critical 0")
      == cannot_start("--critical: has to be above 0 (see --help)")
  })
}

test "a file that's missing, has a mistake or can't be adjusted is refused" with scenarios {
  with_tool(() => {
    expect run_command("x.net out.csv") == cannot_start("\"x.net\": no such file or folder")

    write_file("x.net", "fixed A 0 0\ndistance A P 5 3\n")
    expect run_command("x.net out.csv") == cannot_start("line 2: point P isn't declared")

    write_file("x.net", "fixed A 0 0\nfixed B 9 0\npoint P 3 4\ndistance A P 5 3\n")
    expect run_command("x.net out.csv")
      == cannot_start("there are fewer observations (1) than unknowns (2)")
  })
}

test "each rejection is confirmed, and followed by a new report" with scenarios {
  with_tool(
    () => expect conversation(bridge_text(), "y\nwrong prism\n YES \n\n") == """
      {whole}
      {first_proposal}
      Your reason, if you know one?
      {without_one}
      {second_proposal}
      Your reason, if you know one?
      Observations: 18  Rejected: 2  Unknowns: 8
      Testing is complete: no tested observation is above 3.29.
      Too little redundancy to test: 2 of 18.
      [b]ack, [r]eport, [s]ave and finish, [q]uit?
      {header.trim_prefix("\u{feff}")}{first_row(": wrong prism")}{second_row}{finding}

      """
  )
}

fn completed(critical: Str, untested: Int) -> Text {
  """
    {whole}
    Testing is complete: no tested observation is above {critical}.
    Too little redundancy to test: {untested} of 20.
    [r]eport, [s]ave and finish, [q]uit?

    """
}

test "the verdict has the critical value that was given, and counts all under the floor"
    with scenarios {
  with_tool(() => {
    expect conversation(bridge_text(), "", "--critical 12.5") == completed("12.5", 2)

    // The worst observation, at -11.87, is among the nine that this floor hides.
    expect conversation(bridge_text(), "", "--critical 10 --floor 0.6") == completed("10", 9)
    expect conversation(bridge_text(), "", "--floor 0.95") == completed("3.29", 20)
  })
}

test "the verdict has no warning if every observation was tested" with scenarios {
  with_tool(() => {
    network = "fixed A 0 0\nfixed B 100 0\ndistance A B 100.006 3\n"
    expect conversation(network, "", "--critical 2.5") == """
      Observations: 1  Rejected: 0  Unknowns: 0
      Testing is complete: no tested observation is above 2.5.
      [r]eport, [s]ave and finish, [q]uit?

      """
  })
}

test "going back undoes a decline, and then a rejection" with scenarios {
  with_tool(
    () => expect conversation(bridge_text(), "y\n\nn\nb\nb\n") == """
      {whole}
      {first_proposal}
      Your reason, if you know one?
      {without_one}
      {second_proposal}
      You kept the worst observation, so testing stops here. It distorts the others' residuals.
      [b]ack, [r]eport, [s]ave and finish, [q]uit?
      {without_one}
      {second_proposal}
      {whole}
      {first_proposal}

      """
  )
}

test "nothing but a finished yes rejects an observation" with scenarios {
  with_tool(() => {
    for answers in ["\n\n", "yep\n\n", "b\n\n", "n\ny\n\n", "y\n"] {
      expect not conversation(bridge_text(), answers).contains("Rejected: 1")
    }
  })
}

test "a refused step is explained, and the review goes on" with scenarios {
  with_tool(() => {
    printed = conversation(samples.held_by_a_blunder, "y\n\nr\n")
    expect printed.contains("Refused. Without it, the adjustment doesn't converge")
    expect printed.count("Observations: 5  Rejected: 0") == 2
  })
}

test "after a refused rejection, the same reading is proposed and the list is empty"
    with scenarios {
  network = """
    fixed A 0 0
    fixed B 100 0
    fixed C 50 100
    point P 50 2
    distance A P 49.998 3
    distance P A 49.996 3
    distance B P 49.997 3
    distance P B 49.999 3
    distance C P 98.000 100
    """

  proposal = """
    Step 1: reject line 9 (distance C P)?
      Normalized residual 13.00, redundancy 0.626.
      The reading looks 1643.4 mm too small.
    [y]es, [n]o, [f]ixed points, [r]eport, [s]ave and finish, [q]uit?
    """

  cause = "line 6 (distance P A) fits the file's coordinates worst"
  with_tool(() => {
    expect conversation(network, "y\nwrong prism\ns\n") == """
      Observations: 5  Rejected: 0  Unknowns: 2
      {proposal}
      Your reason, if you know one?
      Refused. Without it, the adjustment doesn't converge, and {cause}.
      {proposal}
      Saved 0 rejections.

      """

    expect read_file("out.csv") == header
  })
}

// The readings come before their points, and none is to spare.
const bare_minimum = """
  distance A P 70.004 3  # samples.taped
  angle A B P 315-00-03.0 2

  fixed A 0 0
  fixed B 100 0
  point P 50 50
  """

test "a network with no reading to spare gets a report, and yes isn't a choice" with scenarios {
  with_tool(() => {
    write_file("site.net", bare_minimum)
    printed = """
      Observations: 2  Rejected: 0  Unknowns: 2
      Degrees of freedom: 0  Sum of redundancy numbers: 0.000
      Standard deviation of unit weight: -
      Critical value: 3.29  Redundancy floor: 0.01

      Line  Observation      Measured  Residual  Normalized  Redundancy
         1  distance A P       70.004   0.0 mm            -       0.000  untested
         2  angle A B P   315-00-03.0   0.0 sec           -       0.000  untested

      Point      East    North
      A        0.0000   0.0000  fixed
      B      100.0000   0.0000  fixed
      P       49.5010  49.4996

      Testing is complete: no tested observation is above 3.29.
      Too little redundancy to test: 2 of 2.
      [r]eport, [s]ave and finish, [q]uit?
      That isn't one of the choices.
      [r]eport, [s]ave and finish, [q]uit?

      """

    expect run_command("site.net out.csv", input: "y\nq\n") == CommandResult { stdout: printed }
    expect read_file("out.csv") is none
  })
}

test "a name that isn't declared is refused, though points may follow their readings"
    with scenarios {
  with_tool(() => {
    write_file("site.net", bare_minimum.replace("angle A B P", "angle A B Q"))
    expect run_command("site.net out.csv", input: "s\n")
      == cannot_start("line 2: point Q isn't declared")
    expect read_file("out.csv") is none
  })
}

const tied: [u8] = embed "../test/tied.net"

test "a bad long line across a small network is found" with scenarios {
  with_tool(
    () => expect conversation(tied.utf8_lossy(), "y\n\ns\n") == """
      Observations: 61  Rejected: 0  Unknowns: 46
      Step 1: reject line 84 (distance P1_1 P4_2)?
        Normalized residual -13.94, redundancy 0.823.
        The reading looks 76.8 mm too large.
      [y]es, [n]o, [r]eport, [s]ave and finish, [q]uit?
      Your reason, if you know one?
      Observations: 60  Rejected: 1  Unknowns: 46
      Testing is complete: no tested observation is above 3.29.
      Too little redundancy to test: 1 of 60.
      [b]ack, [r]eport, [s]ave and finish, [q]uit?
      Saved 1 rejection.

      """
  )
}

test "a distance in millimetres is named when a small network is refused" with scenarios {
  with_tool(() => {
    write_file("site.net", bridge_text().replace("737.931", "737931"))
    expect run_command("site.net out.csv", input: "q\n") == cannot_start(
      "the adjustment doesn't converge, and line 16 (distance B D) fits the file's coordinates worst"
    )
  })
}

test "the saved list has the rejections that stand, with their reasons" with scenarios {
  with_tool(() => {
    expect saved_after(bridge_text(), "y\nwrong prism\ny\n\ns\n")
      == "{header}{first_row(": wrong prism")}{second_row}{finding}\n"
    expect saved_after(bridge_text(), "y\nfirst\nb\ny\nagain\ny\n\nb\nn\ns\n")
      == "{header}{first_row(": again")}"
    expect saved_after(bridge_text(), "s\n") == header
  })
}

test "commands can be typed in full, and a reason is saved as it was typed" with scenarios {
  with_tool(() => {
    note = "Prism at Ødegård was 30 mm off. ".repeat(200).trim()
    expect saved_after(bridge_text(), "yes\n{note}\nyes\n\nback\nno\nreport\nsave\n")
      == "{header}{first_row(": {note}")}"
  })
}

test "a list that's printed in place of a save can't command the terminal" with scenarios {
  with_tool(() => {
    review = start_command("bridge.net out.csv")
    review.type_text("y\n\u{1b}[2Jwind\n")
    expect becomes_true(1s, () => review.stdout().contains("Step 2"))
    write_file("out.csv", "taken")

    review.type_text("s\n")
    expect becomes_true(1s, () => review.stderr().contains("That list wasn't saved"))
    printed = review.stdout()
    expect printed.contains("[2Jwind") and not printed.contains("\u{1b}")
  })
}

test "a blank answer is asked again, and a command can be in capitals" with scenarios {
  with_tool(() => {
    expect conversation(bridge_text(), "\nREPORT\n Yes \nwrong prism\nquit\nno\nsave\n") == """
      {whole}
      {first_proposal}
      [y]es, [n]o, [r]eport, [s]ave and finish, [q]uit?
      {whole}
      {first_proposal}
      Your reason, if you know one?
      {without_one}
      {second_proposal}
      Quit without saving 1 rejection? [y/N]
      {second_proposal}
      Saved 1 rejection.

      """

    expect read_file("out.csv") == "{header}{first_row(": wrong prism")}"
  })
}

test "if the input ends at the question about a reason, that reading isn't rejected"
    with scenarios {
  with_tool(() => {
    expect conversation(bridge_text(), "y\nwrong prism\ny\n") == """
      {whole}
      {first_proposal}
      Your reason, if you know one?
      {without_one}
      {second_proposal}
      Your reason, if you know one?
      Nothing was rejected.
      {second_proposal}
      {header.trim_prefix("\u{feff}")}{first_row(": wrong prism")}
      """

    expect read_file("out.csv") is none
  })
}

test "rejections aren't dropped silently" with scenarios {
  with_tool(() => {
    ended = run_command("bridge.net out.csv", input: "y\n\nq\n")
    expect ended.exit_code == 1
    expect ended.stderr == "blunder-review: the input ended, and nothing was saved\n"

    expect run_command("bridge.net out.csv").exit_code == 1
    expect saved_after(bridge_text(), "q\n") is none
    expect saved_after(bridge_text(), "y\n\nq\ny\n") is none
    expect saved_after(bridge_text(), "y\n\nq\n\ns\n") == "{header}{first_row("")}"
  })
}

test "if the input ends, the rejections are printed" with scenarios {
  with_tool(() => {
    ended = run_command("bridge.net out.csv", input: "y\nwrong prism\n{each("", "y\n", "q\n")}")
    expect ended.exit_code == 1 and ended.stdout.ends_with(first_row(": wrong prism"))
  })
}

test "only a yes to quitting drops the rejections" with scenarios {
  with_tool(() => {
    for answer in ["y", "yes", " Y ", "YES"] {
      expect saved_after(bridge_text(), "y\n\nq\n{answer}\ns\n") is none
    }

    for answer in ["n", "no", "N", " ", "q", "s", "yep", "ye", "y n"] {
      expect saved_after(bridge_text(), "y\n\nq\n{answer}\ns\n") == "{header}{first_row("")}"
      scenarios.remove_file("out.csv")
    }
  })
}

test "the network is never saved over, and an old list only on request" with scenarios {
  with_tool(() => {
    expect run_command("bridge.net ./bridge.net --replace", input: "s\n")
      == cannot_start("the rejections can't be saved over the network")
    expect read_file("bridge.net") == bridge_text()

    write_file("out.csv", "old")
    expect run_command("bridge.net out.csv", input: "s\n")
      == cannot_start("out.csv exists. To save over it, pass --replace")
    expect read_file("out.csv") == "old"
  })
}

test "a list that has no folder, or is one, is refused at the start" with scenarios {
  with_tool(() => {
    write_file("site.net", samples.taped)
    write_file("kept/old.csv", "old\n")
    options = each("", "--replace")
    for list in ["lists/out.csv", "lists/", "site.net/out.csv"] {
      expect run_command("site.net {list} {options}", input: "q\n")
        == cannot_start("the folder for {list} is missing, or isn't a folder")
    }

    expect run_command("site.net kept {options}", input: "q\n")
      == cannot_start("kept is a folder, and the list needs a file's name")
    expect read_file("kept/old.csv") == "old\n"
    expect run_command("site.net kept/new.csv {options}", input: "s\n").exit_code == 0
  })
}

test "of two reviews that save to one name, the later keeps its work on screen" with scenarios {
  with_tool(() => {
    slow = start_command("bridge.net out.csv")
    slow.type_text("y\nmine\n")
    expect becomes_true(1s, () => slow.stdout().contains("Step 2"))
    expect run_command("bridge.net out.csv", input: "s\n").exit_code == 0

    slow.type_text("s\n")
    expect becomes_true(1s, () => slow.stderr().contains("That list wasn't saved"))
    expect slow.stdout().contains("{first_row(": mine")}") and read_file("out.csv") == header

    scenarios.remove_file("out.csv")
    slow.type_text("s\n")
    expect slow.wait_for_exit(1s) == 0 and read_file("out.csv") == "{header}{first_row(": mine")}"
  })
}

test "whatever fails, the saved list is the old one or the new one" with scenarios {
  with_tool(() => {
    write_file("out.csv", "old")
    check_all_or_nothing("bridge.net out.csv --replace", input: "y\n\ns\n")
  })
}

test "an answer that can't be read ends the review" with scenarios {
  with_tool(() => {
    fault = "error(Stdin.read, {each(1, 3)}, failed(other))"
    check_all_or_nothing("bridge.net out.csv --replace", input: "y\n\ns\n", replay: fault)
  })
}
