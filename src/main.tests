// A scene runs the real main on a simulated machine. This file has the helpers for that, and the
// scenes about how a review begins. The others are in scenes/, a file for each subject.
import server/scenarios { CommandResult, read_file, run_command, write_file }
import ./samples { bridge_text }

const bridge_file: [u8] = embed "../examples/bridge.net"

// Runs a scene on a machine that has the tool, and the bridge's network as bridge.net.
pub fn with_tool(scene: fn()) {
  scenarios.run(main, autostart: false, files: [("bridge.net", bridge_file)], scene)
}

pub fn cannot_start(message: Str) -> CommandResult {
  CommandResult { exit_code: 2, stderr: "blunder-review: {message}\n" }
}

// Reviews this network as site.net, with out.csv for the list.
fn run_review(network: Str, answers: Str, options: Str) -> CommandResult {
  write_file("site.net", network)
  run_command("site.net out.csv {options}", input: answers)
}

// Returns what the tool prints for these answers, with each report cut down to its first line.
pub fn conversation(network: Str, answers: Str, options: Str = "") -> Text {
  var kept = "", is_in_report = false, blanks = 0
  for line in run_review(network, answers, options).stdout.lines() {
    if not is_in_report and not line.is_empty() { kept.add("{line}\n") }
    if line.starts_with("Observations:") { (is_in_report, blanks) = (true, 0) }
    if line.is_empty() { blanks += 1 }
    if blanks == 3 { is_in_report = false }
  }

  kept
}

// Returns the list, if there is one, after a review that has to end with exit code 0.
pub fn saved_after(network: Str, answers: Str) -> Text? {
  expect run_review(network, answers, "--replace").exit_code == 0
  read_file("out.csv")
}

test "the report uses the critical value and the floor that were given" with scenarios {
  with_tool(() => {
    expect run_command("bridge.net out.csv").stdout
      .contains("Critical value: 3.29  Redundancy floor: 0.01\n")
    expect not run_command("bridge.net out.csv --critical 12").stdout.contains("WORST")
    expect not run_command("bridge.net out.csv --floor 0.9").stdout.contains("WORST")
    for floor in ["0", "0.00099", "1"] {
      expect run_command("bridge.net out.csv --floor {floor}")
        == cannot_start("--floor: has to be at least 0.001, and below 1 (see --help)")
    }

    expect run_command("bridge.net out.csv --critical 0")
      == cannot_start("--critical: has to be above 0 (see --help)")
  })
}

test "a file that's missing, has a mistake or can't be adjusted is refused" with scenarios {
  with_tool(() => {
    expect run_command("x.net out.csv") == cannot_start("\"x.net\": no such file or folder")

    write_file("x.net", "fixed A 0 0\ndistance A P 5 3\n")
    expect run_command("x.net out.csv") == cannot_start("line 2: point P isn't declared")

    write_file("x.net", "fixed A 0 0\nfixed B 9 0\npoint P 3 4\ndistance A P 5 3\n")
    expect run_command("x.net out.csv")
      == cannot_start("there are fewer observations (1) than unknowns (2)")
  })
}

test "a distance in millimetres is named when a small network is refused" with scenarios {
  with_tool(() => {
    write_file("site.net", bridge_text().replace("737.931", "737931"))
    expect run_command("site.net out.csv", input: "q\n") == cannot_start(
      "the adjustment doesn't converge, and line 16 (distance B D) fits the file's coordinates worst"
    )
  })
}

// The readings come before their points, and none is to spare.
const bare_minimum = """
  distance A P 70.004 3  # taped
  angle A B P 315-00-03.0 2

  fixed A 0 0
  fixed B 100 0
  point P 50 50
  """

test "a network with no reading to spare gets a report, and yes isn't a choice" with scenarios {
  with_tool(() => {
    write_file("site.net", bare_minimum)
    printed = """
      Observations: 2  Rejected: 0  Unknowns: 2
      Degrees of freedom: 0  Sum of redundancy numbers: 0.000
      Standard deviation of unit weight: -
      Critical value: 3.29  Redundancy floor: 0.01

      Line  Observation      Measured  Residual  Normalized  Redundancy
         1  distance A P       70.004   0.0 mm            -       0.000  untested
         2  angle A B P   315-00-03.0   0.0 sec           -       0.000  untested

      Point      East    North
      A        0.0000   0.0000  fixed
      B      100.0000   0.0000  fixed
      P       49.5010  49.4996

      Testing is complete: no tested observation is above 3.29.
      Too little redundancy to test: 2 of 2.
      [r]eport, [s]ave and finish, [q]uit?
      That isn't one of the choices.
      [r]eport, [s]ave and finish, [q]uit?

      """

    expect run_command("site.net out.csv", input: "y\nq\n") == CommandResult { stdout: printed }
    expect read_file("out.csv") is none
  })
}

test "a name that isn't declared is refused, though points may follow their readings"
    with scenarios {
  with_tool(() => {
    write_file("site.net", bare_minimum.replace("angle A B P", "angle A B Q"))
    expect run_command("site.net out.csv", input: "s\n")
      == cannot_start("line 2: point Q isn't declared")
    expect read_file("out.csv") is none
  })
}
