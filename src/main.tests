// These tests run the real main on a simulated machine.
import server/scenarios { CommandResult, run_command, write_file }
import ./samples

const bridge: [u8] = embed "../examples/bridge.net"

fn with_tool(scene: fn()) {
  scenarios.run(main, autostart: false, files: [("bridge.net", bridge)], scene)
}

fn cannot_start(message: Str) -> CommandResult {
  CommandResult { exit_code: 2, stderr: "blunder-review: {message}\n" }
}

test "the report uses the critical value and the floor that were given" with scenarios {
  with_tool(() => {
    expect run_command("bridge.net").stdout
      .contains("Critical value: 3.29  Redundancy floor: 0.01\n")
    expect not run_command("bridge.net --critical 12").stdout.contains("WORST")
    expect not run_command("bridge.net --floor 0.9").stdout.contains("WORST")
    expect run_command("bridge.net --floor 0")
      == cannot_start("--floor: has to be at least 0.001, and below 1 (see --help)")
    expect run_command("bridge.net --critical 0")
      == cannot_start("--critical: has to be above 0 (see --help)")
  })
}

test "a file that's missing, has a mistake or can't be adjusted is refused" with scenarios {
  with_tool(() => {
    expect run_command("x.net") == cannot_start("\"x.net\": no such file or folder")

    write_file("x.net", "fixed A 0 0\ndistance A P 5 3\n")
    expect run_command("x.net") == cannot_start("line 2: point P isn't declared")

    write_file("x.net", "fixed A 0 0\nfixed B 9 0\npoint P 3 4\ndistance A P 5 3\n")
    expect run_command("x.net")
      == cannot_start("there are fewer observations (1) than unknowns (2)")
  })
}

// Returns what the tool prints for these answers, with each report cut down to its first line.
fn conversation(answers: Str) -> Text {
  var kept = "", is_in_report = false, blanks = 0
  for line in run_command("bridge.net", input: answers).stdout.lines() {
    if not is_in_report and not line.is_empty() { kept.add("{line}\n") }
    if line.starts_with("Observations:") { (is_in_report, blanks) = (true, 0) }
    if line.is_empty() { blanks += 1 }
    if blanks == 3 { is_in_report = false }
  }

  kept
}

const whole = "Observations: 20  Rejected: 0  Unknowns: 8"
const without_one = "Observations: 19  Rejected: 1  Unknowns: 8"
const first_proposal = """
  Step 1: reject line 16 (distance B D)?
    Normalized residual -11.87, redundancy 0.535.
    The reading looks 48.7 mm too large.
  [y]es, [n]o, [r]eport, [q]uit?
  """
const second_proposal = """
  Step 2: reject line 31 (angle E D A)?
    Normalized residual 7.76, redundancy 0.645.
    The reading looks 19.3 sec too small.
  [y]es, [n]o, [b]ack, [r]eport, [q]uit?
  """

test "each rejection is confirmed, and followed by a new report" with scenarios {
  with_tool(
    () => expect conversation("y\nwrong prism\n YES \n\n") == """
      {whole}
      {first_proposal}
      Your reason, if you know one?
      {without_one}
      {second_proposal}
      Your reason, if you know one?
      Observations: 18  Rejected: 2  Unknowns: 8
      Testing is complete: no tested observation is above 3.29.
      Too little redundancy to test: 2 of 18.
      [b]ack, [r]eport, [q]uit?

      """
  )
}

test "going back undoes a decline, and then a rejection" with scenarios {
  with_tool(
    () => expect conversation("y\n\nn\nb\nb\n") == """
      {whole}
      {first_proposal}
      Your reason, if you know one?
      {without_one}
      {second_proposal}
      You kept the worst observation, so testing stops here. It distorts the others' residuals.
      [b]ack, [r]eport, [q]uit?
      {without_one}
      {second_proposal}
      {whole}
      {first_proposal}

      """
  )
}

test "nothing but a finished yes rejects an observation" with scenarios {
  with_tool(() => {
    for answers in ["\n\n", "yep\n\n", "b\n\n", "n\ny\n\n", "y\n"] {
      expect not conversation(answers).contains("Rejected: 1")
    }
  })
}

test "a refused step is explained, and the review goes on" with scenarios {
  with_tool(() => {
    write_file("bridge.net", samples.held_by_a_blunder)
    printed = conversation("y\n\nr\n")
    expect printed.contains("Refused. Without it, the adjustment doesn't converge")
    expect printed.count("Observations: 5  Rejected: 0") == 2
  })
}

test "observations that the test can't tell apart are named" with scenarios {
  with_tool(() => {
    write_file("bridge.net", "{samples.bridge_text()}distance M C 199.532 3\n")
    printed = conversation("")
    expect printed.count("The test can't tell it from") == 1
    expect printed.contains("line 34 (distance C M)") and printed.contains("line 36 (distance M C)")
  })
}
