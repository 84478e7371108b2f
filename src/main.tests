// These tests run the real main on a simulated machine.
import csv
import server/scenarios {
  CommandResult, becomes_true, check_all_or_nothing, read_file, run_command, start_command,
  write_file,
}
import ./samples { bridge_text }
import ./scenes/bridge {
  finding, first_proposal, first_row, header, second_proposal, second_row, whole, without_one,
}

const bridge_file: [u8] = embed "../examples/bridge.net"

// Runs a scene on a machine that has the tool, and the bridge's network as bridge.net.
pub fn with_tool(scene: fn()) {
  scenarios.run(main, autostart: false, files: [("bridge.net", bridge_file)], scene)
}

pub fn cannot_start(message: Str) -> CommandResult {
  CommandResult { exit_code: 2, stderr: "blunder-review: {message}\n" }
}

// Reviews this network as site.net, with out.csv for the list.
fn run_review(network: Str, answers: Str, options: Str) -> CommandResult {
  write_file("site.net", network)
  run_command("site.net out.csv {options}", input: answers)
}

// Returns what the tool prints for these answers, with each report cut down to its first line.
pub fn conversation(network: Str, answers: Str, options: Str = "") -> Text {
  var kept = "", is_in_report = false, blanks = 0
  for line in run_review(network, answers, options).stdout.lines() {
    if not is_in_report and not line.is_empty() { kept.add("{line}\n") }
    if line.starts_with("Observations:") { (is_in_report, blanks) = (true, 0) }
    if line.is_empty() { blanks += 1 }
    if blanks == 3 { is_in_report = false }
  }

  kept
}

// Returns the list, if there is one, after a review that has to end with exit code 0.
pub fn saved_after(network: Str, answers: Str) -> Text? {
  expect run_review(network, answers, "--replace").exit_code == 0
  read_file("out.csv")
}

test "the report uses the critical value and the floor that were given" with scenarios {
  with_tool(() => {
    expect run_command("bridge.net out.csv").stdout
      .contains("Critical value: 3.29  Redundancy floor: 0.01\n")
    expect not run_command("bridge.net out.csv --critical 12").stdout.contains("WORST")
    expect not run_command("bridge.net out.csv --floor 0.9").stdout.contains("WORST")
    for floor in ["0", "0.00099", "1"] {
      expect run_command("bridge.net out.csv --floor {floor}")
        == cannot_start("--floor: has to be at least 0.001, and below 1 (see --help)")
    }

    expect run_command("bridge.net out.csv --critical 0")
      == cannot_start("--critical: has to be above 0 (see --help)")
  })
}

test "a file that's missing, has a mistake or can't be adjusted is refused" with scenarios {
  with_tool(() => {
    expect run_command("x.net out.csv") == cannot_start("\"x.net\": no such file or folder")

    write_file("x.net", "fixed A 0 0\ndistance A P 5 3\n")
    expect run_command("x.net out.csv") == cannot_start("line 2: point P isn't declared")

    write_file("x.net", "fixed A 0 0\nfixed B 9 0\npoint P 3 4\ndistance A P 5 3\n")
    expect run_command("x.net out.csv")
      == cannot_start("there are fewer observations (1) than unknowns (2)")
  })
}

test "each rejection is confirmed, and followed by a new report" with scenarios {
  with_tool(
    () => expect conversation(bridge_text(), "y\nwrong prism\n YES \n\n") == """
      {whole}
      {first_proposal}
      Your reason, if you know one?
      {without_one}
      {second_proposal}
      Your reason, if you know one?
      Observations: 18  Rejected: 2  Unknowns: 8
      Testing is complete: no tested observation is above 3.29.
      Too little redundancy to test: 2 of 18.
      [b]ack, [r]eport, [s]ave and finish, [q]uit?
      {header.trim_prefix("\u{feff}")}{first_row(": wrong prism")}{second_row}{finding}

      """
  )
}

fn completed(critical: Str, untested: Int) -> Text {
  """
    {whole}
    Testing is complete: no tested observation is above {critical}.
    Too little redundancy to test: {untested} of 20.
    [r]eport, [s]ave and finish, [q]uit?

    """
}

test "the verdict has the critical value that was given, and counts all under the floor"
    with scenarios {
  with_tool(() => {
    expect conversation(bridge_text(), "", "--critical 12.5") == completed("12.5", 2)

    // The worst observation, at -11.87, is among the nine that this floor hides.
    expect conversation(bridge_text(), "", "--critical 10 --floor 0.6") == completed("10", 9)
    expect conversation(bridge_text(), "", "--floor 0.95") == completed("3.29", 20)
  })
}

test "the verdict has no warning if every observation was tested" with scenarios {
  with_tool(() => {
    network = "fixed A 0 0\nfixed B 100 0\ndistance A B 100.006 3\n"
    expect conversation(network, "", "--critical 2.5") == """
      Observations: 1  Rejected: 0  Unknowns: 0
      Testing is complete: no tested observation is above 2.5.
      [r]eport, [s]ave and finish, [q]uit?

      """
  })
}

test "going back undoes a decline, and then a rejection" with scenarios {
  with_tool(
    () => expect conversation(bridge_text(), "y\n\nn\nb\nb\n") == """
      {whole}
      {first_proposal}
      Your reason, if you know one?
      {without_one}
      {second_proposal}
      You kept the worst observation, so testing stops here. It distorts the others' residuals.
      [b]ack, [r]eport, [s]ave and finish, [q]uit?
      {without_one}
      {second_proposal}
      {whole}
      {first_proposal}

      """
  )
}

test "nothing but a finished yes rejects an observation" with scenarios {
  with_tool(() => {
    for answers in ["\n\n", "yep\n\n", "b\n\n", "n\ny\n\n", "y\n"] {
      expect not conversation(bridge_text(), answers).contains("Rejected: 1")
    }
  })
}

test "a refused step is explained, and the review goes on" with scenarios {
  with_tool(() => {
    printed = conversation(samples.held_by_a_blunder, "y\n\nr\n")
    expect printed.contains("Refused. Without it, the adjustment doesn't converge")
    expect printed.count("Observations: 5  Rejected: 0") == 2
  })
}

test "after a refused rejection, the same reading is proposed and the list is empty"
    with scenarios {
  network = """
    fixed A 0 0
    fixed B 100 0
    fixed C 50 100
    point P 50 2
    distance A P 49.998 3
    distance P A 49.996 3
    distance B P 49.997 3
    distance P B 49.999 3
    distance C P 98.000 100
    """

  proposal = """
    Step 1: reject line 9 (distance C P)?
      Normalized residual 13.00, redundancy 0.626.
      The reading looks 1643.4 mm too small.
    [y]es, [n]o, [f]ixed points, [r]eport, [s]ave and finish, [q]uit?
    """

  cause = "line 6 (distance P A) fits the file's coordinates worst"
  with_tool(() => {
    expect conversation(network, "y\nwrong prism\ns\n") == """
      Observations: 5  Rejected: 0  Unknowns: 2
      {proposal}
      Your reason, if you know one?
      Refused. Without it, the adjustment doesn't converge, and {cause}.
      {proposal}
      Saved 0 rejections.

      """

    expect read_file("out.csv") == header
  })
}

// The readings come before their points, and none is to spare.
const bare_minimum = """
  distance A P 70.004 3  # taped
  angle A B P 315-00-03.0 2

  fixed A 0 0
  fixed B 100 0
  point P 50 50
  """

test "a network with no reading to spare gets a report, and yes isn't a choice" with scenarios {
  with_tool(() => {
    write_file("site.net", bare_minimum)
    printed = """
      Observations: 2  Rejected: 0  Unknowns: 2
      Degrees of freedom: 0  Sum of redundancy numbers: 0.000
      Standard deviation of unit weight: -
      Critical value: 3.29  Redundancy floor: 0.01

      Line  Observation      Measured  Residual  Normalized  Redundancy
         1  distance A P       70.004   0.0 mm            -       0.000  untested
         2  angle A B P   315-00-03.0   0.0 sec           -       0.000  untested

      Point      East    North
      A        0.0000   0.0000  fixed
      B      100.0000   0.0000  fixed
      P       49.5010  49.4996

      Testing is complete: no tested observation is above 3.29.
      Too little redundancy to test: 2 of 2.
      [r]eport, [s]ave and finish, [q]uit?
      That isn't one of the choices.
      [r]eport, [s]ave and finish, [q]uit?

      """

    expect run_command("site.net out.csv", input: "y\nq\n") == CommandResult { stdout: printed }
    expect read_file("out.csv") is none
  })
}

test "a name that isn't declared is refused, though points may follow their readings"
    with scenarios {
  with_tool(() => {
    write_file("site.net", bare_minimum.replace("angle A B P", "angle A B Q"))
    expect run_command("site.net out.csv", input: "s\n")
      == cannot_start("line 2: point Q isn't declared")
    expect read_file("out.csv") is none
  })
}

const tied: [u8] = embed "../test/tied.net"

test "a bad long line across a small network is found" with scenarios {
  with_tool(
    () => expect conversation(tied.utf8_lossy(), "y\n\ns\n") == """
      Observations: 61  Rejected: 0  Unknowns: 46
      Step 1: reject line 84 (distance P1_1 P4_2)?
        Normalized residual -13.94, redundancy 0.823.
        The reading looks 76.8 mm too large.
      [y]es, [n]o, [r]eport, [s]ave and finish, [q]uit?
      Your reason, if you know one?
      Observations: 60  Rejected: 1  Unknowns: 46
      Testing is complete: no tested observation is above 3.29.
      Too little redundancy to test: 1 of 60.
      [b]ack, [r]eport, [s]ave and finish, [q]uit?
      Saved 1 rejection.

      """
  )
}

test "a distance in millimetres is named when a small network is refused" with scenarios {
  with_tool(() => {
    write_file("site.net", bridge_text().replace("737.931", "737931"))
    expect run_command("site.net out.csv", input: "q\n") == cannot_start(
      "the adjustment doesn't converge, and line 16 (distance B D) fits the file's coordinates worst"
    )
  })
}

test "observations that the test can't tell apart are named" with scenarios {
  with_tool(() => {
    network = "{bridge_text()}distance M C 199.532 3\n"
    printed = conversation(network, "")
    expect printed.count("The test can't tell it from") == 1
    expect printed.contains("line 34 (distance C M)") and printed.contains("line 36 (distance M C)")
  })
}

test "a reading under the floor is named if the test can't tell it from the proposal"
    with scenarios {
  with_tool(() => {
    // The instrument's reading is 100 mm too long. The tape's is right, and is all that checks it.
    network = """
      fixed A 0 0
      fixed B 0 100
      point P 50 0
      angle A B P 90-00-00 2
      distance A P 50.100 1
      distance A P 50.000 10
      """

    printed = conversation(network, "")
    expect printed.contains("Step 1: reject line 6 (distance A P)?")
    expect printed.contains("The test can't tell it from line 5 (distance A P).")
  })
}

// Returns the lines that begin each step or follow its "The reading looks…", for this network.
fn warnings_for(network: Str, answers: Str = "q\n", options: Str = "") -> List<Text> {
  conversation(network, answers, options)
    .lines()
    .filter(line => line.starts_with("Step ") or line.starts_with("  "))
    .filter(line => not line.starts_with("  Normalized") and not line.starts_with("  The reading"))
    .map(line => copy line)
}

const traverse = """
  fixed A 1000 1000
  fixed B 1000 1210
  point C 1110 1430
  point D 1250 1500
  fixed E 1450 1430
  fixed F 1620 1240
  angle B A C 206-33-54.2 10
  angle C B D 216-52-11.6 10
  angle D C E 225-51-18.4 10
  angle E D F 208-53-23.2 10
  distance B C 245.967 5
  distance C D 156.525 5
  distance D E 211.896 5
  """

test "an angle that's 180° out is named, and yes still rejects the proposal" with scenarios {
  with_tool(() => {
    network = traverse.replace("225-51-18.4", "45-51-18.4")
    expect conversation(network, "q\n") == """
      Observations: 7  Rejected: 0  Unknowns: 4
      Step 1: reject line 10 (angle E D F)?
        Normalized residual 28362.55, redundancy 0.676.
        The reading looks 344868.4 sec too small.
        Check line 9 (angle D C E) first: it's far from the file's coordinates.
      [y]es, [n]o, [f]ixed points, [r]eport, [s]ave and finish, [q]uit?

      """

    rows = csv.rows(saved_after(network, "y\n\ns\n") else "", ',')
    expect rows.map(row => copy row[1]) == ["line", "10"]
  })
}

fn may_be_wrong(name: Str) -> Text { "  Fixed point {name} may be wrong. Type f to see its test." }

test "a distance that's booked in feet is named whenever the proposal shows" with scenarios {
  network = """
    fixed A 1000 1000
    fixed B 1000 1280
    point C 1200 1480
    point D 1210 1700
    fixed E 1200 1900
    fixed F 1100 2000
    angle B A C 225-00-00.0 10
    angle C B D 137-36-09.2 10
    angle D C E 174-32-06.1 10
    angle E D F 137-51-44.7 10
    distance B C 282.843 5
    distance C D 220.227 5
    distance D E 656.988 5
    """

  shown: List<Text> = [
    "Step 1: reject line 12 (distance C D)?",
    "  Check line 13 (distance D E) first: it's far from the file's coordinates.",
    may_be_wrong("B"),
    may_be_wrong("E"),
  ]

  with_tool(() => {
    expect warnings_for(network, "r\nq\n") == shown + shown
    expect warnings_for(network, "n\nb\nq\n") == shown + shown[2..] + shown
  })
}

test "a gross blunder isn't named when it's the proposal, or once it's rejected" with scenarios {
  network = traverse.replace("206-33", "207-33").replace("216-52", "246-52")
  with_tool(
    () => expect warnings_for(network, "y\nbooking slip\ns\n") == [
      "Step 1: reject line 8 (angle C B D)?",
      "Step 2: reject line 7 (angle B A C)?",
      may_be_wrong("B"),
      may_be_wrong("E"),
    ]
  )
}

test "rough coordinates set off no warning beside a small blunder" with scenarios {
  network = traverse.replace("1110 1430", "1170 1380").replace("208-53", "208-56")
  with_tool(() => expect warnings_for(network) == ["Step 1: reject line 10 (angle E D F)?"])
}

// The instrument's reading on line 5 is 100 mm too long. Two tapes are all that check it.
const taped = """
  fixed A 0 0
  fixed B 0 100
  point P 50 0
  angle A B P 90-00-00 5
  distance A P 50.100 1
  distance A P 50.002 15
  distance P A 49.997 20
  """

fn dragged_by(cited: Str) -> Text {
  "  It may be dragged by {cited}, which is untested but looks worse."
}

test "an untested reading that looks worse is named, and yes still rejects the proposal"
    with scenarios {
  with_tool(() => {
    expect conversation(taped, "q\n") == """
      Observations: 4  Rejected: 0  Unknowns: 2
      Step 1: reject line 6 (distance A P)?
        Normalized residual 6.50, redundancy 0.996.
        The reading looks 97.7 mm too small.
        It may be dragged by line 5 (distance A P), which is untested but looks worse.
      [y]es, [n]o, [r]eport, [s]ave and finish, [q]uit?

      """

    rows = csv.rows(saved_after(taped, "y\n\ns\n") else "", ',')
    expect rows.map(row => copy row[1]) == ["line", "6"]
  })
}

test "each worse reading under the engineer's floor is named, in the file's order" with scenarios {
  with_tool(
    () => expect warnings_for(bridge_text(), options: "--floor 0.7") == [
      "Step 1: reject line 26 (angle B E C)?",
      dragged_by("line 16 (distance B D)"),
      dragged_by("line 17 (distance B E)"),
      dragged_by("line 31 (angle E D A)"),
    ]
  )
}

test "the warnings come in order, and a reading that's named already is still to be checked"
    with scenarios {
  network = taped.replace("50.100", "164.042").replace("49.997 20", "50.002 15")
  with_tool(
    () => expect warnings_for(network) == [
      "Step 1: reject line 6 (distance A P)?",
      "  The test can't tell it from line 7 (distance P A).",
      dragged_by("line 5 (distance A P)"),
      "  Check line 5 (distance A P) first: it's far from the file's coordinates.",
    ]
  )
}

// Returns a straight traverse of 100 m legs, whose distances the test can't tell apart. The one
// from station `bad` reads `metres`, and a rough check of it breaks the tie. Each backsight adds a
// fixed point, beyond the start and then the end, which lets that end be tested.
fn straight_traverse(
  legs: Int,
  bad: Int,
  metres: Str,
  rough_sigma: Int,
  backsights: Int = 0,
) -> Text {
  var text = ""
  for i in 0..=legs {
    text.add("{if i == 0 or i == legs { "fixed" } else { "point" }} T{i} {100 * i} 0\n")
  }

  for point in ["A -200", "B {100 * legs + 200}"][..backsights] { text.add("fixed {point} 0\n") }
  for i in 0..legs {
    text.add("distance T{i} T{i + 1} {if i == bad { metres } else { "100.000" }} 3\n")
  }

  for i in 1..legs { text.add("angle T{i} T{i - 1} T{i + 1} 180-00-00 2\n") }
  for ends in ["T0 A T1", "T{legs} T{legs - 1} B"][..backsights] {
    text.add("angle {ends} 180-00-00 2\n")
  }

  "{text}# A rough check of one leg.\ndistance T{bad} T{bad + 1} 100.0 {rough_sigma}\n"
}

// Returns the warnings for such a traverse's other legs. Its first distance is on `first_line`.
fn other_legs(legs: Int, bad: Int, first_line: Int) -> Text {
  List
    .filled_by(legs, i => i)
    .filter(i => i != bad)
    .map(i => "  The test can't tell it from line {first_line + i} (distance T{i} T{i + 1}).")
    .join("\n")
}

test "the proposal is named again after 24 warnings" with scenarios {
  with_tool(
    () => expect conversation(straight_traverse(25, 10, "100.102", 700), "q\n") == """
      Observations: 50  Rejected: 0  Unknowns: 48
      Step 1: reject line 37 (distance T10 T11)?
        Normalized residual -6.80, redundancy 0.040.
        The reading looks 102.0 mm too large.
      {other_legs(25, 10, 27)}
      Step 1: reject line 37 (distance T10 T11)?
      [y]es, [n]o, [r]eport, [s]ave and finish, [q]uit?

      """
  )
}

test "it isn't named again after five" with scenarios {
  with_tool(
    () => expect conversation(straight_traverse(6, 2, "100.061", 400), "q\n") == """
      Observations: 12  Rejected: 0  Unknowns: 10
      Step 1: reject line 10 (distance T2 T3)?
        Normalized residual -8.30, redundancy 0.167.
        The reading looks 61.0 mm too large.
      {other_legs(6, 2, 8)}
      [y]es, [n]o, [r]eport, [s]ave and finish, [q]uit?

      """
  )
}

test "it's named again after six, each time that it's proposed" with scenarios {
  rejection = """
    Observations: 14  Rejected: 0  Unknowns: 12
    Step 1: reject line 11 (distance T2 T3)?
      Normalized residual -7.69, redundancy 0.143.
      The reading looks 61.0 mm too large.
    {other_legs(7, 2, 9)}
    Step 1: reject line 11 (distance T2 T3)?
    [y]es, [n]o, [r]eport, [s]ave and finish, [q]uit?
    Your reason, if you know one?
    Observations: 13  Rejected: 1  Unknowns: 12
    Testing is complete: no tested observation is above 3.29.
    Too little redundancy to test: 12 of 13.
    [b]ack, [r]eport, [s]ave and finish, [q]uit?

    """

  with_tool(() => {
    expect conversation(straight_traverse(7, 2, "100.061", 400), "y\nwrong prism\nb\ny\n\ns\n")
      == "{rejection}{rejection}Saved 1 rejection.\n"
  })
}

test "fixed points' warnings count, and nothing is repeated after a mistyped answer or a no"
    with scenarios {
  points = "{may_be_wrong("T0")}\n{may_be_wrong("T5")}"
  choices = "[y]es, [n]o, [f]ixed points, [r]eport, [s]ave and finish, [q]uit?"
  proposal = """
    Observations: 12  Rejected: 0  Unknowns: 8
    Step 1: reject line 11 (distance T2 T3)?
      Normalized residual -9.09, redundancy 0.200.
      The reading looks 61.0 mm too large.
    {other_legs(5, 2, 9)}
    {points}
    Step 1: reject line 11 (distance T2 T3)?
    {choices}
    """

  with_tool(
    () => expect conversation(straight_traverse(5, 2, "100.061", 400, 2), "x\nn\nb\nq\n") == """
      {proposal}
      That isn't one of the choices.
      {choices}
      You kept the worst observation, so testing stops here. It distorts the others' residuals.
      {points}
      [f]ixed points, [b]ack, [r]eport, [s]ave and finish, [q]uit?
      {proposal}

      """
  )
}

test "readings that look worse come before suspect points, and both count toward the repeat"
    with scenarios {
  network = """
    fixed P0 513361.4377 6410594.0399
    fixed P1 512309.0801 6411226.6965
    fixed P2 513138.1761 6411047.4243
    point P3 512031.37 6410610.17
    point P4 512470.30 6410383.61
    point P5 512754.91 6410018.25
    distance P0 P3 1328.8241 2
    distance P0 P3 1328.8239 5
    angle P1 P3 P4 324-55-23.8 1
    angle P4 P0 P2 328-26-19.5 5
    distance P4 P1 859.6056 1
    angle P4 P3 P5 204-37-56.4 1
    distance P4 P5 463.4848 2
    angle P4 P2 P5 97-01-44.4 3
    angle P0 P2 P4 282-50-58.8 2
    angle P5 P3 P2 70-57-03.2 2
    angle P5 P0 P2 333-59-21.1 3
    angle P3 P1 P4 93-17-53.7 3
    angle P1 P2 P3 101-58-04.1 3
    distance P1 P3 675.0753 2
    distance P0 P5 836.1073 1
    distance P1 P5 1289.8265 2
    angle P4 P2 P0 31-33-53.2 5
    angle P1 P2 P0 18-48-41.1 5
    distance P4 P2 941.3167 2
    distance P3 P4 494.8176 5
    angle P2 P0 P1 128-25-04.6 2
    angle P1 P2 P5 57-30-14.7 3
    """

  with_tool(() => {
    expect conversation(network, "y\n\nq\ny\n", "--floor 0.7") == """
      Observations: 22  Rejected: 0  Unknowns: 6
      Step 1: reject line 17 (angle P5 P0 P2)?
        Normalized residual -16.43, redundancy 0.998.
        The reading looks 49.3 sec too large.
      {dragged_by("line 20 (distance P1 P3)")}
      {may_be_wrong("P0")}
      {may_be_wrong("P1")}
      [y]es, [n]o, [f]ixed points, [r]eport, [s]ave and finish, [q]uit?
      Your reason, if you know one?
      Observations: 21  Rejected: 1  Unknowns: 6
      Step 2: reject line 26 (distance P3 P4)?
        Normalized residual -6.68, redundancy 0.838.
        The reading looks 36.5 mm too large.
      {dragged_by("line 7 (distance P0 P3)")}
      {dragged_by("line 9 (angle P1 P3 P4)")}
      {dragged_by("line 12 (angle P4 P3 P5)")}
      {dragged_by("line 13 (distance P4 P5)")}
      {dragged_by("line 20 (distance P1 P3)")}
      {dragged_by("line 21 (distance P0 P5)")}
      {dragged_by("line 22 (distance P1 P5)")}
      {dragged_by("line 25 (distance P4 P2)")}
      {may_be_wrong("P0")}
      {may_be_wrong("P1")}
      {may_be_wrong("P2")}
      Step 2: reject line 26 (distance P3 P4)?
      [y]es, [n]o, [f]ixed points, [b]ack, [r]eport, [s]ave and finish, [q]uit?
      Quit without saving 1 rejection? [y/N]

      """

    expect read_file("out.csv") is none
  })
}

test "the saved list has the rejections that stand, with their reasons" with scenarios {
  with_tool(() => {
    expect saved_after(bridge_text(), "y\nwrong prism\ny\n\ns\n")
      == "{header}{first_row(": wrong prism")}{second_row}{finding}\n"
    expect saved_after(bridge_text(), "y\nfirst\nb\ny\nagain\ny\n\nb\nn\ns\n")
      == "{header}{first_row(": again")}"
    expect saved_after(bridge_text(), "s\n") == header
  })
}

test "commands can be typed in full, and a reason is saved as it was typed" with scenarios {
  with_tool(() => {
    note = "Prism at Ødegård was 30 mm off. ".repeat(200).trim()
    expect saved_after(bridge_text(), "yes\n{note}\nyes\n\nback\nno\nreport\nsave\n")
      == "{header}{first_row(": {note}")}"
  })
}

test "a list that's printed in place of a save can't command the terminal" with scenarios {
  with_tool(() => {
    review = start_command("bridge.net out.csv")
    review.type_text("y\n\u{1b}[2Jwind\n")
    expect becomes_true(1s, () => review.stdout().contains("Step 2"))
    write_file("out.csv", "taken")

    review.type_text("s\n")
    expect becomes_true(1s, () => review.stderr().contains("That list wasn't saved"))
    printed = review.stdout()
    expect printed.contains("[2Jwind") and not printed.contains("\u{1b}")
  })
}

test "a blank answer is asked again, and a command can be in capitals" with scenarios {
  with_tool(() => {
    expect conversation(bridge_text(), "\nREPORT\n Yes \nwrong prism\nquit\nno\nsave\n") == """
      {whole}
      {first_proposal}
      [y]es, [n]o, [r]eport, [s]ave and finish, [q]uit?
      {whole}
      {first_proposal}
      Your reason, if you know one?
      {without_one}
      {second_proposal}
      Quit without saving 1 rejection? [y/N]
      {second_proposal}
      Saved 1 rejection.

      """

    expect read_file("out.csv") == "{header}{first_row(": wrong prism")}"
  })
}

test "if the input ends at the question about a reason, that reading isn't rejected"
    with scenarios {
  with_tool(() => {
    expect conversation(bridge_text(), "y\nwrong prism\ny\n") == """
      {whole}
      {first_proposal}
      Your reason, if you know one?
      {without_one}
      {second_proposal}
      Your reason, if you know one?
      Nothing was rejected.
      {second_proposal}
      {header.trim_prefix("\u{feff}")}{first_row(": wrong prism")}
      """

    expect read_file("out.csv") is none
  })
}

test "rejections aren't dropped silently" with scenarios {
  with_tool(() => {
    ended = run_command("bridge.net out.csv", input: "y\n\nq\n")
    expect ended.exit_code == 1
    expect ended.stderr == "blunder-review: the input ended, and nothing was saved\n"

    expect run_command("bridge.net out.csv").exit_code == 1
    expect saved_after(bridge_text(), "q\n") is none
    expect saved_after(bridge_text(), "y\n\nq\ny\n") is none
    expect saved_after(bridge_text(), "y\n\nq\n\ns\n") == "{header}{first_row("")}"
  })
}

test "if the input ends, the rejections are printed" with scenarios {
  with_tool(() => {
    ended = run_command("bridge.net out.csv", input: "y\nwrong prism\n{each("", "y\n", "q\n")}")
    expect ended.exit_code == 1 and ended.stdout.ends_with(first_row(": wrong prism"))
  })
}

test "only a yes to quitting drops the rejections" with scenarios {
  with_tool(() => {
    for answer in ["y", "yes", " Y ", "YES"] {
      expect saved_after(bridge_text(), "y\n\nq\n{answer}\ns\n") is none
    }

    for answer in ["n", "no", "N", " ", "q", "s", "yep", "ye", "y n"] {
      expect saved_after(bridge_text(), "y\n\nq\n{answer}\ns\n") == "{header}{first_row("")}"
      scenarios.remove_file("out.csv")
    }
  })
}

test "the network is never saved over, and an old list only on request" with scenarios {
  with_tool(() => {
    expect run_command("bridge.net ./bridge.net --replace", input: "s\n")
      == cannot_start("the rejections can't be saved over the network")
    expect read_file("bridge.net") == bridge_text()

    write_file("out.csv", "old")
    expect run_command("bridge.net out.csv", input: "s\n")
      == cannot_start("out.csv exists. To save over it, pass --replace")
    expect read_file("out.csv") == "old"
  })
}

test "a list that has no folder, or is one, is refused at the start" with scenarios {
  with_tool(() => {
    write_file("site.net", taped)
    write_file("kept/old.csv", "old\n")
    options = each("", "--replace")
    for list in ["lists/out.csv", "lists/", "site.net/out.csv"] {
      expect run_command("site.net {list} {options}", input: "q\n")
        == cannot_start("the folder for {list} is missing, or isn't a folder")
    }

    expect run_command("site.net kept {options}", input: "q\n")
      == cannot_start("kept is a folder, and the list needs a file's name")
    expect read_file("kept/old.csv") == "old\n"
    expect run_command("site.net kept/new.csv {options}", input: "s\n").exit_code == 0
  })
}

test "of two reviews that save to one name, the later keeps its work on screen" with scenarios {
  with_tool(() => {
    slow = start_command("bridge.net out.csv")
    slow.type_text("y\nmine\n")
    expect becomes_true(1s, () => slow.stdout().contains("Step 2"))
    expect run_command("bridge.net out.csv", input: "s\n").exit_code == 0

    slow.type_text("s\n")
    expect becomes_true(1s, () => slow.stderr().contains("That list wasn't saved"))
    expect slow.stdout().contains("{first_row(": mine")}") and read_file("out.csv") == header

    scenarios.remove_file("out.csv")
    slow.type_text("s\n")
    expect slow.wait_for_exit(1s) == 0 and read_file("out.csv") == "{header}{first_row(": mine")}"
  })
}

test "whatever fails, the saved list is the old one or the new one" with scenarios {
  with_tool(() => {
    write_file("out.csv", "old")
    check_all_or_nothing("bridge.net out.csv --replace", input: "y\n\ns\n")
  })
}

test "an answer that can't be read ends the review" with scenarios {
  with_tool(() => {
    fault = "error(Stdin.read, {each(1, 3)}, failed(other))"
    check_all_or_nothing("bridge.net out.csv --replace", input: "y\n\ns\n", replay: fault)
  })
}
