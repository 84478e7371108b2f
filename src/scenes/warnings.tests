// The warnings beside a proposal, and naming the proposal again after many of them.
import csv
import server/scenarios { read_file }
import ../main { conversation, saved_after, with_tool }
import ../samples { bridge_text }

// Returns the lines that begin each step or follow its "The reading looks…", for this network.
fn warnings_for(network: Str, answers: Str = "q\n", options: Str = "") -> List<Text> {
  conversation(network, answers, options)
    .lines()
    .filter(line => line.starts_with("Step ") or line.starts_with("  "))
    .filter(line => not line.starts_with("  Normalized") and not line.starts_with("  The reading"))
    .map(line => copy line)
}

fn may_be_wrong(name: Str) -> Text { "  Fixed point {name} may be wrong. Type f to see its test." }

fn dragged_by(cited: Str) -> Text {
  "  It may be dragged by {cited}, which is untested but looks worse."
}

test "observations that the test can't tell apart are named" with scenarios {
  with_tool(() => {
    network = "{bridge_text()}distance M C 199.532 3\n"
    printed = conversation(network, "")
    expect printed.count("The test can't tell it from") == 1
    expect printed.contains("line 34 (distance C M)") and printed.contains("line 36 (distance M C)")
  })
}

test "a reading under the floor is named if the test can't tell it from the proposal"
    with scenarios {
  with_tool(() => {
    // The instrument's reading is 100 mm too long. The tape's is right, and is all that checks it.
    network = """
      fixed A 0 0
      fixed B 0 100
      point P 50 0
      angle A B P 90-00-00 2
      distance A P 50.100 1
      distance A P 50.000 10
      """

    printed = conversation(network, "")
    expect printed.contains("Step 1: reject line 6 (distance A P)?")
    expect printed.contains("The test can't tell it from line 5 (distance A P).")
  })
}

const traverse = """
  fixed A 1000 1000
  fixed B 1000 1210
  point C 1110 1430
  point D 1250 1500
  fixed E 1450 1430
  fixed F 1620 1240
  angle B A C 206-33-54.2 10
  angle C B D 216-52-11.6 10
  angle D C E 225-51-18.4 10
  angle E D F 208-53-23.2 10
  distance B C 245.967 5
  distance C D 156.525 5
  distance D E 211.896 5
  """

test "an angle that's 180° out is named, and yes still rejects the proposal" with scenarios {
  with_tool(() => {
    network = traverse.replace("225-51-18.4", "45-51-18.4")
    expect conversation(network, "q\n") == """
      Observations: 7  Rejected: 0  Unknowns: 4
      Step 1: reject line 10 (angle E D F)?
        Normalized residual 28362.55, redundancy 0.676.
        The reading looks 344868.4 sec too small.
        Check line 9 (angle D C E) first: it's far from the file's coordinates.
      [y]es, [n]o, [f]ixed points, [r]eport, [s]ave and finish, [q]uit?

      """

    rows = csv.rows(saved_after(network, "y\n\ns\n") else "", ',')
    expect rows.map(row => copy row[1]) == ["line", "10"]
  })
}

test "a distance that's booked in feet is named whenever the proposal shows" with scenarios {
  network = """
    fixed A 1000 1000
    fixed B 1000 1280
    point C 1200 1480
    point D 1210 1700
    fixed E 1200 1900
    fixed F 1100 2000
    angle B A C 225-00-00.0 10
    angle C B D 137-36-09.2 10
    angle D C E 174-32-06.1 10
    angle E D F 137-51-44.7 10
    distance B C 282.843 5
    distance C D 220.227 5
    distance D E 656.988 5
    """

  shown: List<Text> = [
    "Step 1: reject line 12 (distance C D)?",
    "  Check line 13 (distance D E) first: it's far from the file's coordinates.",
    may_be_wrong("B"),
    may_be_wrong("E"),
  ]

  with_tool(() => {
    expect warnings_for(network, "r\nq\n") == shown + shown
    expect warnings_for(network, "n\nb\nq\n") == shown + shown[2..] + shown
  })
}

test "a gross blunder isn't named when it's the proposal, or once it's rejected" with scenarios {
  network = traverse.replace("206-33", "207-33").replace("216-52", "246-52")
  with_tool(
    () => expect warnings_for(network, "y\nbooking slip\ns\n") == [
      "Step 1: reject line 8 (angle C B D)?",
      "Step 2: reject line 7 (angle B A C)?",
      may_be_wrong("B"),
      may_be_wrong("E"),
    ]
  )
}

test "rough coordinates set off no warning beside a small blunder" with scenarios {
  network = traverse.replace("1110 1430", "1170 1380").replace("208-53", "208-56")
  with_tool(() => expect warnings_for(network) == ["Step 1: reject line 10 (angle E D F)?"])
}

test "an untested reading that looks worse is named, and yes still rejects the proposal"
    with scenarios {
  with_tool(() => {
    expect conversation(samples.taped, "q\n") == """
      Observations: 4  Rejected: 0  Unknowns: 2
      Step 1: reject line 6 (distance A P)?
        Normalized residual 6.50, redundancy 0.996.
        The reading looks 97.7 mm too small.
        It may be dragged by line 5 (distance A P), which is untested but looks worse.
      [y]es, [n]o, [r]eport, [s]ave and finish, [q]uit?

      """

    rows = csv.rows(saved_after(samples.taped, "y\n\ns\n") else "", ',')
    expect rows.map(row => copy row[1]) == ["line", "6"]
  })
}

test "each worse reading under the engineer's floor is named, in the file's order" with scenarios {
  with_tool(
    () => expect warnings_for(bridge_text(), options: "--floor 0.7") == [
      "Step 1: reject line 26 (angle B E C)?",
      dragged_by("line 16 (distance B D)"),
      dragged_by("line 17 (distance B E)"),
      dragged_by("line 31 (angle E D A)"),
    ]
  )
}

test "the warnings come in order, and a reading that's named already is still to be checked"
    with scenarios {
  network = samples.taped.replace("50.100", "164.042").replace("49.997 20", "50.002 15")
  with_tool(
    () => expect warnings_for(network) == [
      "Step 1: reject line 6 (distance A P)?",
      "  The test can't tell it from line 7 (distance P A).",
      dragged_by("line 5 (distance A P)"),
      "  Check line 5 (distance A P) first: it's far from the file's coordinates.",
    ]
  )
}

// Returns a straight traverse of 100 m legs, whose distances the test can't tell apart. The one
// from station `bad` reads `metres`, and a rough check of it breaks the tie. Each backsight adds a
// fixed point, beyond the start and then the end, which lets that end be tested.
fn straight_traverse(
  legs: Int,
  bad: Int,
  metres: Str,
  rough_sigma: Int,
  backsights: Int = 0,
) -> Text {
  var text = ""
  for i in 0..=legs {
    text.add("{if i == 0 or i == legs { "fixed" } else { "point" }} T{i} {100 * i} 0\n")
  }

  for point in ["A -200", "B {100 * legs + 200}"][..backsights] { text.add("fixed {point} 0\n") }
  for i in 0..legs {
    text.add("distance T{i} T{i + 1} {if i == bad { metres } else { "100.000" }} 3\n")
  }

  for i in 1..legs { text.add("angle T{i} T{i - 1} T{i + 1} 180-00-00 2\n") }
  for ends in ["T0 A T1", "T{legs} T{legs - 1} B"][..backsights] {
    text.add("angle {ends} 180-00-00 2\n")
  }

  "{text}# A rough check of one leg.\ndistance T{bad} T{bad + 1} 100.0 {rough_sigma}\n"
}

// Returns the warnings for such a traverse's other legs. Its first distance is on `first_line`.
fn other_legs(legs: Int, bad: Int, first_line: Int) -> Text {
  List
    .filled_by(legs, i => i)
    .filter(i => i != bad)
    .map(i => "  The test can't tell it from line {first_line + i} (distance T{i} T{i + 1}).")
    .join("\n")
}

test "the proposal is named again after 24 warnings" with scenarios {
  network = straight_traverse(legs: 25, bad: 10, metres: "100.102", rough_sigma: 700)
  with_tool(
    () => expect conversation(network, "q\n") == """
      Observations: 50  Rejected: 0  Unknowns: 48
      Step 1: reject line 37 (distance T10 T11)?
        Normalized residual -6.80, redundancy 0.040.
        The reading looks 102.0 mm too large.
      {other_legs(25, 10, 27)}
      Step 1: reject line 37 (distance T10 T11)?
      [y]es, [n]o, [r]eport, [s]ave and finish, [q]uit?

      """
  )
}

test "the proposal isn't named again after five warnings" with scenarios {
  network = straight_traverse(legs: 6, bad: 2, metres: "100.061", rough_sigma: 400)
  with_tool(
    () => expect conversation(network, "q\n") == """
      Observations: 12  Rejected: 0  Unknowns: 10
      Step 1: reject line 10 (distance T2 T3)?
        Normalized residual -8.30, redundancy 0.167.
        The reading looks 61.0 mm too large.
      {other_legs(6, 2, 8)}
      [y]es, [n]o, [r]eport, [s]ave and finish, [q]uit?

      """
  )
}

test "the proposal is named again after six warnings, each time that it's shown" with scenarios {
  rejection = """
    Observations: 14  Rejected: 0  Unknowns: 12
    Step 1: reject line 11 (distance T2 T3)?
      Normalized residual -7.69, redundancy 0.143.
      The reading looks 61.0 mm too large.
    {other_legs(7, 2, 9)}
    Step 1: reject line 11 (distance T2 T3)?
    [y]es, [n]o, [r]eport, [s]ave and finish, [q]uit?
    Your reason, if you know one?
    Observations: 13  Rejected: 1  Unknowns: 12
    Testing is complete: no tested observation is above 3.29.
    Too little redundancy to test: 12 of 13.
    [b]ack, [r]eport, [s]ave and finish, [q]uit?

    """

  network = straight_traverse(legs: 7, bad: 2, metres: "100.061", rough_sigma: 400)
  with_tool(() => {
    expect conversation(network, "y\nwrong prism\nb\ny\n\ns\n")
      == "{rejection}{rejection}Saved 1 rejection.\n"
  })
}

test "the proposal is named again after points' warnings too, but not after a typo or a no"
    with scenarios {
  points = "{may_be_wrong("T0")}\n{may_be_wrong("T5")}"
  choices = "[y]es, [n]o, [f]ixed points, [r]eport, [s]ave and finish, [q]uit?"
  proposal = """
    Observations: 12  Rejected: 0  Unknowns: 8
    Step 1: reject line 11 (distance T2 T3)?
      Normalized residual -9.09, redundancy 0.200.
      The reading looks 61.0 mm too large.
    {other_legs(5, 2, 9)}
    {points}
    Step 1: reject line 11 (distance T2 T3)?
    {choices}
    """

  network = straight_traverse(legs: 5, bad: 2, metres: "100.061", rough_sigma: 400, backsights: 2)
  with_tool(
    () => expect conversation(network, "x\nn\nb\nq\n") == """
      {proposal}
      That isn't one of the choices.
      {choices}
      You kept the worst observation, so testing stops here. It distorts the others' residuals.
      {points}
      [f]ixed points, [b]ack, [r]eport, [s]ave and finish, [q]uit?
      {proposal}

      """
  )
}

test "worse readings come before suspect points, and after 11 the proposal is named again"
    with scenarios {
  network = """
    fixed P0 513361.4377 6410594.0399
    fixed P1 512309.0801 6411226.6965
    fixed P2 513138.1761 6411047.4243
    point P3 512031.37 6410610.17
    point P4 512470.30 6410383.61
    point P5 512754.91 6410018.25
    distance P0 P3 1328.8241 2
    distance P0 P3 1328.8239 5
    angle P1 P3 P4 324-55-23.8 1
    angle P4 P0 P2 328-26-19.5 5
    distance P4 P1 859.6056 1
    angle P4 P3 P5 204-37-56.4 1
    distance P4 P5 463.4848 2
    angle P4 P2 P5 97-01-44.4 3
    angle P0 P2 P4 282-50-58.8 2
    angle P5 P3 P2 70-57-03.2 2
    angle P5 P0 P2 333-59-21.1 3
    angle P3 P1 P4 93-17-53.7 3
    angle P1 P2 P3 101-58-04.1 3
    distance P1 P3 675.0753 2
    distance P0 P5 836.1073 1
    distance P1 P5 1289.8265 2
    angle P4 P2 P0 31-33-53.2 5
    angle P1 P2 P0 18-48-41.1 5
    distance P4 P2 941.3167 2
    distance P3 P4 494.8176 5
    angle P2 P0 P1 128-25-04.6 2
    angle P1 P2 P5 57-30-14.7 3
    """

  with_tool(() => {
    expect conversation(network, "y\n\nq\ny\n", "--floor 0.7") == """
      Observations: 22  Rejected: 0  Unknowns: 6
      Step 1: reject line 17 (angle P5 P0 P2)?
        Normalized residual -16.43, redundancy 0.998.
        The reading looks 49.3 sec too large.
      {dragged_by("line 20 (distance P1 P3)")}
      {may_be_wrong("P0")}
      {may_be_wrong("P1")}
      [y]es, [n]o, [f]ixed points, [r]eport, [s]ave and finish, [q]uit?
      Your reason, if you know one?
      Observations: 21  Rejected: 1  Unknowns: 6
      Step 2: reject line 26 (distance P3 P4)?
        Normalized residual -6.68, redundancy 0.838.
        The reading looks 36.5 mm too large.
      {dragged_by("line 7 (distance P0 P3)")}
      {dragged_by("line 9 (angle P1 P3 P4)")}
      {dragged_by("line 12 (angle P4 P3 P5)")}
      {dragged_by("line 13 (distance P4 P5)")}
      {dragged_by("line 20 (distance P1 P3)")}
      {dragged_by("line 21 (distance P0 P5)")}
      {dragged_by("line 22 (distance P1 P5)")}
      {dragged_by("line 25 (distance P4 P2)")}
      {may_be_wrong("P0")}
      {may_be_wrong("P1")}
      {may_be_wrong("P2")}
      Step 2: reject line 26 (distance P3 P4)?
      [y]es, [n]o, [f]ixed points, [b]ack, [r]eport, [s]ave and finish, [q]uit?
      Quit without saving 1 rejection? [y/N]

      """

    expect read_file("out.csv") is none
  })
}
