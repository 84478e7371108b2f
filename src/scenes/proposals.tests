// Confirming, declining and undoing a rejection, and the verdict when there's none to propose.
import server/scenarios { read_file }
import ../main { conversation, with_tool }
import ../samples { bridge_text }
import ./bridge {
  finding, first_proposal, first_row, header, second_proposal, second_row, whole, without_one,
}

test "each rejection is confirmed, and followed by a new report" with scenarios {
  with_tool(
    () => expect conversation(bridge_text(), "y\nwrong prism\n YES \n\n") == """
      {whole}
      {first_proposal}
      Your reason, if you know one?
      {without_one}
      {second_proposal}
      Your reason, if you know one?
      Observations: 18  Rejected: 2  Unknowns: 8
      Testing is complete: no tested observation is above 3.29.
      Too little redundancy to test: 2 of 18.
      [b]ack, [r]eport, [s]ave and finish, [q]uit?
      {header.trim_prefix("\u{feff}")}{first_row(": wrong prism")}{second_row}{finding}

      """
  )
}

test "a blank answer is asked again, and a command can be in capitals" with scenarios {
  with_tool(() => {
    expect conversation(bridge_text(), "\nREPORT\n Yes \nwrong prism\nquit\nno\nsave\n") == """
      {whole}
      {first_proposal}
      [y]es, [n]o, [r]eport, [s]ave and finish, [q]uit?
      {whole}
      {first_proposal}
      Your reason, if you know one?
      {without_one}
      {second_proposal}
      Quit without saving 1 rejection? [y/N]
      {second_proposal}
      Saved 1 rejection.

      """

    expect read_file("out.csv") == "{header}{first_row(": wrong prism")}"
  })
}

test "if the input ends at the question about a reason, that reading isn't rejected"
    with scenarios {
  with_tool(() => {
    expect conversation(bridge_text(), "y\nwrong prism\ny\n") == """
      {whole}
      {first_proposal}
      Your reason, if you know one?
      {without_one}
      {second_proposal}
      Your reason, if you know one?
      Nothing was rejected.
      {second_proposal}
      {header.trim_prefix("\u{feff}")}{first_row(": wrong prism")}
      """

    expect read_file("out.csv") is none
  })
}

fn completed(critical: Str, untested: Int) -> Text {
  """
    {whole}
    Testing is complete: no tested observation is above {critical}.
    Too little redundancy to test: {untested} of 20.
    [r]eport, [s]ave and finish, [q]uit?

    """
}

test "the verdict has the critical value that was given, and counts all under the floor"
    with scenarios {
  with_tool(() => {
    expect conversation(bridge_text(), "", "--critical 12.5") == completed("12.5", 2)

    // The worst observation, at -11.87, is among the nine that this floor hides.
    expect conversation(bridge_text(), "", "--critical 10 --floor 0.6") == completed("10", 9)
    expect conversation(bridge_text(), "", "--floor 0.95") == completed("3.29", 20)
  })
}

test "the verdict has no warning if every observation was tested" with scenarios {
  with_tool(() => {
    network = "fixed A 0 0\nfixed B 100 0\ndistance A B 100.006 3\n"
    expect conversation(network, "", "--critical 2.5") == """
      Observations: 1  Rejected: 0  Unknowns: 0
      Testing is complete: no tested observation is above 2.5.
      [r]eport, [s]ave and finish, [q]uit?

      """
  })
}

test "going back undoes a decline, and then a rejection" with scenarios {
  with_tool(
    () => expect conversation(bridge_text(), "y\n\nn\nb\nb\n") == """
      {whole}
      {first_proposal}
      Your reason, if you know one?
      {without_one}
      {second_proposal}
      You kept the worst observation, so testing stops here. It distorts the others' residuals.
      [b]ack, [r]eport, [s]ave and finish, [q]uit?
      {without_one}
      {second_proposal}
      {whole}
      {first_proposal}

      """
  )
}

test "nothing but a finished yes rejects an observation" with scenarios {
  with_tool(() => {
    for answers in ["\n\n", "yep\n\n", "b\n\n", "n\ny\n\n", "y\n"] {
      expect not conversation(bridge_text(), answers).contains("Rejected: 1")
    }
  })
}

test "a refused step is explained, and the review goes on" with scenarios {
  with_tool(() => {
    printed = conversation(samples.held_by_a_blunder, "y\n\nr\n")
    expect printed.contains("Refused. Without it, the adjustment doesn't converge")
    expect printed.count("Observations: 5  Rejected: 0") == 2
  })
}

test "after a refused rejection, the same reading is proposed and the list is empty"
    with scenarios {
  network = """
    fixed A 0 0
    fixed B 100 0
    fixed C 50 100
    point P 50 2
    distance A P 49.998 3
    distance P A 49.996 3
    distance B P 49.997 3
    distance P B 49.999 3
    distance C P 98.000 100
    """

  proposal = """
    Step 1: reject line 9 (distance C P)?
      Normalized residual 13.00, redundancy 0.626.
      The reading looks 1643.4 mm too small.
    [y]es, [n]o, [f]ixed points, [r]eport, [s]ave and finish, [q]uit?
    """

  cause = "line 6 (distance P A) fits the file's coordinates worst"
  with_tool(() => {
    expect conversation(network, "y\nwrong prism\ns\n") == """
      Observations: 5  Rejected: 0  Unknowns: 2
      {proposal}
      Your reason, if you know one?
      Refused. Without it, the adjustment doesn't converge, and {cause}.
      {proposal}
      Saved 0 rejections.

      """

    expect read_file("out.csv") == header
  })
}

const tied: [u8] = embed "../../test/tied.net"

test "a bad long line across a small network is found" with scenarios {
  with_tool(
    () => expect conversation(tied.utf8_lossy(), "y\n\ns\n") == """
      Observations: 61  Rejected: 0  Unknowns: 46
      Step 1: reject line 84 (distance P1_1 P4_2)?
        Normalized residual -13.94, redundancy 0.823.
        The reading looks 76.8 mm too large.
      [y]es, [n]o, [r]eport, [s]ave and finish, [q]uit?
      Your reason, if you know one?
      Observations: 60  Rejected: 1  Unknowns: 46
      Testing is complete: no tested observation is above 3.29.
      Too little redundancy to test: 1 of 60.
      [b]ack, [r]eport, [s]ave and finish, [q]uit?
      Saved 1 rejection.

      """
  )
}
