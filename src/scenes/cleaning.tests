// Saving the cleaned network with --clean, and the names that it can't have.
import server/scenarios {
  CommandResult, becomes_true, read_file, run_command, start_command, write_file,
}
import ../main { cannot_start, with_tool }
import ../samples

const site = "{samples.disturbed_and_misread}\n"

fn with_site(scene: fn()) {
  with_tool(() => {
    write_file("site.net", site)
    scene()
  })
}

fn with_both_changes(network: Str) -> Text {
  network.replace("fixed C", "point C").replace("distance A P", "# rejected: distance A P")
}

fn expect_both_faults_gone(cleaned: Str) {
  again = run_command("{cleaned} second.csv", input: "q\n")
  expect again.exit_code == 0 and again.stdout.starts_with("""
    Observations: 13  Rejected: 0  Unknowns: 6
    Degrees of freedom: 7  Sum of redundancy numbers: 7.000
    Standard deviation of unit weight: 0.85
    """)

  expect again.stdout.ends_with("""
    Point       East      North
    A      1000.0000  1000.0000  fixed
    B      1620.5000  1085.2500  fixed
    C      1710.4030  1560.9022
    D       905.8000  1480.6000  fixed
    P      1215.3012  1290.7009
    Q      1440.2006  1385.1000

    Testing is complete: no tested observation is above 3.29.
    [f]ixed points, [r]eport, [s]ave and finish, [q]uit?

    """)
}

test "--clean saves the cleaned network too, and adds just one line to the output" with scenarios {
  with_site(() => {
    answers = "f\nC\nkerb relaid\ny\nwrong prism\ns\n"
    plain = run_command("site.net plain.csv", input: answers).stdout
    expect plain.ends_with("Saved 1 rejection and 1 freed point.\n")

    name = each("clean.net", "./clean.net", "Ødegård,1=.net")
    expect run_command("site.net out.csv --clean {name}", input: answers)
      == CommandResult { stdout: "{plain}Saved the cleaned network as {name}.\n" }
    expect read_file("out.csv") == read_file("plain.csv")
    expect read_file(name.trim_prefix("./")) == with_both_changes(site)
    expect read_file("site.net") == site
    expect_both_faults_gone(name)
  })
}

test "the cleaned network keeps the file's layout, and has no trace of an undone step"
    with scenarios {
  network = "\u{feff}distance A P 361.706 3  # taped\r\n\r\n# fixed points\r\n"
    + site.trim_end()
      .replace("distance A P 361.706 3\n", "")
      .replace("fixed C 1710.460 1560.850", "  fixed C 1710.460 1560.850  # fixed in 2019")
      .replace("\n", "\r\n")

  with_tool(() => {
    write_file("site.net", network)
    write_file("final/site.net", "# last week\n")
    answers = "y\n\nb\nf\nC\n\ny\n\nf\nB\n\nb\ns\n"
    ended = run_command("site.net out.csv --clean final/site.net --replace", input: answers)
    expect ended.exit_code == 0
      and ended.stdout.ends_with(
        "Saved 1 rejection and 1 freed point.\nSaved the cleaned network as final/site.net.\n"
      )

    expect read_file("final/site.net") == with_both_changes(network)
    expect_both_faults_gone("final/site.net")
  })
}

test "quitting or the end of the input writes neither file, and no steps give a plain copy"
    with scenarios {
  with_site(() => {
    command = "site.net out.csv --clean clean.net"
    expect run_command(command, input: "y\n\nq\ny\n").exit_code == 0
    expect run_command(command, input: "y\n\n").exit_code == 1
    expect read_file("out.csv") is none and read_file("clean.net") is none

    ended = run_command(command, input: "n\ns\n")
    expect ended.exit_code == 0
      and ended.stdout.ends_with("Saved 0 rejections.\nSaved the cleaned network as clean.net.\n")
    expect read_file("clean.net") == site
  })
}

test "a name that the list can't have is refused for the cleaned network too" with scenarios {
  with_site(() => {
    write_file("kept/old.net", "# last week\n")
    expect run_command("site.net out.csv --clean kept/old.net", input: "s\n")
      == cannot_start("kept/old.net exists. To save over it, pass --replace")

    options = each("", "--replace")
    for (name, message) in [
      ("final/clean.net", "the folder for final/clean.net is missing, or isn't a folder"),
      ("final/", "the folder for final/ is missing, or isn't a folder"),
      ("site.net/clean.net", "the folder for site.net/clean.net is missing, or isn't a folder"),
      ("kept", "kept is a folder, and the cleaned network needs a file's name"),
      (".", ". is a folder, and the cleaned network needs a file's name"),
      ("site.net", "the cleaned network can't be saved over the network"),
      ("./site.net", "the cleaned network can't be saved over the network"),
    ] {
      expect run_command("site.net out.csv --clean {name} {options}", input: "y\n\ns\n")
        == cannot_start(message)
      expect run_command("site.net {name} {options}").exit_code == 2
    }

    expect read_file("out.csv") is none and read_file("kept/old.net") == "# last week\n"
    expect read_file("site.net") == site
  })
}

test "the list's own name is refused for the cleaned network" with scenarios {
  with_site(() => {
    command = "site.net out.csv --clean {each("out.csv", "./out.csv")} {each("", "--replace")}"
    expect run_command(command, input: "s\n")
      == cannot_start("the cleaned network can't be saved over the list")
    expect read_file("out.csv") is none
  })
}

fn after_first_rejection(network: Str) -> Text {
  network.replace("angle Q P C", "# rejected: angle Q P C")
}

test "the cleaned network waits for the list, and is made from the text that was reviewed"
    with scenarios {
  with_site(() => {
    review = start_command("site.net out.csv --clean clean.net")
    review.type_text("y\n\n")
    expect becomes_true(1s, () => review.stdout().contains("Step 2"))
    write_file("site.net", "# edited since\n")
    write_file("out.csv", "taken")

    review.type_text("s\n")
    expect becomes_true(1s, () => review.stderr().contains("That list wasn't saved"))
    expect read_file("clean.net") is none and not review.stdout().contains("Saved")

    scenarios.remove_file("out.csv")
    review.type_text("s\n")
    expect review.wait_for_exit(1s) == 0
    expect read_file("clean.net") == after_first_rejection(site)
  })
}

test "of two reviews that clean to one name, the later saves just its list" with scenarios {
  with_site(() => {
    slow = start_command("site.net out.csv --clean clean.net")
    slow.type_text("y\nmine\n")
    expect becomes_true(1s, () => slow.stdout().contains("Step 2"))
    expect run_command("site.net other.csv --clean clean.net", input: "s\n").exit_code == 0

    slow.type_text("s\n")
    expect slow.wait_for_exit(1s) == 1 and slow.stdout().ends_with("Saved 1 rejection.\n")
    expect slow.stderr()
      == "blunder-review: the cleaned network wasn't saved: \"clean.net\": it already exists\n"
    expect (read_file("out.csv") else "").ends_with(": mine\n")
    expect read_file("clean.net") == site
  })
}

test "whatever fails, each file is whole, and the cleaned network is never ahead of the list"
    with scenarios {
  with_site(() => {
    expect run_command("site.net plain.csv", input: "y\n\ns\n").exit_code == 0
    write_file("out.csv", "old")
    write_file("clean.net", "old")
    ended = simulate(() => {
      run_command("site.net out.csv --clean clean.net --replace", input: "y\n\ns\n")
    })

    has_list = read_file("out.csv") == read_file("plain.csv")
    has_both = has_list and read_file("clean.net") == after_first_rejection(site)
    expect has_list or read_file("out.csv") == "old"
    expect has_both or read_file("clean.net") == "old"
    expect has_both or ended.exit_code != 0
    expect read_file("site.net") == site
  })
}
