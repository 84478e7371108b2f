// Saving the list, the names that it can't have, and every way to end without saving it.
import server/scenarios {
  becomes_true, check_all_or_nothing, read_file, run_command, start_command, write_file,
}
import ../main { cannot_start, saved_after, with_tool }
import ../samples { bridge_text }
import ./bridge { finding, first_row, header, second_row }

test "the saved list has the rejections that stand, with their reasons" with scenarios {
  with_tool(() => {
    expect saved_after(bridge_text(), "y\nwrong prism\ny\n\ns\n")
      == "{header}{first_row(": wrong prism")}{second_row}{finding}\n"
    expect saved_after(bridge_text(), "y\nfirst\nb\ny\nagain\ny\n\nb\nn\ns\n")
      == "{header}{first_row(": again")}"
    expect saved_after(bridge_text(), "s\n") == header
  })
}

test "commands can be typed in full, and a reason is saved as it was typed" with scenarios {
  with_tool(() => {
    note = "Prism at Ødegård was 30 mm off. ".repeat(200).trim()
    expect saved_after(bridge_text(), "yes\n{note}\nyes\n\nback\nno\nreport\nsave\n")
      == "{header}{first_row(": {note}")}"
  })
}

test "a list that's printed in place of a save can't command the terminal" with scenarios {
  with_tool(() => {
    review = start_command("bridge.net out.csv")
    review.type_text("y\n\u{1b}[2Jwind\n")
    expect becomes_true(1s, () => review.stdout().contains("Step 2"))
    write_file("out.csv", "taken")

    review.type_text("s\n")
    expect becomes_true(1s, () => review.stderr().contains("That list wasn't saved"))
    printed = review.stdout()
    expect printed.contains("[2Jwind") and not printed.contains("\u{1b}")
  })
}

test "rejections aren't dropped silently" with scenarios {
  with_tool(() => {
    ended = run_command("bridge.net out.csv", input: "y\n\nq\n")
    expect ended.exit_code == 1
    expect ended.stderr == "blunder-review: the input ended, and nothing was saved\n"

    expect run_command("bridge.net out.csv").exit_code == 1
    expect saved_after(bridge_text(), "q\n") is none
    expect saved_after(bridge_text(), "y\n\nq\ny\n") is none
    expect saved_after(bridge_text(), "y\n\nq\n\ns\n") == "{header}{first_row("")}"
  })
}

test "if the input ends, the rejections are printed" with scenarios {
  with_tool(() => {
    ended = run_command("bridge.net out.csv", input: "y\nwrong prism\n{each("", "y\n", "q\n")}")
    expect ended.exit_code == 1 and ended.stdout.ends_with(first_row(": wrong prism"))
  })
}

test "only a yes to quitting drops the rejections" with scenarios {
  with_tool(() => {
    for answer in ["y", "yes", " Y ", "YES"] {
      expect saved_after(bridge_text(), "y\n\nq\n{answer}\ns\n") is none
    }

    for answer in ["n", "no", "N", " ", "q", "s", "yep", "ye", "y n"] {
      expect saved_after(bridge_text(), "y\n\nq\n{answer}\ns\n") == "{header}{first_row("")}"
      scenarios.remove_file("out.csv")
    }
  })
}

test "the network is never saved over, and an old list only on request" with scenarios {
  with_tool(() => {
    expect run_command("bridge.net ./bridge.net --replace", input: "s\n")
      == cannot_start("the rejections can't be saved over the network")
    expect read_file("bridge.net") == bridge_text()

    write_file("out.csv", "old")
    expect run_command("bridge.net out.csv", input: "s\n")
      == cannot_start("out.csv exists. To save over it, pass --replace")
    expect read_file("out.csv") == "old"
  })
}

test "a list that has no folder, or is one, is refused at the start" with scenarios {
  with_tool(() => {
    write_file("site.net", samples.taped)
    write_file("kept/old.csv", "old\n")
    options = each("", "--replace")
    for list in ["lists/out.csv", "lists/", "site.net/out.csv"] {
      expect run_command("site.net {list} {options}", input: "q\n")
        == cannot_start("the folder for {list} is missing, or isn't a folder")
    }

    expect run_command("site.net kept {options}", input: "q\n")
      == cannot_start("kept is a folder, and the list needs a file's name")
    expect read_file("kept/old.csv") == "old\n"
    expect run_command("site.net kept/new.csv {options}", input: "s\n").exit_code == 0
  })
}

test "of two reviews that save to one name, the later keeps its work on screen" with scenarios {
  with_tool(() => {
    slow = start_command("bridge.net out.csv")
    slow.type_text("y\nmine\n")
    expect becomes_true(1s, () => slow.stdout().contains("Step 2"))
    expect run_command("bridge.net out.csv", input: "s\n").exit_code == 0

    slow.type_text("s\n")
    expect becomes_true(1s, () => slow.stderr().contains("That list wasn't saved"))
    expect slow.stdout().contains("{first_row(": mine")}") and read_file("out.csv") == header

    scenarios.remove_file("out.csv")
    slow.type_text("s\n")
    expect slow.wait_for_exit(1s) == 0 and read_file("out.csv") == "{header}{first_row(": mine")}"
  })
}

test "whatever fails, the saved list is the old one or the new one" with scenarios {
  with_tool(() => {
    write_file("out.csv", "old")
    check_all_or_nothing("bridge.net out.csv --replace", input: "y\n\ns\n")
  })
}

test "an answer that can't be read ends the review" with scenarios {
  with_tool(() => {
    fault = "error(Stdin.read, {each(1, 3)}, failed(other))"
    check_all_or_nothing("bridge.net out.csv --replace", input: "y\n\ns\n", replay: fault)
  })
}
