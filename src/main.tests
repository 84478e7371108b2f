// These tests run the real main on a simulated machine.
import server/scenarios { CommandResult, run_command, write_file }

const bridge: [u8] = embed "../examples/bridge.net"

fn with_tool(scene: fn()) {
  scenarios.run(main, autostart: false, files: [("bridge.net", bridge)], scene)
}

fn cannot_start(message: Str) -> CommandResult {
  CommandResult { exit_code: 2, stderr: "blunder-review: {message}\n" }
}

test "the report uses the critical value and the floor that were given" with scenarios {
  with_tool(() => {
    expect run_command("bridge.net").stdout
      .contains("Critical value: 3.29  Redundancy floor: 0.01\n")
    expect not run_command("bridge.net --critical 12").stdout.contains("WORST")
    expect not run_command("bridge.net --floor 0.9").stdout.contains("WORST")
    expect run_command("bridge.net --floor 0")
      == cannot_start("--floor: has to be at least 0.001, and below 1 (see --help)")
    expect run_command("bridge.net --critical 0")
      == cannot_start("--critical: has to be above 0 (see --help)")
  })
}

test "a file that's missing, has a mistake or can't be adjusted is refused" with scenarios {
  with_tool(() => {
    expect run_command("x.net") == cannot_start("\"x.net\": no such file or folder")

    write_file("x.net", "fixed A 0 0\ndistance A P 5 3\n")
    expect run_command("x.net") == cannot_start("line 2: point P isn't declared")

    write_file("x.net", "fixed A 0 0\nfixed B 9 0\npoint P 3 4\ndistance A P 5 3\n")
    expect run_command("x.net")
      == cannot_start("there are fewer observations (1) than unknowns (2)")
  })
}
