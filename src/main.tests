// These tests run the real main on a simulated machine.
import server/scenarios { CommandResult, run_command, write_file }

const bridge: [u8] = embed "../examples/bridge.net"

fn with_tool(scene: fn()) {
  scenarios.run(main, autostart: false, files: [("bridge.net", bridge)], scene)
}

fn cannot_start(message: Str) -> CommandResult {
  CommandResult { exit_code: 2, stderr: "blunder-review: {message}\n" }
}

test "a network is read" with scenarios {
  with_tool(() => expect run_command("bridge.net").stdout.contains("Observations: 20  Unknowns: 8"))
}

test "a file that's missing or has a mistake is refused" with scenarios {
  with_tool(() => {
    expect run_command("x.net") == cannot_start("\"x.net\": no such file or folder")

    write_file("x.net", "fixed A 0 0\ndistance A P 5 3\n")
    expect run_command("x.net") == cannot_start("line 2: point P isn't declared")
  })
}
