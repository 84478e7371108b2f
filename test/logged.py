#!/usr/bin/env python3
"""Answers from the keyboard of a real terminal, while the output goes to a log."""
import os
import pty
import select
import subprocess
import time

NETWORK = os.path.join(os.path.dirname(os.path.abspath(__file__)), "..", "examples", "bridge.net")
QUESTIONS = ("[q]uit?", "know one?", "if any?", "[y/N]")
CTRL_C, CTRL_D = "\x03", "\x04"

# This tee starts late, so the first question is always open by the time that it prints the report.
TEE = "| (trap '' INT; sleep 0.2; tee -i log)"

with open(NETWORK) as bridge, open("site.net", "w") as file:
    file.write(bridge.read().replace("point C     1710      1561", "fixed C 1710.400 1560.900"))


def read_log():
    with open("log", newline="") as file:
        return file.read()


def review(redirection, answers):
    """Types each answer once its question is in the log. Returns the exit code, log and screen."""
    open("log", "w").close()
    pid, terminal = pty.fork()
    if pid == 0:
        command = f'trap : INT; "$PROGRAM" site.net list.csv --replace {redirection}'
        os.execvpe("bash", ["bash", "-o", "pipefail", "-c", command], dict(os.environ, TERM="xterm"))

    screen, deadline = b"", time.monotonic() + 30
    for answered, keys in enumerate(answers):
        while sum(line.endswith(QUESTIONS) for line in read_log().split("\n")[:-1]) <= answered:
            assert time.monotonic() < deadline, f"question {answered + 1} isn't in {read_log()[-300:]!r}"
            if select.select([terminal], [], [], 0.01)[0]:
                screen += os.read(terminal, 65536)
        os.write(terminal, keys.encode())

    try:
        while True:
            assert select.select([terminal], [], [], 30)[0], f"it's still running after {screen[-300:]!r}"
            screen += os.read(terminal, 65536)
    except OSError:  # That's how a terminal says that it has been closed.
        os.close(terminal)
    return os.waitstatus_to_exitcode(os.waitpid(pid, 0)[1]), read_log(), screen.decode()


def piped(answers):
    command = [os.environ["PROGRAM"], "site.net", "list.csv", "--replace"]
    return subprocess.run(command, input="".join(answers), capture_output=True, text=True).stdout


def shown(log, answers):
    """Returns what a screen should get: each line from the margin, and each answer on its own."""
    echoes = iter(answers)
    lines = [line + "\n" + (next(echoes) if line.endswith(QUESTIONS) else "") for line in log.splitlines()]
    return "".join(lines).replace("\n", "\r\n")


answers = ["y\n", "wrong prism\n", "x\n", "f\n", "\n", "q\n", "n\n", "s\n"]
assert review(TEE, answers) == (0, piped(answers), shown(piped(answers), answers))
assert review("> log", answers) == (0, piped(answers), "".join(answers).replace("\n", "\r\n"))
