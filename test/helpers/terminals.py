"""Runs a command on a real terminal, types at it and reads its screen."""
import os
import pty
import select

CTRL_C, CTRL_D = "\x03", "\x04"
PATIENCE = 30  # Seconds to wait for what's expected, before a test fails.


class Terminal:
    def __init__(self, command, **variables):
        self.screen = b""  # All that has been read so far.
        self._seen = 0  # Where in that the last text that was waited for ends.
        self._pid, self._file = pty.fork()
        if self._pid == 0:
            os.execvpe(command[0], command, dict(os.environ, **variables))

    def type(self, keys):
        os.write(self._file, keys.encode())

    def read(self, seconds):
        """Adds to `screen`, and returns False if nothing came in that time."""
        is_ready = bool(select.select([self._file], [], [], seconds)[0])
        if is_ready:
            self.screen += os.read(self._file, 65536)
        return is_ready

    def wait_for(self, text):
        """Reads until the screen has this text, after the last one that was waited for."""
        expected = text.encode()
        while expected not in self.screen[self._seen:]:
            assert self.read(PATIENCE), f"no {text!r} in {self.screen[self._seen:]!r}"
        self._seen = self.screen.index(expected, self._seen) + len(expected)

    def wait_for_exit(self):
        """Reads the rest of the screen, and returns the command's exit code."""
        try:
            while True:
                assert self.read(PATIENCE), f"it's still running after {self.screen[-300:]!r}"
        except OSError:  # That's how a terminal says that it has been closed.
            os.close(self._file)
        return os.waitstatus_to_exitcode(os.waitpid(self._pid, 0)[1])
