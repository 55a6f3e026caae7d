"""Helpers for the scripts that type copies into real shells."""
import contextlib
import fcntl
import os
import pty
import select
import signal
import termios

from feeding import SLEEP, Line, expect_of_each, feed_until_each, finish
from harness import start

# The shells inherit these.
for inherited in (signal.SIGHUP, signal.SIGINT, signal.SIGQUIT, signal.SIGTSTP):
    signal.signal(inherited, signal.SIG_DFL)


def open_terminal(shell):
    master, slave = pty.openpty()
    start([*shell.split(), "-i"], stdin=slave, stdout=slave, stderr=slave, start_new_session=True,
          preexec_fn=lambda: fcntl.ioctl(0, termios.TIOCSCTTY, 0))
    os.close(slave)
    return master


def typed(shell, line):
    os.write(open_terminal(shell), f"{line}\n".encode())


class Case(Line):
    """A line that's typed in a shell. SLEEP in it lasts until end_sleeps."""

    def __init__(self, shell, line, terminal=None):
        super().__init__(f"{shell}: {line}", line)
        self.screen = b""
        self.terminal = terminal or open_terminal(shell)
        self.type(self.text)

    def then(self, line):
        """Types another case in the same terminal."""
        return Case(self.name, line, self.terminal)

    def type(self, line):
        self.press(line.replace("SLEEP", f"{SLEEP} 200") + "\n")

    def press(self, key):
        os.write(self.terminal, key.encode())

    def shown(self):
        with contextlib.suppress(OSError):
            while select.select([self.terminal], [], [], 0)[0]:
                self.screen += os.read(self.terminal, 65536)
        return self.screen.decode(errors="replace")


def cases_of(*lines, kind=Case):
    """Types each line in bash and in dash. SH in it is that same shell."""
    return [kind(shell, line.replace("SH", shell)) for shell in ("bash", "dash") for line in lines]


def finish_unnoticed(cases):
    """Expects each line's STATUS to wait for its copies and to be 0, with no word of a stop."""
    expect_of_each(cases, lambda case: not case.has_left_mark(), "these went on too soon:")
    finish(cases)
    feed_until_each(cases, lambda case, _: case.status() == "0", "each status is 0")
    expect_of_each(cases, lambda case: "Stopped" not in case.shown(), "these shells noticed:")
