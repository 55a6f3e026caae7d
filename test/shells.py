#!/usr/bin/env python3
"""A pause never makes a real shell go on to its next command."""
import atexit
import contextlib
import fcntl
import os
import pty
import re
import shutil
import signal
import subprocess
import termios
import time

from harness import MEMORY, PROGRAM, alias, is_stopped, report, start, wait_until, watching

CP = alias(shutil.which("cp"), "cp")


def typed(shell, line):
    master, slave = pty.openpty()
    start([shell, "-i"], stdin=slave, stdout=slave, stderr=slave, start_new_session=True,
          preexec_fn=lambda: fcntl.ioctl(0, termios.TIOCSCTTY, 0))
    os.write(master, f"{line}\n".encode())


def script_without_terminal(shell, line):
    start([shell, "-c", line], stdout=subprocess.DEVNULL, stderr=subprocess.DEVNULL,
          start_new_session=True)


class Copy:
    """A cp that goes on for as long as it's fed. The command after it leaves a file."""

    def __init__(self, number, shell, run, form):
        self.name = f"{shell}, {run.__name__}: {form}"
        self.source, self.went_on = f"{MEMORY}/{number}", f"went-on.{number}"
        self.was_paused = False
        os.mkfifo(self.source)
        self.feed = os.open(self.source, os.O_RDWR | os.O_NONBLOCK)
        run(shell, form.replace("COPY", f"{CP} {self.source} /dev/null") + f"; : >{self.went_on}")

    def find(self, listing):
        found = re.search(rf"^ *(\d+) .* {self.source} ", listing, re.M)
        self.pid = found and int(found[1])
        return self.pid

    def is_left_alone(self, page):
        return re.search(rf"^ *{self.pid} +foreground", page, re.M)

    def has_set_off_its_shell(self):
        return os.path.exists(self.went_on)

    def parent(self):
        with open(f"/proc/{self.pid}/status") as file:
            return int(re.search(r"PPid:\s+(\d+)", file.read())[1])

    def end(self):
        with contextlib.suppress(FileNotFoundError, ProcessLookupError):
            parent = self.parent()
            os.kill(self.pid, signal.SIGKILL)
            if is_stopped(parent):
                os.kill(parent, signal.SIGCONT)


cases = [
    ("dash", typed, "COPY & wait"),
    ("bash", typed, "answer=$(exec COPY >/dev/null)"),
    ("bash", typed, "script -qc 'exec COPY' /dev/null"),
    ("bash", script_without_terminal, "set -m; COPY"),
]
copies = [Copy(number, *case) for number, case in enumerate(cases)]


def have_all_begun():
    listing = subprocess.check_output([PROGRAM, "--list", *watching(CP)], text=True)
    return all(copy.find(listing) for copy in copies)


def is_each_paused_or_left_alone():
    page = report()
    for copy in copies:
        with contextlib.suppress(BlockingIOError):
            os.write(copy.feed, bytes(65_536))
        with contextlib.suppress(FileNotFoundError, ProcessLookupError):
            copy.was_paused |= is_stopped(copy.pid)

    return all(copy.was_paused or copy.is_left_alone(page) or copy.has_set_off_its_shell()
               for copy in copies)


wait_until(have_all_begun, "every copy has begun")
for copy in copies:
    atexit.register(copy.end)

# They're all on one drive, so the first trial pauses every one that may be paused.
with open("report", "w") as output:
    turns = start([PROGRAM, *watching(CP), "--turn", "6s"], stdout=output)
wait_until(is_each_paused_or_left_alone, "each copy has been paused or is left alone")
time.sleep(0.5)
turns.terminate()
turns.wait(10)

harmed = [copy.name for copy in copies if copy.has_set_off_its_shell()]
assert not harmed, "\n".join(["these went on to their next command:", *harmed])
