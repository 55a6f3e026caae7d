#!/usr/bin/env python3
"""A copy is left alone just when a pause would set off the real shell that started it."""
import atexit
import contextlib
import os
import re
import shlex
import signal
import subprocess
import time

from harness import DD, MEMORY, end_turns, listed, report, start, start_turns, wait_until, watching
from processes import is_there_and_stopped, stat
from terminals import typed


def script_in_foreground(shell, line):
    typed("bash", shlex.join([shell, "-c", line]))


def script_in_background(shell, line):
    typed("bash", shlex.join([shell, "-c", line]) + " </dev/null &")


def script_without_terminal(shell, line):
    start([shell, "-c", line], stdout=subprocess.DEVNULL, stderr=subprocess.DEVNULL,
          start_new_session=True)


def kill(process):
    with contextlib.suppress(ProcessLookupError):
        signal.pidfd_send_signal(process, signal.SIGKILL)


class Copy:
    """A dd that goes on for as long as it's fed. The command after it leaves a file."""

    def __init__(self, number, shell, run, form):
        self.name = f"{shell}, {run.__name__}: {form}"
        self.source, self.went_on = f"{MEMORY}/{number}", f"went-on.{number}"
        self.was_paused = False
        os.mkfifo(self.source)
        self.feed = os.open(self.source, os.O_RDWR | os.O_NONBLOCK)
        command = f"{DD} if={self.source} of=/dev/null bs=64k"
        run(shell, form.replace("COPY", command) + f"; : >{self.went_on}")

    def find(self, listing):
        self.pid = next(copy.pid for copy in listing if f" if={self.source} " in copy.command)
        self.parent = stat(self.pid).parent
        for pid in (self.pid, self.parent):
            atexit.register(kill, os.pidfd_open(pid))

    def is_left_alone(self, page):
        return re.search(rf"^ *{self.pid} +foreground", page, re.M)

    def has_set_off_its_shell(self):
        return os.path.exists(self.went_on) or is_there_and_stopped(self.parent)


FORMS = ["COPY", "COPY & wait", "COPY & wait $!", "(COPY; :)", "(COPY & wait)", "timeout 99 COPY",
         "answer=$(COPY)", "answer=$(exec COPY)", "script -qc 'exec COPY' /dev/null"]


def can_be_tried(shell, run, line):
    if not line.startswith("set -m"):
        return True
    if shell == "dash":
        return run not in (typed, script_in_background)  # It won't begin in the background.
    # After that exec, /proc shows no difference from a script with no job control.
    return run != typed and "$(exec" not in line


cases = [(shell, run, options + form)
         for shell in ("bash", "dash")
         for run in (typed, script_in_foreground, script_in_background, script_without_terminal)
         for options in ("", "set -m; ")
         for form in FORMS
         if can_be_tried(shell, run, options + form)]
copies = [Copy(number, *case) for number, case in enumerate(cases)]


def feed_until(condition, what):
    def feed_and_check():
        for copy in copies:
            with contextlib.suppress(BlockingIOError):
                os.write(copy.feed, bytes(65_536))
        return condition()

    wait_until(feed_and_check, what)


def is_each_paused_or_left_alone():
    page = report()
    for copy in copies:
        copy.was_paused = copy.was_paused or is_there_and_stopped(copy.pid)

    return all(copy.was_paused or copy.is_left_alone(page) or os.path.exists(copy.went_on)
               for copy in copies)


wait_until(lambda: sum(copy.command.count(DD) for copy in listed(*watching(DD))) == len(copies),
           "every copy has begun")
everyone = listed(*watching(DD))
for copy in copies:
    copy.find(everyone)

OPTIONS = [*watching(DD), "--turn", "6s"]

# They're all on one drive, so the first trial pauses every one that may be paused.
turns = start_turns(*OPTIONS)
feed_until(is_each_paused_or_left_alone, "each copy has been paused or is left alone")
time.sleep(0.5)
harmed = [copy.name for copy in copies if copy.has_set_off_its_shell()]
assert not harmed, "\n".join(["these set off their shells:", *harmed])
end_turns(turns)
spared = [copy for copy in copies if not copy.was_paused]

# The owner can have such copies paused all the same. One of these two has to rest for a trial.
pair = [copy for copy in spared if copy.name.endswith("typed: COPY")]
turns = start_turns(*OPTIONS, "--foreground", "--max-wait", "4",
                    *(f"--pid={copy.pid}" for copy in pair))
feed_until(lambda: " of 4" in report(), "the limit is shown")
feed_until(lambda: any(copy.has_set_off_its_shell() for copy in pair), "one is paused")
end_turns(turns)
assert [copy for copy in copies if f" if={copy.source} " in report()] == pair

# Each one that was left alone was so for a reason.
for copy in spared:
    os.kill(copy.pid, signal.SIGSTOP)
try:
    wait_until(lambda: all(copy.has_set_off_its_shell() for copy in spared), "the shells go on", 10)
finally:
    print(*(copy.name for copy in spared if not copy.has_set_off_its_shell()), sep="\n")
