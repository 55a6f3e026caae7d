#!/usr/bin/env python3
"""A copy is left alone just when a pause would set off the real shell that started it."""
import atexit
import contextlib
import os
import shlex
import signal
import subprocess
import time

from feeding import Line, expect_of_each, feed_until_each
from harness import DD, end_turns, listed, report, start, start_turns, wait_until, watching
from processes import is_there_and_stopped, stat
from terminals import typed


def script_in_foreground(shell, line):
    typed("bash", shlex.join([shell, "-c", line]))


def script_in_background(shell, line):
    typed("bash", shlex.join([shell, "-c", line]) + " </dev/null &")


def script_without_terminal(shell, line):
    start([shell, "-c", line], stdout=subprocess.DEVNULL, stderr=subprocess.DEVNULL,
          start_new_session=True)


def kill(process):
    with contextlib.suppress(ProcessLookupError):
        signal.pidfd_send_signal(process, signal.SIGKILL)


class Copy(Line):
    """A dd that writes to no file, and then a shell's own command that leaves the mark."""

    block = 65_536

    def __init__(self, shell, run, form):
        super().__init__(f"{shell}, {run.__name__}: {form}", form)
        run(shell, f"{self.text}; : >{self.mark}")

    def command_for(self, _word, source):
        return f"{DD} if={source} of=/dev/null bs=64k"

    def find(self, listing):
        self.pid = next(copy.pid for copy in listing if f" if={self.source} " in copy.command)
        self.parent = stat(self.pid).parent
        for pid in (self.pid, self.parent):
            atexit.register(kill, os.pidfd_open(pid))

    def has_set_off_its_shell(self):
        return self.has_left_mark() or is_there_and_stopped(self.parent)


FORMS = ["COPY", "COPY & wait", "COPY & wait $!", "(COPY; :)", "(COPY & wait)", "timeout 99 COPY",
         "answer=$(COPY)", "answer=$(exec COPY)", "script -qc 'exec COPY' /dev/null"]


def can_be_tried(shell, run, line):
    if not line.startswith("set -m"):
        return True
    if shell == "dash":
        return run not in (typed, script_in_background)  # It won't begin in the background.
    # After that exec, /proc shows no difference from a script with no job control.
    return run != typed and "$(exec" not in line


cases = [(shell, run, options + form)
         for shell in ("bash", "dash")
         for run in (typed, script_in_foreground, script_in_background, script_without_terminal)
         for options in ("", "set -m; ")
         for form in FORMS
         if can_be_tried(shell, run, options + form)]
copies = [Copy(*case) for case in cases]

wait_until(lambda: sum(copy.command.count(DD) for copy in listed(*watching(DD))) == len(copies),
           "every copy has begun")
everyone = listed(*watching(DD))
for copy in copies:
    copy.find(everyone)

OPTIONS = [*watching(DD), "--turn", "6s"]

# They're all on one drive, so the first trial pauses every one that may be paused.
turns = start_turns(*OPTIONS)
feed_until_each(copies, lambda copy, page: copy.was_paused or copy.state(page) == "foreground"
                or copy.has_left_mark(), "each copy has been paused or is left alone")
time.sleep(0.5)
expect_of_each(copies, lambda copy: not copy.has_set_off_its_shell(), "these set off their shells:")
end_turns(turns)
spared = [copy for copy in copies if not copy.was_paused]

# The owner can have such copies paused all the same. One of these two has to rest for a trial.
pair = [copy for copy in spared if copy.name.endswith("typed: COPY")]
turns = start_turns(*OPTIONS, "--foreground", "--max-wait", "4",
                    *(f"--pid={copy.pid}" for copy in pair))
feed_until_each(copies, lambda _, page: " of 4" in page, "the limit is shown")
feed_until_each(copies, lambda *_: any(map(Copy.has_set_off_its_shell, pair)), "one is paused")
end_turns(turns)
assert [copy for copy in copies if f" if={copy.source} " in report()] == pair

# Each one that was left alone was so for a reason.
for copy in spared:
    os.kill(copy.pid, signal.SIGSTOP)
try:
    wait_until(lambda: all(copy.has_set_off_its_shell() for copy in spared), "the shells go on", 10)
finally:
    print(*(copy.name for copy in spared if not copy.has_set_off_its_shell()), sep="\n")
