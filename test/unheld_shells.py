#!/usr/bin/env python3
"""A copy stays in the foreground if its real shell can't be held, or has been woken."""
import atexit
import shutil
import signal
import subprocess

from crowds import crowd_the_drive
from feeding import begin, expect_of_each, feed_until_each, pause
from harness import HERE, end_turns
from processes import is_there_and_stopped, send
from terminals import cases_of


def expect_left_alone(cases, *reasons):
    def is_in_foreground(case, page):
        assert case in stopped or not any(map(is_there_and_stopped, case.shells)), case.name
        return case.state(page) == "foreground" and all(reason in page for reason in reasons)

    feed_until_each(cases, is_in_foreground, "each copy is in the foreground")
    expect_of_each(cases, lambda case: not case.was_paused and not case.has_left_mark(),
                   "these were paused:")


cases = cases_of("""script -qc "exec SH -ic 'COPY; MARK'" /dev/null""",
                 """script -qc "exec SH -ic 'SH -ic \\"COPY; MARK\\"; :'" /dev/null""")
reasons = ["under script", "stopped by someone else", "with `&`"]
if shutil.which("tmux"):
    tmux = ["tmux", "-S", f"{HERE}/tmux"]
    subprocess.check_call([*tmux, "new", "-d", "sleep 200"])
    atexit.register(subprocess.run, [*tmux, "kill-server"])
    window = " ".join([*tmux, "new", "-d"])
    cases += cases_of(f"{window} SH -ic 'COPY; MARK'", f"{window} COPY")
    reasons.append("under tmux")

stopped = cases_of("COPY; MARK")
begin(cases + stopped)
for case in stopped:
    send(case.shells[0], signal.SIGSTOP)
turns = crowd_the_drive("--hold-shells")
expect_left_alone(cases + stopped, *reasons)

woken = pause(cases_of("COPY"))
for case in woken:
    send(case.shells[0], signal.SIGCONT)
feed_until_each(woken, lambda case, _: not case.is_paused(), "each copy is resumed", seconds=2)
later = [case.then("COPY; MARK") for case in woken]
begin(later)
for case in woken:
    case.was_paused = False
expect_left_alone(woken + later, "woken")

end_turns(turns)
expect_of_each(stopped, lambda case: is_there_and_stopped(case.shells[0]), "these were resumed:")
