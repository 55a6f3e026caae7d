#!/usr/bin/env python3
"""However the program ends, its held shells are resumed, and don't notice."""
import os
import pty
import signal

from crowds import measure_the_drive
from feeding import feed_for, feed_until_each, pause
from processes import is_stopped
from terminals import cases_of, finish_unnoticed

for ending in ("q", signal.SIGTERM, signal.SIGHUP, signal.SIGKILL):
    keyboard, screen = pty.openpty()
    turns = measure_the_drive("--hold-shells", stdin=screen, stdout=screen)
    cases = pause(cases_of("COPY; STATUS", "SH -i\nCOPY; STATUS",
                           "SH -i\nSH -i\nCOPY & wait; STATUS"))
    assert all(is_stopped(pid) for case in cases for pid in case.shells)
    if ending == "q":
        os.write(keyboard, b"q")
    else:
        turns.send_signal(ending)
    turns.wait(10)
    feed_until_each(cases, lambda case, _: not any(map(is_stopped, [case.pid, *case.shells])),
                    "everything is resumed", seconds=10)
    feed_for(cases, 0.3)  # Nothing shows that every shell has had its chance to go on.
    finish_unnoticed(cases)
