#!/usr/bin/env python3
"""Keys and `kill` do to a paused copy what they'd have done without turns."""
import signal
import time

from terminals import begin, cases_of, crowd_the_drive, expect_of_each, feed_until_each, finish

# However turns ends, it doesn't undo a Ctrl-Z, even one that it has had no time to notice.
for ending in (signal.SIGTERM, signal.SIGKILL):
    turns = crowd_the_drive()
    cases = cases_of("SH -c 'COPY; MARK'")
    begin(cases)
    feed_until_each(cases, lambda case, _: case.is_paused(), "each copy is paused")
    turns.send_signal(signal.SIGSTOP)
    for case in cases:
        case.press("\x1a")
    feed_until_each(cases, lambda case, _: "Stopped" in case.shown(), "each script has stopped")
    turns.send_signal(ending)
    turns.send_signal(signal.SIGCONT)
    turns.wait(10)
    time.sleep(0.5)  # Nothing shows that the guardian has had its chance.
    expect_of_each(cases, lambda case: case.is_paused(), "these were left running:")
    for case in cases:
        case.type("fg")
    finish(cases)
    feed_until_each(cases, lambda case, _: case.has_left_mark(), "the next commands have run")
