#!/usr/bin/env python3
"""Keys and `kill` do to a paused copy what they'd have done without turns."""
import resource
import signal
import time

from terminals import (cases_of, expect_of_each, feed_for, feed_until_each, finish,
                       measure_the_drive, pause, send)

resource.setrlimit(resource.RLIMIT_CORE, (0, 0))
CTRL_C, CTRL_BACKSLASH, CTRL_Z = "\x03", "\x1c", "\x1a"


def press(key, cases):
    for case in cases:
        case.press(key)


def expect_soon(cases, condition, what):
    feed_until_each(cases, lambda case, _: condition(case), what, seconds=2)


def expect_to_stay_stopped(cases):
    sizes = {case: case.size() for case in cases}
    feed_for(cases, 1.5)
    expect_of_each(cases, lambda case: case.is_paused() and case.size() == sizes[case],
                   "these were left running:")


def bring_back_and_finish(cases):
    for case in cases:
        case.type("fg")
    finish(cases)
    feed_until_each(cases, lambda case, _: case.has_left_mark(), "the next commands have run")


turns = measure_the_drive()
interrupted, quit, stopped = (cases_of("bash -c 'COPY; MARK'") for _ in range(3))
killed = cases_of("COPY &")
deaf = cases_of("""SH -c 'trap "" INT; COPY; :'""", "bash -c 'env --block-signal=INT COPY; :'")
pause(interrupted + quit + stopped + killed + deaf)
press(CTRL_C, interrupted + deaf)
press(CTRL_BACKSLASH, quit)
press(CTRL_Z, stopped)
for case in killed:
    send(case.pid, signal.SIGTERM)
expect_soon(interrupted + quit + killed, lambda case: case.has_ended(), "each copy has ended")
expect_to_stay_stopped(deaf)
expect_of_each(interrupted, lambda case: not case.has_left_mark(), "these went on:")
turns.terminate()
turns.wait(10)
expect_to_stay_stopped(stopped)
bring_back_and_finish(stopped)
finish(deaf)

# However turns ends, it doesn't undo a Ctrl-Z, even one that it has had no time to notice.
for ending in (signal.SIGTERM, signal.SIGKILL):
    turns = measure_the_drive()
    cases = pause(cases_of("SH -c 'COPY; MARK'"))
    turns.send_signal(signal.SIGSTOP)
    press(CTRL_Z, cases)
    expect_soon(cases, lambda case: "Stopped" in case.shown(), "each script has stopped")
    turns.send_signal(ending)
    turns.send_signal(signal.SIGCONT)
    turns.wait(10)
    time.sleep(0.5)  # Nothing shows that the guardian has had its chance.
    expect_to_stay_stopped(cases)
    bring_back_and_finish(cases)
