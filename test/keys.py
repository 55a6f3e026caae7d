#!/usr/bin/env python3
"""Keys and `kill` do to a paused copy what they'd have done without turns."""
import os
import resource
import signal

from crowds import measure_the_drive
from feeding import expect_of_each, feed_for, feed_until_each, finish, pause
from harness import end_turns
from processes import is_stopped, send
from terminals import Case, cases_of

resource.setrlimit(resource.RLIMIT_CORE, (0, 0))
CTRL_C, CTRL_BACKSLASH, CTRL_Z = "\x03", "\x1c", "\x1a"


def press(key, cases):
    for case in cases:
        case.press(key)


def expect_soon(cases, condition, what):
    feed_until_each(cases, lambda case, _: condition(case), what, seconds=2)


def expect_prompts(cases):
    for case in cases:
        case.type(f": >{case.mark}.prompt")
    expect_soon(cases, lambda case: os.path.exists(f"{case.mark}.prompt"), "each prompt is back")


def expect_to_stay_stopped(cases):
    sizes = {case: case.size() for case in cases}
    feed_for(cases, 2)
    expect_of_each(cases, lambda case: case.is_paused() and case.size() == sizes[case],
                   "these were left running:")


def bring_back_and_finish(cases):
    for case in cases:
        case.type("fg")
    finish(cases)
    feed_until_each(cases, lambda case, _: case.has_left_mark() or "MARK" not in case.name,
                    "the next commands have run")


turns = measure_the_drive()
interrupted, quit, stopped = (cases_of("bash -c 'COPY; MARK'") for _ in range(3))
killed = cases_of("COPY &")
deaf = cases_of("""SH -c 'trap "" INT; COPY; :'""", "bash -c 'env --block-signal=INT COPY; :'")
pause(interrupted + quit + stopped + killed + deaf)
press(CTRL_C, interrupted + deaf)
press(CTRL_BACKSLASH, quit)
press(CTRL_Z, stopped)
for case in killed:
    send(case.pid, signal.SIGTERM)
expect_soon(interrupted + quit + killed, lambda case: case.has_ended(), "each copy has ended")
expect_to_stay_stopped(deaf)
expect_of_each(interrupted, lambda case: not case.has_left_mark(), "these went on:")
end_turns(turns)
expect_to_stay_stopped(stopped)
bring_back_and_finish(stopped)
finish(deaf)

turns = measure_the_drive("--hold-shells")
interrupted = cases_of("COPY", "x=$(COPY)", "SH -c 'set -m; COPY'")
quit, killed, brought_back, left, deaf_shell = (cases_of("COPY") for _ in range(5))
in_loop = [Case("bash", "for i in 1; do COPY; MARK; done; echo status=$?")]
deaf = cases_of("""SH -c 'trap "" INT; COPY; :'""")
ended, stopped = interrupted + quit + killed, brought_back + left + in_loop
pause(ended + stopped + deaf + deaf_shell)
press(CTRL_C, interrupted + deaf)
press(CTRL_BACKSLASH, quit)
press(CTRL_Z, stopped)
for pid in [case.pid for case in killed] + [case.shells[0] for case in deaf_shell]:
    send(pid, signal.SIGTERM)
expect_prompts(ended + stopped)
expect_of_each(ended, Case.has_ended, "these are still there:")
expect_of_each(in_loop, lambda case: "status=148" in case.shown() and not case.has_left_mark(),
               "these didn't break out of their loops, as they do for SIGTSTP:")
expect_to_stay_stopped(stopped + deaf + deaf_shell)
for case in brought_back:
    case.type("fg")
feed_until_each(brought_back, lambda case, _: is_stopped(case.shells[0]) and case.is_paused(),
                "each copy takes turns again")

in_wait = pause(cases_of("COPY & wait"))
press(CTRL_C, in_wait)
expect_prompts(in_wait)
feed_until_each(in_wait, lambda case, _: case.is_paused() and not is_stopped(case.shells[0]),
                "each copy takes turns with no shell held")

# These copies carry on when their scripts end or stop.
script_killed = cases_of("SH -c 'set -m; COPY; MARK'")
script_stopped = cases_of("bash -c 'set -m; COPY & wait; MARK'")
pause(script_killed + script_stopped)
press(CTRL_Z, script_stopped)
for case in script_killed:
    send(case.shells[0], signal.SIGTERM)
expect_prompts(script_killed + script_stopped)
end_turns(turns)
expect_to_stay_stopped(left)
expect_of_each(script_stopped, lambda case: is_stopped(case.shells[0]), "these were resumed:")
finish(script_killed + script_stopped + in_wait + brought_back)
expect_of_each(script_killed + script_stopped, lambda case: not case.has_left_mark(),
               "these went on:")

# However turns ends, it doesn't undo a Ctrl-Z, even one that it has had no time to notice.
for ending in (signal.SIGTERM, signal.SIGKILL):
    turns = measure_the_drive("--hold-shells")
    cases = pause(cases_of("SH -c 'COPY; MARK'", "COPY"))
    turns.send_signal(signal.SIGSTOP)
    press(CTRL_Z, cases)
    expect_soon(cases, lambda case: "^Z" in case.shown(), "each terminal has had the key")
    turns.send_signal(ending)
    turns.send_signal(signal.SIGCONT)
    turns.wait(10)
    expect_prompts(cases)
    expect_to_stay_stopped(cases)
    bring_back_and_finish(cases)

# A paused copy that's brought to the foreground has its shell held before it's paused again.
turns = measure_the_drive("--hold-shells")
cases = pause(cases_of("COPY &"))
for case in cases:
    case.type(f"fg; : >{case.mark}")
feed_until_each(cases, lambda case, _: is_stopped(case.shells[0]) and case.is_paused(),
                "each copy is paused with its shell")
end_turns(turns)
feed_for(cases, 0.3)  # Nothing shows that every shell has had its chance to go on.
expect_of_each(cases, lambda case: not case.has_left_mark(), "these went on too soon:")
finish(cases)
