#!/usr/bin/env python3
"""No shell notices any of 100 pauses while every processor is busy, nor a `kill -9` among them.

It takes some five minutes. Run it in an empty folder, with the built program's path in PROGRAM.
"""
import collections
import os
import random
import signal
import sys
import time

sys.path.insert(0, os.path.join(os.path.dirname(os.path.abspath(__file__)), "../test"))

from crowds import crowd, crowd_the_drive
from feeding import begin, feed_until_each
from harness import start
from processes import is_stopped, send
from terminals import cases_of, finish_unnoticed

cases = cases_of("COPY; STATUS", "SH -i\nCOPY; STATUS", "COPY & COPY & wait; STATUS",
                 "x=$(COPY); STATUS", "SH -c 'set -m; COPY; STATUS'")
begin(cases)
SPIN = "import time\nend = time.time() + 900\nwhile time.time() < end: pass"
for _ in range(2 * os.cpu_count()):
    start([sys.executable, "-c", SPIN])

# That leaves the shells well behind the copies in getting a processor.
for pid in {pid for case in cases for pid in case.shells}:
    os.setpriority(os.PRIO_PROCESS, pid, 10)

pauses, paused = collections.Counter(), set()


def count_pause(case):
    assert not case.has_left_mark() and "Stopped" not in case.shown(), case.name
    if not case.is_paused():
        paused.discard(case)
    elif case not in paused:
        paused.add(case)
        pauses[case] += 1


# Each round ends before its result does, or the two copies that earned it.
for _ in range(15):
    turns = crowd_the_drive("--hold-shells", "--turn", "1s", "--max-wait", "1")
    end = time.monotonic() + random.uniform(18, 20)
    feed_until_each(cases, lambda case, _: count_pause(case) or time.monotonic() > end, "it's over")
    turns.kill()
    turns.wait(10)
    feed_until_each(cases, lambda case, _: not any(map(is_stopped, [case.pid, *case.shells])),
                    "the guardian has resumed everything", seconds=10)
    while crowd:
        send(crowd.pop(), signal.SIGKILL)

print(*(f"{pauses[case]} pauses: {case.name!r}" for case in cases), sep="\n")
assert min(pauses[case] for case in cases) >= 100
finish_unnoticed(cases)
