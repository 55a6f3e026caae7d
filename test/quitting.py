#!/usr/bin/env python3
"""However the program ends, nothing stays paused."""
import fcntl
import os
import signal
import subprocess

from harness import MEMORY, start_copier, start_turns, wait_until
from processes import is_stopped

copies = [start_copier(MEMORY, "heads", slot) for slot in range(3)]


def any_paused():
    return any(is_stopped(pid) for pid in copies)


def pausing(**options):
    turns = start_turns(**options)
    wait_until(any_paused, "a copy is paused")
    return turns


def guardian_of(turns):
    with open(f"/proc/{turns.pid}/task/{turns.pid}/children") as file:
        return int(file.read())


def each_copy_is_paused_and_resumed():
    for pid in copies:
        wait_until(lambda: is_stopped(pid), "it's paused")
        wait_until(lambda: not is_stopped(pid), "it has its turn")


# The guardian is stopped, to show that the program resumes the copies by itself.
for ending in (signal.SIGINT, signal.SIGTERM, signal.SIGHUP, signal.SIGQUIT):
    turns = pausing()
    guardian = guardian_of(turns)
    os.kill(guardian, signal.SIGSTOP)
    try:
        turns.send_signal(ending)
        assert turns.wait(10) == -ending and not any_paused(), ending
    finally:
        os.kill(guardian, signal.SIGCONT)

turns = pausing(start_new_session=True)
os.killpg(turns.pid, signal.SIGKILL)
turns.wait(10)
wait_until(lambda: not any_paused(), "the guardian has resumed the copies", seconds=10)

turns = pausing(stderr=subprocess.PIPE)
os.kill(guardian_of(turns), signal.SIGKILL)
assert turns.wait(30) == 1 and b"guardian" in turns.stderr.read() and not any_paused()

turns = pausing(stdout=subprocess.PIPE)
turns.stdout.close()
assert turns.wait(10) == 0 and not any_paused()

with open("/dev/full", "w") as full:
    turns = start_turns(stdout=full, stderr=subprocess.PIPE)
assert turns.wait(10) == 1 and b"full" in turns.stderr.read() and not any_paused()

# Neither Ctrl-Z nor output that nobody reads holds up the turns.
_, stuck = os.pipe()
os.write(stuck, bytes(fcntl.fcntl(stuck, fcntl.F_GETPIPE_SZ)))
turns = pausing(stdout=stuck, preexec_fn=os.setpgrp)
turns.send_signal(signal.SIGTSTP)
each_copy_is_paused_and_resumed()
turns.terminate()
assert turns.wait(15) == -signal.SIGTERM and not any_paused()
