#!/usr/bin/env python3
"""Beside two loops of copies that are too short to measure, a long copy is soon left to run."""
import atexit
import os
import shlex
import signal
import time

from harness import MEMORY, copier_command, report, start, start_copier, start_turns, wait_until
from processes import is_stopped

long_copy = start_copier(MEMORY, "long", 0)
for heads in ("left", "right"):
    one_file = shlex.join(copier_command(MEMORY, heads, 0) + ["0.4"])
    script = f"for file in $(seq 200); do {one_file} || exit; done"
    loop = start(["sh", "-c", script], start_new_session=True)
    atexit.register(os.killpg, loop.pid, signal.SIGKILL)

turns = start_turns()
wait_until(lambda: "memory: unclear, so shared" in report(), "the measuring is given up")

# The result lasts for 20 seconds.
until = time.monotonic() + 5
while time.monotonic() < until:
    assert not is_stopped(long_copy), "paused though the drive is shared"
    time.sleep(0.02)

turns.send_signal(signal.SIGINT)
assert turns.wait(10) == -signal.SIGINT
