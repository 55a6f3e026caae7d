#!/usr/bin/env python3
"""Three copies that crowd one drive take turns, and two that get along on another share it."""
import os
import signal
import subprocess

from harness import HERE, MEMORY, report, start_copier, start_turns, wait_until
from processes import is_stopped

rivals = [start_copier(MEMORY, "heads", slot) for slot in range(3)]
friends = [start_copier(HERE, heads, 0) for heads in ("left", "right")]
stopped_by_owner = start_copier(MEMORY, "heads", 3)
wait_until(lambda: os.path.exists(f"{MEMORY}/heads.3.out"), "the last copy has begun")
os.kill(stopped_by_owner, signal.SIGSTOP)

turns = start_turns()
wait_until(lambda: "memory: better apart" in report(), "the crowded drive is measured")
wait_until(lambda: "here: fine together" in report(), "the other drive is measured")

second = start_turns(stdout=subprocess.DEVNULL, stderr=subprocess.PIPE)
assert second.wait(10) == 1 and b"already running" in second.stderr.read()

ran_alone = set()


def each_has_run_alone():
    assert not any(is_stopped(pid) for pid in friends), "paused for a copy on another drive"
    running = [pid for pid in rivals if not is_stopped(pid)]
    if len(running) == 1:
        ran_alone.update(running)
    return ran_alone == set(rivals)


wait_until(each_has_run_alone, "every rival has had a turn")

turns.send_signal(signal.SIGINT)
assert turns.wait(10) == -signal.SIGINT
assert not any(is_stopped(pid) for pid in rivals + friends)
assert is_stopped(stopped_by_owner)
