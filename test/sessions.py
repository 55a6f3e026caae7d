"""Helpers for the scripts that run a line in a session of its own, and see how it's listed."""
import atexit
import contextlib
import os
import re
import signal
import subprocess
import tempfile

from harness import HERE, MEMORY, listed, start, wait_until
from processes import members, send, session_of, stat

# With these, tar stands still after its first megabyte.
STALLING = {**os.environ, "TAR_OPTIONS": "--checkpoint=100 --checkpoint-action=sleep=200"}


def make_endless_sources():
    os.mkdir("videos")
    with open("videos/long.dv", "wb") as video:
        video.write(os.urandom(2 << 20))  # A compressor would hold back zeros.
        video.truncate(1 << 40)
    os.mkfifo("a")  # This keeps its reader waiting.
    os.open("a", os.O_RDWR)


def run(line, shell="sh", **options):
    """Runs it in a session of its own, in which old is the drive `here` and new is `memory`."""
    folder = tempfile.mkdtemp(dir=MEMORY)
    paths = {"old": HERE, "new": folder}
    leader = start([shell, "-c", re.sub(r"\b(old|new)\b", lambda word: paths[word[0]], line)],
                   stderr=subprocess.DEVNULL, start_new_session=True, **options)
    atexit.register(end, leader.pid)
    return leader.pid


def end(session):
    for pid in members(session):
        send(pid, signal.SIGKILL)


def routes(session, *options):
    """--list pauses nothing, so it may watch the programs by their own names."""
    return [copy.route for copy in listed(*options) if session_of(copy.pid) == session]


def stands_still(session):
    def states():
        with contextlib.suppress(OSError):
            return {pid: stat(pid).state for pid in members(session)}

    before = states()
    return before and set(before.values()) <= set("SZ") and states() == before


def expect_routes(lines, are_right):
    """Has bash run each line until it stands still, and judges the routes that are then listed."""
    wrong = []
    for line in lines:
        session = run(line, "bash", env=STALLING)
        try:
            wait_until(lambda: stands_still(session) and are_right(routes(session)), line, 10)
        except AssertionError:
            wrong.append(f"{line}: {routes(session)}")
        end(session)
    assert not wrong, "\n".join(["these are listed wrongly:", *wrong])
