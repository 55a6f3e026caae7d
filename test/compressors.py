#!/usr/bin/env python3
"""The file that a real compressor reads or writes for a copy is one of the copy's drives."""
import atexit
import contextlib
import os
import re
import shutil
import signal
import subprocess
import tempfile

from harness import DRIVES, HERE, MEMORY, PROGRAM, alias, is_stopped, start, wait_until
from terminals import commands, crowd_the_drive

# With these, tar stands still after its first megabyte.
STALLING = {**os.environ, "TAR_OPTIONS": "--checkpoint=100 --checkpoint-action=sleep=200"}


def run(line, **options):
    """Runs it in a session of its own, in which old is the drive `here` and new is `memory`."""
    folder = tempfile.mkdtemp(dir=MEMORY)
    paths = {"old": HERE, "new": folder}
    shell = start(["sh", "-c", re.sub(r"\b(old|new)\b", lambda word: paths[word[0]], line)],
                  stderr=subprocess.DEVNULL, start_new_session=True, **options)
    atexit.register(end, shell.pid)
    return shell.pid


def end(session):
    with contextlib.suppress(ProcessLookupError):
        os.killpg(session, signal.SIGKILL)


def session_of(pid):
    with contextlib.suppress(ProcessLookupError):
        return os.getsid(pid)


def routes(session):
    """--list pauses nothing, so it may watch the programs by their own names."""
    listing = subprocess.check_output([PROGRAM, "--list", *DRIVES], text=True)
    return [route for pid, route in re.findall(r"^(\d+) +(\S+ → \S+)", listing, re.M)
            if session_of(int(pid)) == session]


os.mkdir("videos")
for name, size in (("videos/long.dv", 1 << 40), ("short.dv", 8 << 20)):
    with open(name, "wb") as video:
        video.truncate(size)
for name in ("a.tar.xz", "a.tbz", "a.tgz", "a.tar.zst"):
    subprocess.check_call(["tar", "-caf", name, "short.dv"])
os.mkfifo("a")  # This keeps its reader waiting.
os.open("a", os.O_RDWR)

ACROSS = ["here → memory"]
for line, expected in [
    ("tar -czf new/a.tgz old/videos", ACROSS),
    ("tar -cJvf new/a.tar.xz old/videos >old/log", ACROSS),
    ("tar -cf - old/videos | gzip >new/a.tgz", ACROSS),
    ("dd if=old/a | xz >new/a.xz", ACROSS),
    ("dd if=old/videos/long.dv | zstd -o new/a.zst >old/log", ACROSS),
    ("tar -xf old/a.tar.xz -C new", ACROSS),
    ("tar -xz -C new <old/a.tgz", ACROSS),
    ("bzcat old/a.tbz | tar -x -C new", ACROSS),
    ("zcat old/a.tgz | tar -x -C new", ACROSS),
    ("unzstd <old/a.tar.zst | tar -x -C new", ACROSS),
    ("cp -v old/a old/b | gzip >new/log.gz", ["here → here"]),
    ("tar -cf - -C old short.dv | tar -xv -C new | gzip >old/log.gz", ACROSS),
    ("tar -cf - -C old short.dv | (cd new; tar -xv; :) | gzip >old/log.gz", ACROSS),
    ("gzip -c old/videos/long.dv >new/a.gz", []),
]:
    session = run(line, env=STALLING)
    try:
        wait_until(lambda: routes(session) == expected and any(
            session_of(pid) == session and re.search("zip|xz|zstd|zcat", words[0])
            for pid, words in commands().items()), "the copy is listed", seconds=10)
        assert routes(session) == expected
    except AssertionError:
        print(line, routes(session))
        raise
    end(session)

# It waits for the drive that only gzip has open.
tar = alias(shutil.which("tar"), "tar")
crowd_the_drive("--program", os.path.basename(tar))
session = run(f"{tar} -czf new/a.tgz old/videos")
wait_until(lambda: any(session_of(pid) == session and words[0] == tar and is_stopped(pid)
                       for pid, words in commands().items()), "tar is paused", seconds=20)
[gzip] = [pid for pid, words in commands().items()
          if session_of(pid) == session and words[0] == "gzip"]
assert not is_stopped(gzip)
