#!/usr/bin/env python3
"""The file that a real compressor reads or writes for a copy is one of the copy's drives."""
import re
import shutil
import subprocess

from crowds import crowd_the_drive
from harness import alias, end_turns, start_turns, wait_until, watching
from processes import commands, is_stopped, members, session_of
from sessions import STALLING, end, make_endless_sources, routes, run

make_endless_sources()
with open("short.dv", "wb") as video:
    video.truncate(8 << 20)
for name in ("a.tar.xz", "a.tbz", "a.tgz", "a.tar.zst"):
    subprocess.check_call(["tar", "-caf", name, "short.dv"])

ACROSS = ["here → memory"]
for line, expected in [
    ("tar -czf new/a.tgz old/videos", ACROSS),
    ("tar -cJvf new/a.tar.xz old/videos >old/log", ACROSS),
    ("tar -cf - old/videos | gzip >new/a.tgz", ACROSS),
    ("dd if=old/a | xz >new/a.xz", ACROSS),
    ("dd if=old/videos/long.dv | zstd -o new/a.zst >old/log", ACROSS),
    ("tar -xf old/a.tar.xz -C new", ACROSS),
    ("tar -xz -C new <old/a.tgz", ACROSS),
    ("bzcat old/a.tbz | tar -x -C new", ACROSS),
    ("zcat old/a.tgz | tar -x -C new", ACROSS),
    ("unzstd <old/a.tar.zst | tar -x -C new", ACROSS),
    ("cp -v old/a old/b | gzip >new/log.gz", ["here → here"]),
    ("tar -cf - -C old short.dv | tar -xv -C new | gzip >old/log.gz", ACROSS),
    ("tar -cf - -C old short.dv | (cd new; tar -xv; :) | gzip >old/log.gz", ACROSS),
    ("gzip -c old/videos/long.dv >new/a.gz", []),
]:
    session = run(line, env=STALLING)
    try:
        wait_until(lambda: routes(session) == expected and any(
            session_of(pid) == session and re.search("zip|xz|zstd|zcat", words[0])
            for pid, words in commands().items()), "the copy is listed", seconds=10)
        assert routes(session) == expected
    except AssertionError:
        print(line, routes(session))
        raise
    end(session)

# A compressor is a copy if the owner names it. These are kept from any other gzip by their pids.
GZIP = "gzip -c old/videos/long.dv"
session = run(f"{GZIP} > new/a.gz & {GZIP} > new/b.gz & wait")
wait_until(lambda: routes(session, "--program", "gzip") == ACROSS * 2, "both are listed")
assert routes(session) == []
gzips = [pid for pid in members(session) if pid != session]
turns = start_turns("--program", "gzip", *(f"--pid={pid}" for pid in gzips))
rested = set()


def has_each_rested():
    rested.update(filter(is_stopped, gzips))
    return rested == set(gzips)


wait_until(has_each_rested, "each has been paused while the other is measured")
end_turns(turns)
end(session)

# It waits for the drive that only gzip has open.
tar = alias(shutil.which("tar"), "tar")
crowd_the_drive(*watching(tar))
session = run(f"{tar} -czf new/a.tgz old/videos")
wait_until(lambda: any(session_of(pid) == session and words[0] == tar and is_stopped(pid)
                       for pid, words in commands().items()), "tar is paused", seconds=20)
[gzip] = [pid for pid, words in commands().items()
          if session_of(pid) == session and words[0] == "gzip"]
assert not is_stopped(gzip)
