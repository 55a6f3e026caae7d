#!/usr/bin/env python3
"""Programs that pass the same data along pipes are one copy, and never wait for each other."""
import filecmp
import os
import shutil
import signal
import time

from crowds import crowd, crowd_the_drive
from harness import MEMORY, alias, start, wait_until, watching
from processes import is_there_and_stopped, members
from sessions import expect_routes, make_endless_sources

make_endless_sources()
expect_routes([
    "mkdir new/a; tar -czf - videos | tee >(tar -xzf - -C new/a) | tar -xzf - -C new",
    "mkdir new/a; tar -cf - videos | tee >(tar -xf - -C new/a) | tar -xf - -C new",
    "tar -cf - videos | tee >(gzip > new/a.tgz) | md5sum",
    "cat a | timeout 60 gzip | dd of=new/b",
    "cat a | setsid -w gzip | dd of=new/b",
    "cat a | tee -a >(dd of=new/b) >(dd of=new/c) > /dev/null",
    "timeout 60 base64 <(cat a) | dd of=new/b",
    "gzip < a | tee >(dd of=new/b) | dd of=new/c",
], lambda routes: routes == ["here → memory"])
expect_routes(["tee >(dd of=new/b) < a | dd of=new/c"], lambda routes: routes == ["- → memory"])

# A file that only tee has open doesn't count.
expect_routes(["tar -cf - videos | tee new/a.tar | md5sum"], lambda routes: routes == ["here → -"])

# These only share a log, which is a copy of its own.
expect_routes([
    f"(cat a | gzip > new/b & cat a | gzip > new/c & wait) {log}"
    for log in ("2>&1 | cat > log", "> >(cat > log)", "2> >(cat > log)")
], lambda routes: sorted(routes) == ["- → here", "here → memory", "here → memory"])

os.mkdir("clips")
with open("clips/1994.dv", "wb") as clip:
    clip.write(os.urandom(4 << 20))

tar = alias(shutil.which("tar"), "tar")
crowd_the_drive(*watching(tar))
for pid in crowd:
    os.kill(pid, signal.SIGKILL)

for z in ("z", ""):
    a, b = folders = [f"{MEMORY}/{name}{z}" for name in "ab"]
    for folder in folders:
        os.mkdir(folder)
    slowly = "--checkpoint=100 --checkpoint-action=sleep=1"
    line = f"{tar} {slowly} -c{z}f - clips | tee >({tar} -x{z}f - -C {a}) | {tar} -x{z}f - -C {b}"
    shell = start(["bash", "-c", line], start_new_session=True)
    while shell.poll() is None:
        assert not any(map(is_there_and_stopped, members(shell.pid))), f"paused in {line}"
        time.sleep(0.02)
    wait_until(lambda: all(filecmp.cmp("clips/1994.dv", f"{folder}/clips/1994.dv", shallow=False)
                           for folder in folders), "both folders match")
