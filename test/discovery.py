#!/usr/bin/env python3
"""Checks that the drives of real copying programs are found through the real /proc."""
import os
import shutil
from subprocess import PIPE

from harness import DD, MEMORY, alias, listed, start, wait_until, watching

cp, tar = (alias(shutil.which(name), name) for name in ("cp", "tar"))


def found():
    """Returns the drives of each job, by its pid."""
    return {copy.pid: copy.route for copy in listed(*watching(cp, DD, tar))}


def endless(path):
    """Makes a source that keeps its reader waiting, with both of its files open."""
    os.mkfifo(path)
    os.open(path, os.O_RDWR)
    return path


with open("log", "w") as log:
    logged = start([cp, "-v", endless(f"{MEMORY}/a"), f"{MEMORY}/a.out"], stdout=log)
across = start([DD, f"if={endless('b')}", f"of={MEMORY}/b.out"])

reader = start([DD, f"if={endless(f'{MEMORY}/c')}"], stdout=PIPE)
relay = start(["gzip"], stdin=reader.stdout, stdout=PIPE)
writer = start([DD, "of=c.out"], stdin=relay.stdout)

unpacker = start([tar, "-xf", endless("d.tar"), "-C", MEMORY])

expected = {
    logged.pid: "memory → memory",
    across.pid: "here → memory",
    reader.pid: "memory → here",
    unpacker.pid: "here → -",
}
try:
    wait_until(lambda: found() == expected, "every copy is listed", seconds=10)
finally:
    print(found(), expected)
