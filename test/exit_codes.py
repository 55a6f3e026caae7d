#!/usr/bin/env python3
"""The exit codes are those that NOTES.md gives."""
import os
import subprocess

from harness import COPIER, DRIVES, PROGRAM, watching


def exit_code(*arguments, **options):
    command = [PROGRAM, *DRIVES, *watching(COPIER), "--turn", "1s", *arguments]
    return subprocess.run(command, stdin=subprocess.DEVNULL, timeout=20, **options).returncode


reader, abandoned = os.pipe()
os.close(reader)

# Each mishap has the exit code of the turns, and that of --list, which needs no home folder.
mishaps = {
    "the reader has gone": ([], dict(stdout=abandoned), [0, 0]),
    "the disk is full": ([], dict(stdout=open("/dev/full", "w")), [1, 1]),
    "there's no HOME": ([], dict(env={}), [1, 0]),
    "HOME is a file": ([], dict(env={"HOME": "/dev/null"}), [1, 0]),
    "an option is unknown": (["--faster"], {}, [2, 2]),
    "a value is wrong": (["--max-wait", "0"], {}, [2, 2]),
    "a drive isn't mounted": (["--drive", "old=/nowhere"], {}, [2, 2]),
}
wrong = [(name, codes)
         for name, (arguments, options, expected) in mishaps.items()
         if (codes := [exit_code(*arguments, *mode, **options) for mode in ([], ["--list"])])
         != expected]
assert not wrong, wrong
