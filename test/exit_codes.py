#!/usr/bin/env python3
"""The exit codes are those that NOTES.md gives."""
import os
import subprocess

from harness import COPIER, PROGRAM, watching


def exit_code(*arguments, **options):
    command = [PROGRAM, *watching(COPIER), "--turn", "1s", *arguments]
    return subprocess.run(command, stdin=subprocess.DEVNULL, timeout=20, **options).returncode


reader, abandoned = os.pipe()
os.close(reader)

codes = [exit_code("--list", stdout=abandoned), exit_code(env={})]
assert codes == [0, 1], codes
