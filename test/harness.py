"""Helpers for the scripts that run the built program against real processes.

Every script gives its copies a name of its own, so that nothing else on the machine is paused.
"""
import atexit
import os
import shutil
import subprocess
import tempfile
import time

PROGRAM = os.environ["PROGRAM"]


def mount_point(path):
    return subprocess.check_output(["df", "--output=target", path], text=True).splitlines()[1]


# Two file systems stand in for two drives.
HERE = os.getcwd()
MEMORY = tempfile.mkdtemp(dir="/dev/shm")
atexit.register(shutil.rmtree, MEMORY)
DRIVES = ["--drive", f"here={mount_point(HERE)}", "--drive", "memory=/dev/shm"]


def alias(program, tag):
    """Returns a path that runs the program under a name that no other process has."""
    path = f"{HERE}/{tag}{os.getpid()}"
    os.symlink(program, path)
    return path


def watching(*aliases):
    return DRIVES + [word for path in aliases for word in ("--program", os.path.basename(path))]


def start(command, **options):
    process = subprocess.Popen(command, **{"stdin": subprocess.DEVNULL, **options})
    atexit.register(lambda: (process.kill(), process.wait()))
    return process


def wait_until(condition, what, seconds=40):
    deadline = time.monotonic() + seconds
    while not condition():
        assert time.monotonic() < deadline, f"gave up waiting until {what}"
        time.sleep(0.02)
