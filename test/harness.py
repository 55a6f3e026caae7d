"""Helpers for the scripts that run the built program against real processes.

Every script gives its copies a name of its own, so that nothing else on the machine is paused.
"""
import atexit
import collections
import os
import re
import shutil
import subprocess
import sys
import tempfile
import time

PROGRAM = os.environ["PROGRAM"]
os.environ["HOME"] = os.getcwd()  # The program's lock is there, and scripts run side by side.


def mount_point(path):
    return subprocess.check_output(["df", "--output=target", path], text=True).splitlines()[1]


# Two file systems stand in for two drives.
HERE = os.getcwd()
MEMORY = tempfile.mkdtemp(dir="/dev/shm")
atexit.register(shutil.rmtree, MEMORY)
DRIVES = ["--drive", f"here={mount_point(HERE)}", "--drive", "memory=/dev/shm"]


def alias(program, tag):
    """Returns a path that runs the program under a name that no other process has."""
    path = f"{HERE}/{tag}{os.getpid()}"
    os.symlink(program, path)
    return path


def watching(*aliases):
    return [word for path in aliases for word in ("--program", os.path.basename(path))]


def start(command, **options):
    process = subprocess.Popen(command, **{"stdin": subprocess.DEVNULL, **options})
    atexit.register(lambda: (process.kill(), process.wait()))
    return process


def wait_until(condition, what, seconds=40):
    deadline = time.monotonic() + seconds
    while not condition():
        assert time.monotonic() < deadline, f"gave up waiting until {what}"
        time.sleep(0.02)


COPIER = alias(sys.executable, "py")
DD = alias(shutil.which("dd"), "dd")


def copier_command(folder, heads, slot):
    """A copy within the folder, which slows down the others that have the same heads."""
    for name, size in (("source", 131_072), (heads, 8 * 16)):
        if not os.path.exists(f"{folder}/{name}"):
            with open(f"{folder}/{name}", "wb") as file:
                file.write(bytes(size))

    script = os.path.join(os.path.dirname(os.path.abspath(__file__)), "copier.py")
    files = [f"{folder}/{name}" for name in ("source", f"{heads}.{slot}.out", heads)]
    return [COPIER, script, *files, str(slot)]


def start_copier(folder, heads, slot):
    # In a session of its own, it can't be hung up, however this script was started.
    return start(copier_command(folder, heads, slot), start_new_session=True).pid


def start_turns(*arguments, **options):
    with open("report", "w") as report:
        command = [PROGRAM, *DRIVES, *watching(COPIER), "--turn", "2s", *arguments]
        return start(command, **{"stdout": report, **options})


def end_turns(turns):
    turns.terminate()
    turns.wait(10)


def report():
    with open("report") as file:
        return file.read()


def latest_page():
    return report().rpartition("Combined speed")[2] if os.path.exists("report") else ""


def state_in(page, pid):
    row = re.search(rf"^ *{pid} +(\w+)", page, re.M)
    return row and row[1]


def held_shells(page):
    line = re.search("^Held shells: (.*)", page, re.M)
    return set(map(int, line[1].split(", "))) if line else set()


Listed = collections.namedtuple("Listed", "pid route command")


def listed(*options):
    """Returns the copies that --list shows."""
    listing = subprocess.check_output([PROGRAM, "--list", *DRIVES, *options], text=True)
    return [Listed(int(pid), route, command)
            for pid, route, command in re.findall(r"^(\d+) +(\S+ → \S+) *(.*)", listing, re.M)]
