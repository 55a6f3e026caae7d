"""Looks at real processes, and signals them."""
import collections
import contextlib
import os

Stat = collections.namedtuple("Stat", "state parent")


def stat(pid):
    with open(f"/proc/{pid}/stat") as file:
        state, parent, *_ = file.read().rpartition(")")[2].split()
    return Stat(state, int(parent))


def is_stopped(pid):
    return stat(pid).state == "T"


def is_there_and_stopped(pid):
    with contextlib.suppress(FileNotFoundError, ProcessLookupError):
        return is_stopped(pid)


def all_pids():
    return [int(name) for name in os.listdir("/proc") if name.isdigit()]


def commands():
    """Returns the words of each process's command, by its pid."""
    found = {}
    for pid in all_pids():
        with contextlib.suppress(OSError), open(f"/proc/{pid}/cmdline", errors="replace") as file:
            found[pid] = file.read().split("\0")
    return found


def session_of(pid):
    with contextlib.suppress(ProcessLookupError):
        return os.getsid(pid)


def members(session):
    return [pid for pid in all_pids() if session_of(pid) == session]


def ancestors_in_session(pid):
    with contextlib.suppress(OSError):
        parent = stat(pid).parent
        if parent > 1 and os.getsid(parent) == os.getsid(pid):
            return [parent, *ancestors_in_session(parent)]
    return []


def send(pid, what):
    with contextlib.suppress(ProcessLookupError):
        os.kill(pid, what)
