"""Helpers for the scripts that type copies into real shells."""
import atexit
import contextlib
import fcntl
import itertools
import os
import pty
import re
import select
import shutil
import signal
import termios
import time

from harness import DD, MEMORY, alias, latest_page, start, state_in, wait_until
from processes import ancestors_in_session, commands, is_there_and_stopped, send

SLEEP = alias(shutil.which("sleep"), "sleep")
BLOCK = 16_384

# The shells inherit these.
for inherited in (signal.SIGHUP, signal.SIGINT, signal.SIGQUIT, signal.SIGTSTP):
    signal.signal(inherited, signal.SIG_DFL)


def open_terminal(shell):
    master, slave = pty.openpty()
    start([*shell.split(), "-i"], stdin=slave, stdout=slave, stderr=slave, start_new_session=True,
          preexec_fn=lambda: fcntl.ioctl(0, termios.TIOCSCTTY, 0))
    os.close(slave)
    return master


def typed(shell, line):
    os.write(open_terminal(shell), f"{line}\n".encode())


def end_sleeps():
    for pid, words in commands().items():
        if words[0] == SLEEP:
            send(pid, signal.SIGTERM)


@atexit.register
def end_what_was_typed():
    for pid, words in commands().items():
        if any(os.path.basename(path) == os.path.basename(word)
               for path in (DD, SLEEP) for word in " ".join(words).split()):
            send(pid, signal.SIGKILL)


class Case:
    """A line typed in a shell. Each COPY in it is a dd that goes on until the script finishes it,
    and the first is the one on test. READ is one that writes to a pipe, which has to lead to OUT.
    SLEEP lasts until end_sleeps, MARK leaves a file, and STATUS leaves $? in that file."""

    numbers = itertools.count()

    def __init__(self, shell, line, terminal=None):
        self.name = f"{shell}: {line}"
        self.feeds, self.fed, self.was_paused = {}, {}, False
        self.screen = b""
        self.mark = f"mark.{next(self.numbers)}"
        line = re.sub("COPY|READ", self.add_copy, line)
        self.source = next(iter(self.feeds))
        line = line.replace("OUT", f"{self.source}.out").replace("MARK", f"touch {self.mark}")
        line = line.replace("STATUS", f"echo $? >{self.mark}")
        self.terminal = terminal or open_terminal(shell)
        self.type(line)

    def then(self, line):
        """Types another case in the same terminal."""
        return Case(self.name, line, self.terminal)

    def add_copy(self, word):
        source = f"{MEMORY}/{next(self.numbers)}"
        os.mkfifo(source)
        self.feeds[source], self.fed[source] = os.open(source, os.O_RDWR | os.O_NONBLOCK), 0
        return self.command_for(word[0], source)

    def command_for(self, word, source):
        output = f"of={source}.out" if word == "COPY" else ""
        return f"{DD} if={source} {output} bs=64k status=none"

    def is_run_by(self, words):
        return words[:2] == [DD, f"if={self.source}"]

    def type(self, line):
        os.write(self.terminal, line.replace("SLEEP", f"{SLEEP} 200").encode() + b"\n")

    def press(self, key):
        os.write(self.terminal, key.encode())

    def shown(self):
        with contextlib.suppress(OSError):
            while select.select([self.terminal], [], [], 0)[0]:
                self.screen += os.read(self.terminal, 65536)
        return self.screen.decode(errors="replace")

    def has_begun(self):
        return all(os.path.exists(f"{source}.out") for source in self.feeds)

    def feed(self):
        for source, feed in self.feeds.items():
            with contextlib.suppress(BlockingIOError):
                self.fed[source] += os.write(feed, bytes(BLOCK))

    def is_paused(self):
        return is_there_and_stopped(self.pid)

    def has_ended(self):
        return not os.path.exists(f"/proc/{self.pid}/exe")

    def size(self):
        return os.path.getsize(f"{self.source}.out")

    def is_whole(self):
        return all(os.path.getsize(f"{source}.out") == size for source, size in self.fed.items())

    def has_left_mark(self):
        return os.path.exists(self.mark)

    def status(self):
        with contextlib.suppress(FileNotFoundError), open(self.mark) as file:
            return file.read().strip()

    def state(self, page):
        return state_in(page, self.pid)


def cases_of(*lines):
    return [Case(shell, line.replace("SH", shell)) for shell in ("bash", "dash") for line in lines]


def begin(cases):
    def are_all_found():
        running = commands().items()
        for case in cases:
            case.pid = min((pid for pid, words in running if case.is_run_by(words)), default=None)
        return all(case.pid and case.has_begun() for case in cases)

    wait_until(are_all_found, "every copy has begun")
    for case in cases:
        case.shells = ancestors_in_session(case.pid)


def feed_until_each(cases, condition, what, seconds=40):
    """Keeps the copies busy until the condition has held for each, given the latest report."""
    left = set(cases)

    def feed_and_check():
        page = latest_page()
        for case in cases:
            case.feed()
            case.was_paused = case.was_paused or case.is_paused()
        left.difference_update([case for case in left if condition(case, page)])
        return not left

    try:
        wait_until(feed_and_check, what, seconds)
    except AssertionError:
        print(*sorted(case.name for case in left), sep="\n")
        raise


def pause(cases):
    begin(cases)
    feed_until_each(cases, lambda case, _: case.is_paused(), "each copy is paused")
    return cases


def feed_for(cases, seconds):
    end = time.monotonic() + seconds
    feed_until_each(cases, lambda *_: time.monotonic() > end, "the time is up")


def expect_of_each(cases, condition, complaint):
    wrong = [case.name for case in cases if not condition(case)]
    assert not wrong, "\n".join([complaint, *wrong])


def finish(cases):
    """Lets each copy come to the end of its source, and expects it to be whole."""
    for case in cases:
        for feed in case.feeds.values():
            os.close(feed)
        case.feeds = {}
    with contextlib.suppress(AssertionError):
        wait_until(lambda: all(case.is_whole() for case in cases), "the copies are whole", 10)
    expect_of_each(cases, lambda case: case.is_whole(), "these copies were killed:")


def finish_unnoticed(cases):
    """Expects each line's STATUS to wait for its copies and to be 0, with no word of a stop."""
    expect_of_each(cases, lambda case: not case.has_left_mark(), "these went on too soon:")
    finish(cases)
    feed_until_each(cases, lambda case, _: case.status() == "0", "each status is 0")
    expect_of_each(cases, lambda case: "Stopped" not in case.shown(), "these shells noticed:")
