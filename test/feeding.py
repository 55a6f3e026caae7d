"""Real copies that stay busy for as long as a script feeds them."""
import atexit
import contextlib
import itertools
import os
import re
import shutil
import signal
import time

from harness import DD, MEMORY, alias, latest_page, state_in, wait_until
from processes import ancestors_in_session, commands, is_there_and_stopped, send

SLEEP = alias(shutil.which("sleep"), "sleep")
numbers = itertools.count()


def end_sleeps():
    for pid, words in commands().items():
        if words[0] == SLEEP:
            send(pid, signal.SIGTERM)


@atexit.register
def end_what_was_started():
    for pid, words in commands().items():
        if any(os.path.basename(path) == os.path.basename(word)
               for path in (DD, SLEEP) for word in " ".join(words).split()):
            send(pid, signal.SIGKILL)


class FedCopy:
    """What feed_until_each needs of a copy. Each kind has its own `feed`, and finds its `pid`."""

    def __init__(self, name):
        self.name, self.pid, self.was_paused = name, None, False

    def is_paused(self):
        return is_there_and_stopped(self.pid)

    def state(self, page):
        return state_in(page, self.pid)


class Line(FedCopy):
    """A line for a shell, which `text` has ready to run. Each COPY in it is a dd that goes on until
    the script finishes it, and the first is the one on test. READ is one that writes to a pipe,
    which has to lead to OUT. MARK leaves a file, and STATUS leaves $? in that file."""

    block = 16_384

    def __init__(self, name, line):
        super().__init__(name)
        self.feeds, self.fed = {}, {}
        self.mark = f"mark.{next(numbers)}"
        line = re.sub("COPY|READ", self.add_copy, line)
        self.source = next(iter(self.feeds))
        line = line.replace("OUT", f"{self.source}.out").replace("MARK", f"touch {self.mark}")
        self.text = line.replace("STATUS", f"echo $? >{self.mark}")

    def add_copy(self, word):
        source = f"{MEMORY}/{next(numbers)}"
        os.mkfifo(source)
        self.feeds[source], self.fed[source] = os.open(source, os.O_RDWR | os.O_NONBLOCK), 0
        return self.command_for(word[0], source)

    def command_for(self, word, source):
        output = f"of={source}.out" if word == "COPY" else ""
        return f"{DD} if={source} {output} bs=64k status=none"

    def is_run_by(self, words):
        return words[:2] == [DD, f"if={self.source}"]

    def has_begun(self):
        return all(os.path.exists(f"{source}.out") for source in self.feeds)

    def feed(self):
        for source, feed in self.feeds.items():
            with contextlib.suppress(BlockingIOError):
                self.fed[source] += os.write(feed, bytes(self.block))

    def has_ended(self):
        return not os.path.exists(f"/proc/{self.pid}/exe")

    def size(self):
        return os.path.getsize(f"{self.source}.out")

    def is_whole(self):
        return all(os.path.getsize(f"{source}.out") == size for source, size in self.fed.items())

    def has_left_mark(self):
        return os.path.exists(self.mark)

    def status(self):
        with contextlib.suppress(FileNotFoundError), open(self.mark) as file:
            return file.read().strip()


def begin(cases):
    def are_all_found():
        running = commands().items()
        for case in cases:
            case.pid = min((pid for pid, words in running if case.is_run_by(words)), default=None)
        return all(case.pid and case.has_begun() for case in cases)

    wait_until(are_all_found, "every copy has begun")
    for case in cases:
        case.shells = ancestors_in_session(case.pid)


def feed_until_each(cases, condition, what, seconds=40):
    """Keeps the copies busy until the condition has held for each, given the latest report."""
    left = set(cases)

    def feed_and_check():
        page = latest_page()
        for case in cases:
            case.feed()
            case.was_paused = case.was_paused or case.is_paused()
        left.difference_update([case for case in left if condition(case, page)])
        return not left

    try:
        wait_until(feed_and_check, what, seconds)
    except AssertionError:
        print(*sorted(case.name for case in left), sep="\n")
        raise


def pause(cases):
    begin(cases)
    feed_until_each(cases, lambda case, _: case.is_paused(), "each copy is paused")
    return cases


def feed_for(cases, seconds):
    end = time.monotonic() + seconds
    feed_until_each(cases, lambda *_: time.monotonic() > end, "the time is up")


def expect_of_each(cases, condition, complaint):
    wrong = [case.name for case in cases if not condition(case)]
    assert not wrong, "\n".join([complaint, *wrong])


def finish(cases):
    """Lets each copy come to the end of its source, and expects it to be whole."""
    for case in cases:
        for feed in case.feeds.values():
            os.close(feed)
        case.feeds = {}
    with contextlib.suppress(AssertionError):
        wait_until(lambda: all(case.is_whole() for case in cases), "the copies are whole", 10)
    expect_of_each(cases, lambda case: case.is_whole(), "these copies were killed:")
