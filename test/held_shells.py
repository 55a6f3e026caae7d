#!/usr/bin/env python3
"""With --hold-shells, a copy that's typed plainly takes turns, and no real shell notices."""
import os
import shutil
import tarfile

from crowds import crowd_the_drive
from feeding import begin, expect_of_each, feed_until_each
from harness import MEMORY, alias, end_turns, held_shells, report, watching
from processes import is_there_and_stopped
from terminals import Case, cases_of, finish_unnoticed

TAR = alias(shutil.which("tar"), "tar")
with open(f"{MEMORY}/clip", "wb") as clip:
    clip.write(bytes(65_536))


class Archive(Case):
    """A `tar -czf` that adds one more clip each time that it's fed."""

    def command_for(self, _word, source):
        return f"{TAR} -T {source} --hard-dereference -Pczf {source}.out"

    def is_run_by(self, words):
        return words[:3] == [TAR, "-T", self.source]

    def feed(self):
        for feed in self.feeds.values():
            os.write(feed, f"{MEMORY}/clip\n".encode())
            self.fed[self.source] += 1

    def is_whole(self):
        return self.has_left_mark() and (
            len(tarfile.open(f"{self.source}.out").getnames()) == self.fed[self.source])


LINES = ["COPY", "COPY | tee log", "x=$(COPY)", "for i in 1; do COPY; done", "COPY & wait",
         "COPY & wait $!", "COPY & COPY & wait", "x=$(COPY; :)", "SH -i\nCOPY"]
SCRIPTS = ["SH -c 'set -m; COPY; STATUS'", "SH -c 'set -m; COPY & wait; STATUS'",
           "bash -c 'set -m; COPY; STATUS' & wait"]
foreground = cases_of(*(f"{line}; STATUS" for line in LINES), *SCRIPTS)
foreground += cases_of("COPY; STATUS", kind=Archive)
scripted = cases_of("SH -c 'COPY; STATUS'")
unsafe = cases_of("COPY & SLEEP")
cases = foreground + scripted + unsafe
begin(cases)

turns = crowd_the_drive(*watching(TAR))
feed_until_each(cases, lambda case, page: case in scripted + unsafe
                or case.state(page) == "foreground", "each copy is in the foreground")
expect_of_each(foreground, lambda case: not case.was_paused, "these were paused:")
assert "--hold-shells" in report() and "Held" not in report()
end_turns(turns)


def is_paused_with_its_shells(case, page):
    assert not any(map(is_there_and_stopped, case.shells)) or case in foreground, case.name
    if case not in foreground:
        return case.is_paused() if case in scripted else case.state(page) == "unsafe"
    return (case.state(page) == "waiting" and set(case.shells) <= held_shells(page)
            and all(map(is_there_and_stopped, [case.pid, *case.shells])))


def has_its_turn(case, page):
    return (case.state(page) == "running" and held_shells(page).isdisjoint(case.shells)
            and not any(map(is_there_and_stopped, [case.pid, *case.shells])))


turns = crowd_the_drive("--hold-shells", "--max-wait", "2", *watching(TAR))
feed_until_each(cases, is_paused_with_its_shells, "each copy is paused with its shells")
for case in foreground:
    case.type(f"test -e {case.mark} && : >{case.mark}.later")
feed_until_each(foreground, has_its_turn, "each copy has had its turn")
expect_of_each(unsafe, lambda case: not case.was_paused, "these were paused:")

finish_unnoticed(foreground + scripted)
feed_until_each(foreground, lambda case, _: os.path.exists(f"{case.mark}.later"),
                "the line that was typed meanwhile has run")
