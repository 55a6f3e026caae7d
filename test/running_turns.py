#!/usr/bin/env python3
"""Copies take turns while their shell or script is running turns, but not if it has gone on."""
import os
import re
import shlex
import sys

from feeding import begin, feed_until_each, numbers
from harness import DD, DRIVES, HERE, PROGRAM, watching
from processes import commands, is_there_and_stopped
from terminals import Case, cases_of


class WithOwnTurns(Case):
    """TURNS in its line watches just the copies $a and $b, and has FOLDER as its home."""

    def __init__(self, shell, line):
        home = f"{HERE}/home.{next(numbers)}"
        self.log = f"{home}.log"
        turns = " ".join([PROGRAM, *DRIVES, *watching(DD), "--turn 3s --pid $a --pid $b"])
        super().__init__(
            shell, line.replace("FOLDER", home).replace("LOG", self.log).replace("TURNS", turns))
        self.name = f"{shell}: {line}"


def typed_and_in_scripts(*ways):
    lines = [f"export HOME=FOLDER; COPY & a=$!; COPY & b=$!; {way}" for way in ways]
    return cases_of(*lines, *(f"SH -c {shlex.quote(line)}" for line in lines), kind=WithOwnTurns)


RUN = f'{sys.executable} -c "import subprocess, sys; subprocess.run(sys.argv[1:], timeout=200)"'
running = typed_and_in_scripts(
    "TURNS", "TURNS; :", "TURNS | tee LOG", "(TURNS; :); :", "answer=$(TURNS)",
    "timeout 200 TURNS >LOG </dev/null", f"{RUN} TURNS")
gone_on = typed_and_in_scripts(
    "TURNS >LOG & SLEEP", "TURNS >LOG & SLEEP; wait $a $b",
    "timeout 200 TURNS >LOG & SLEEP", "(TURNS >LOG & SLEEP; :); :")
cases = running + gone_on
begin(cases)
pids = {words[1]: pid for pid, words in commands().items() if words[0] == DD}
paused = set()


def is_settled(case, _):
    both = [pids[f"if={source}"] for source in case.feeds]
    paused.update(filter(is_there_and_stopped, both))
    if case in running:
        return paused.issuperset(both)
    assert paused.isdisjoint(both), f"paused in {case.name}"
    if os.path.exists(case.log):
        with open(case.log) as log:
            return len(re.findall(r"\d +unsafe", log.read())) >= 2


feed_until_each(cases, is_settled, "both copies have been paused, or both are unsafe")
