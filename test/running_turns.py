#!/usr/bin/env python3
"""Copies take turns while their shell or script is running turns, but not if it has gone on."""
import os
import re
import shlex
import sys

from harness import DD, DRIVES, HERE, PROGRAM, watching
from processes import commands, is_there_and_stopped
from terminals import Case, begin, feed_until_each


def case_of(shell, form, way):
    """Each case has a turns of its own, which watches just its two copies."""
    home = f"{HERE}/home.{next(Case.numbers)}"
    turns = shlex.join([PROGRAM, *DRIVES, *watching(DD), "--turn", "3s"]) + " --pid $a --pid $b"
    line = f"export HOME={home}; COPY & a=$!; COPY & b=$!; {way}"
    line = line.replace("TURNS", turns).replace("LOG", f"{home}.log")
    case = Case(shell, f"{shell} -c {shlex.quote(line)}" if form == "script" else line)
    case.name, case.log = f"{shell}, {form}: {way}", f"{home}.log"
    return case


def cases_of(*ways):
    return [case_of(shell, form, way)
            for shell in ("bash", "dash") for form in ("typed", "script") for way in ways]


RUN = f'{sys.executable} -c "import subprocess, sys; subprocess.run(sys.argv[1:], timeout=200)"'
running = cases_of("TURNS", "TURNS; :", "TURNS | tee LOG", "(TURNS; :); :", "answer=$(TURNS)",
                   "timeout 200 TURNS >LOG </dev/null", f"{RUN} TURNS")
gone_on = cases_of("TURNS >LOG & SLEEP", "TURNS >LOG & SLEEP; wait $a $b",
                   "timeout 200 TURNS >LOG & SLEEP", "(TURNS >LOG & SLEEP; :); :")
cases = running + gone_on
begin(cases)
pids = {words[1]: pid for pid, words in commands().items() if words[0] == DD}
paused = set()


def is_settled(case, _):
    both = [pids[f"if={source}"] for source in case.feeds]
    paused.update(filter(is_there_and_stopped, both))
    if case in running:
        return paused.issuperset(both)
    assert paused.isdisjoint(both), f"paused in {case.name}"
    if os.path.exists(case.log):
        with open(case.log) as log:
            return len(re.findall(r"\d +unsafe", log.read())) >= 2


feed_until_each(cases, is_settled, "both copies have been paused, or both are unsafe")
