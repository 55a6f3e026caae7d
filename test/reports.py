#!/usr/bin/env python3
"""Without a terminal, a report is only printed if it's new. Its reasons come in a fixed order."""
import time

from crowds import watch
from feeding import begin, feed_until_each
from harness import DD, MEMORY, report, wait_until
from processes import commands
from terminals import Case, typed

turns = watch("--turn", "1s")
wait_until(report, "there's a report")
time.sleep(3)
assert report() == "No copies are running.\n\n"

typed("bash", f"{DD} if=/dev/zero of={MEMORY}/zeros bs=1 &")
wait_until(lambda: any(words[0] == DD for words in commands().values()), "that copy has begun")
cases = []
for line in ("sh -c 'COPY & SLEEP'", "COPY & SLEEP", "COPY"):
    cases.append(Case("bash", line))
    begin(cases)

REASONS = ["A foreground copy", "at its prompt", "with its script", "a character device"]


def has_every_reason(_case, page):
    places = [page.find(reason) for reason in REASONS]
    if -1 in places:
        return False
    assert places == sorted(places), page
    return True


feed_until_each(cases, has_every_reason, "all four reasons are given")
