#!/usr/bin/env python3
"""Whatever a shell with job control does before `wait`, the next command waits for the copy."""
import os
import time

from crowds import crowd_the_drive
from feeding import begin, end_sleeps, expect_of_each, feed_until_each, finish
from harness import end_turns, wait_until
from terminals import Case, cases_of

# Each of these lasts until the sleeps are ended, a line is typed and there's a file named over.
INTERLUDES = ["SLEEP", "SLEEP | cat", "(SLEEP; :)", "answer=$(SLEEP)", "cat", "read line",
              "read line <gate", "until test -e over; do sleep 0.01; done", "SH -i",
              "set +m; SLEEP"]
lines = [f"{start} & {interlude}; wait; MARK"
         for start in ("COPY", "nohup COPY", "READ | cat >OUT", "COPY && :")
         for interlude in INTERLUDES]

os.mkfifo("gate")
turns = crowd_the_drive()
cases = cases_of(*lines, *(f"SH -c 'set -m; {line}'" for line in lines if "SH -i" not in line))
cases += [Case(shell, f"COPY & read {options} line; wait; MARK")
          for shell in ("bash", "bash --noediting")
          for options in ("-s", "-t 200", "-n 1")]
at_prompt = [Case(shell, "COPY &") for shell in ("bash", "bash --noediting", "dash")]
begin(cases + at_prompt)

feed_until_each(cases + at_prompt,
                lambda case, page: case.was_paused or case.state(page) in ("unsafe", "foreground"),
                "each copy is paused or left alone")
expect_of_each(at_prompt, lambda case: case.was_paused, "these were left alone for no reason:")

end_sleeps()
open("over", "w").close()
with open("gate", "w") as gate:
    gate.write("\n" * len(cases))
for case in cases:
    os.write(case.terminal, b"\x04" if "& cat" in case.name or "sh -i" in case.name else b"\n")
time.sleep(1)  # Nothing shows that every shell has had its chance to go on.
expect_of_each(cases, lambda case: not case.has_left_mark(), "these went on too soon:")

end_turns(turns)
finish(cases + at_prompt)
try:
    wait_until(lambda: all(case.has_left_mark() for case in cases), "the next commands have run")
finally:
    expect_of_each(cases, Case.has_left_mark, "these never went on:")
