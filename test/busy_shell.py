#!/usr/bin/env python3
"""A copy that was typed with `&` is only paused while its shell is at the prompt."""
from crowds import crowd_the_drive, watch
from feeding import begin, end_sleeps, expect_of_each, feed_until_each, finish
from harness import end_turns, report, wait_until
from terminals import cases_of


def wait_for_state(cases, state):
    feed_until_each(cases, lambda case, page: case.state(page) == state
                    and case.is_paused() == (state == "waiting"), f"each copy is {state}")


turns = crowd_the_drive()
cases = cases_of("COPY & SLEEP; wait; MARK")
begin(cases)
feed_until_each(cases, lambda case, page: case.was_paused or case.state(page) == "unsafe",
                "each copy is paused or unsafe")
end_sleeps()
expect_of_each(cases, lambda case: not case.was_paused, "these were paused:")
assert "prompt" in report()
wait_for_state(cases, "foreground")
expect_of_each(cases, lambda case: not (case.was_paused or case.has_left_mark()), "these went on:")
finish(cases)
wait_until(lambda: all(case.has_left_mark() for case in cases), "the next commands have run")

cases = cases_of("COPY &")
begin(cases)
wait_for_state(cases, "waiting")
for case in cases:
    case.type("SLEEP")
wait_for_state(cases, "unsafe")
end_sleeps()
wait_for_state(cases, "waiting")
end_turns(turns)
finish(cases)

# The owner can have such copies paused all the same.
cases = cases_of("COPY & SLEEP; wait; MARK")
begin(cases)
watch("--foreground")
wait_for_state(cases, "waiting")
