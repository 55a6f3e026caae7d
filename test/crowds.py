"""Starts turns on the dd copies, with or without two others that crowd their drive."""
from harness import DD, MEMORY, report, start_copier, start_turns, wait_until, watching
from processes import is_stopped

crowd = []


def watch(*options, **streams):
    return start_turns(*watching(DD), "--max-wait", "999", *options, **streams)


def watch_a_crowd(*options, **streams):
    if not crowd:
        crowd.extend(start_copier(MEMORY, "heads", slot) for slot in range(2))
    return watch(*options, **streams)


def measure_the_drive(*options, **streams):
    """Starts turns on a trial of two copies, for which any other would wait for minutes."""
    turns = watch_a_crowd("--turn", "600s", *options, **streams)
    wait_until(lambda: any(map(is_stopped, crowd)), "the trial has begun")
    return turns


def crowd_the_drive(*options):
    """Starts turns, and has two copies earn a result by which any other would have to wait."""
    turns = watch_a_crowd(*options)
    wait_until(lambda: "memory: better apart" in report(), "the drive is measured")
    return turns
