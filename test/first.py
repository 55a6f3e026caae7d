#!/usr/bin/env python3
"""--first puts a real copy at the front, and lists it whatever its state."""
import os
import re
import shutil
import time
from subprocess import DEVNULL, PIPE

from crowds import crowd_the_drive, watch
from feeding import begin, feed_for, feed_until_each
from harness import (DD, MEMORY, alias, end_turns, held_shells, latest_page, report, start,
                     wait_until, watching)
from processes import is_there_and_stopped
from terminals import Case, finish_unnoticed

holiday, wedding = cases = [Case("bash", "COPY; STATUS") for _ in range(2)]
begin(cases)
FIRST = ["--first", f"if={wedding.source} of=", "--first", "1994"]
LINE = f"\n\nFirst: {wedding.pid}\n"


def has_the_turn(_case, page):
    return (f"Next: {wedding.pid}\n" in page and f"{LINE}Held shells: " in page
            and wedding.state(page) == "running" and holiday.state(page) == "waiting"
            and held_shells(page) == set(holiday.shells))


def has_kept_it_for_two_turns(case, page):
    assert has_the_turn(case, page), page
    assert not any(map(is_there_and_stopped, [wedding.pid, *wedding.shells]))
    assert all(map(is_there_and_stopped, [holiday.pid, *holiday.shells]))
    return time.monotonic() > deadline


# The two copies that earn the result go on, so there are three others that it has to be ahead of.
turns = crowd_the_drive("--hold-shells", *FIRST)
feed_until_each(cases, lambda case, page: has_the_turn(case, page) and " 2 of 999" in page,
                "the marked copy has the turn")
deadline = time.monotonic() + 4
feed_until_each(cases, has_kept_it_for_two_turns, "it has had two more")
end_turns(turns)
finish_unnoticed([holiday])

wedding.was_paused = False
turns = crowd_the_drive(*FIRST)
feed_until_each([wedding], lambda case, page: case.state(page) == "foreground" and LINE in page,
                "it's listed in the foreground")
feed_for([wedding], 2)
assert not wedding.was_paused
wedding.press("\x1a")
feed_until_each([wedding], lambda case, page: case.state(page) == "stopped" and LINE in page,
                "it's listed as stopped")
feed_for([wedding], 2)
end_turns(turns)
assert wedding.is_paused()

# A pipeline is one copy, whichever end has the text. A compressor by itself isn't one.
tar = alias(shutil.which("tar"), "tar")
os.mkdir(f"{MEMORY}/wedding")
with open("wedding", "wb") as video:
    video.truncate(1 << 40)
os.link("wedding", "videos")
reader = start([tar, "-cf", "-", "videos"], stdout=PIPE)
writer = start([tar, "-xf", "-", "-C", f"{MEMORY}/wedding", "--checkpoint=100",
                "--checkpoint-action=sleep=200"], stdin=reader.stdout)
gzip = start(["gzip", "-c", "wedding"], stdout=DEVNULL)
for text, pids in [("wedding", (reader.pid, writer.pid)), ("Wedding", ["none"])]:
    turns = watch(*watching(tar), "--first", text)
    wait_until(lambda: " | " in report(), "the pipeline is listed")
    page = latest_page()
    assert any(f"\n\nFirst: {pid}\n" in page for pid in pids) and "gzip" not in page, page
    end_turns(turns)

# A compressor in the middle isn't part of the command, so it can't be marked.
cat = alias(shutil.which("cat"), "cat")
os.mkfifo("a")
os.open("a", os.O_RDWR)
reader = start([cat, "a"], stdout=PIPE)
gzip = start(["gzip"], stdin=reader.stdout, stdout=PIPE)
start([DD, f"of={MEMORY}/b"], stdin=gzip.stdout)
turns = watch(*watching(cat), f"--pid={reader.pid}", "--first", "gzip")
ROW = rf"here → memory .* {re.escape(f'{cat} a | {DD} of={MEMORY}/b')}\n\nFirst: none\n"
wait_until(lambda: re.search(ROW, report()), "the pipeline is listed, and isn't marked")
end_turns(turns)
