#!/usr/bin/env python3
"""On a real terminal: the display, the ways to quit, and a shell's foreground copy."""
import fcntl
import os
import pty
import re
import select
import shlex
import signal
import struct
import termios

from harness import MEMORY, copier_command, start, start_copier, start_turns, wait_until
from processes import is_stopped


class Terminal:
    def __init__(self):
        self.master, slave = pty.openpty()
        fcntl.ioctl(slave, termios.TIOCSWINSZ, struct.pack("HHHH", 24, 120, 0, 0))
        self.shown = b""
        self.options = dict(stdin=slave, stdout=slave, stderr=slave, start_new_session=True,
                            preexec_fn=lambda: fcntl.ioctl(0, termios.TIOCSCTTY, 0))

    def has_shown(self, text):
        while select.select([self.master], [], [], 0)[0]:
            self.shown += os.read(self.master, 65536)
        # A space may be drawn by moving the cursor over it.
        return text.encode() in re.sub(rb"\x1b\[\d+;\d+H", b" ", self.shown)

    def shows(self, text, process):
        process.send_signal(signal.SIGWINCH)  # Otherwise only the cells that change are sent.
        return self.has_shown(text)

    def type(self, keys):
        os.write(self.master, keys.encode())


copies = [start_copier(MEMORY, "heads", slot) for slot in range(2)]

# These two crowd the same drive, and would be paused if their shells weren't waiting for them.
shells = [Terminal(), Terminal()]
for slot, (shell, rest) in enumerate(zip(shells, ["", " & wait"])):
    start(["bash", "--norc", "-i"], **shell.options)
    shell.type(shlex.join(copier_command(MEMORY, "own-heads", slot)) + rest + "; touch went-on\n")
    wait_until(lambda: os.path.exists(f"{MEMORY}/own-heads.{slot}.out"), "the copy has begun")

for quit_keys in ("q", "Q", "\x03", None):
    terminal = Terminal()
    turns = start_turns(**terminal.options)
    for text in ("better apart", "Next:", "A foreground copy isn't paused"):
        wait_until(lambda: terminal.shows(text, turns), f"the screen says {text}")

    wait_until(lambda: terminal.has_shown("") and any(map(is_stopped, copies)), "a copy is paused")
    terminal.type("x")  # This does nothing.
    for pid in copies:
        wait_until(lambda: terminal.has_shown("") and is_stopped(pid), "the turns go on")
    assert turns.poll() is None

    if quit_keys:
        terminal.type(quit_keys)
        wait_until(lambda: terminal.has_shown("\x1b[?1049l"), "the screen is restored")
        assert turns.wait(10) == 0
    else:
        os.close(terminal.master)
        turns.wait(10)

    assert not any(map(is_stopped, copies))

assert not os.path.exists("went-on"), "the shell went on to its next command"
for shell in shells:
    os.close(shell.master)
