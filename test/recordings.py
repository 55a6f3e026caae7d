#!/usr/bin/env python3
"""A copy from a character device or a UDP socket is never paused, and other copies still are."""
import contextlib
import gzip
import os
import pty
import re
import shutil
import signal
import socket
import time
import tty

from crowds import crowd, crowd_the_drive, watch
from feeding import FedCopy, expect_of_each, feed_until_each, numbers, pause
from harness import DD, MEMORY, alias, end_turns, report, start, wait_until, watching
from processes import ancestors_in_session, is_stopped, is_there_and_stopped, send
from terminals import Case, typed

CAT = alias(shutil.which("cat"), "cat")


class Stream(FedCopy):
    """A cat that's fed by `sender`. That keeps count of what fits, so that a busy machine can't
    lose any."""

    def __init__(self, name, sender):
        super().__init__(name)
        self.sender, self.sent = sender, b""
        self.output, self.pid_file = (f"{MEMORY}/{next(numbers)}" for _ in range(2))
        os.set_blocking(sender.fileno(), False)

    def feed(self):
        if self.name == "UDP" and len(self.sent) - os.path.getsize(self.output) > 30_000:
            return
        block = os.urandom(10_000)
        with contextlib.suppress(BlockingIOError):
            self.sent += block[:os.write(self.sender.fileno(), block)]

    def is_paused(self):
        return any(map(is_there_and_stopped, [self.pid, *ancestors_in_session(self.pid)]))

    def is_whole(self):
        with contextlib.suppress(EOFError):
            with (gzip.open if "gzip" in self.name else open)(self.output, "rb") as file:
                return file.read() == self.sent


def recording(line):
    """Types the line in bash. DEVICE is a raw pseudo-terminal, and TAPE is a new file."""
    sender, device = pty.openpty()
    tty.setraw(device)
    stream = Stream(line, open(sender, "wb"))
    cat = f"sh -c 'echo $$ > {stream.pid_file}; exec \"$@\"' - {CAT}"
    typed("bash", line.replace("CAT", cat).replace("DEVICE", os.ttyname(device))
          .replace("TAPE", stream.output))
    wait_until(lambda: os.path.exists(stream.pid_file) and os.path.getsize(stream.pid_file), line)
    with open(stream.pid_file) as file:
        stream.pid = int(file.read())
    return stream


def from_socket(name, receiver, sender):
    stream = Stream(name, sender)
    with open(stream.output, "wb") as output:
        stream.pid = start([CAT], stdin=receiver, stdout=output, start_new_session=True).pid
    return stream


def from_udp():
    receiver, sender = (socket.socket(type=socket.SOCK_DGRAM) for _ in range(2))
    receiver.bind(("127.0.0.1", 0))
    sender.connect(receiver.getsockname())
    return from_socket("UDP", receiver, sender)


def from_tcp():
    with socket.create_server(("127.0.0.1", 0)) as server:
        sender = socket.create_connection(server.getsockname())
        return from_socket("TCP", server.accept()[0], sender)


def is_settled(stream, page):
    return stream.was_paused or stream.state(page) == "unsafe"


turns = crowd_the_drive("--hold-shells", *watching(CAT))
recordings = [from_udp(), *map(recording, [
    "CAT DEVICE > TAPE &", "CAT < DEVICE > TAPE &", "CAT DEVICE | gzip > TAPE &",
    "nohup CAT DEVICE > TAPE 2> /dev/null &", "CAT DEVICE > TAPE"])]
feed_until_each(recordings, is_settled, "each recording is paused or unsafe")
expect_of_each(recordings, lambda stream: not stream.was_paused, "these were paused:")
assert "device or a UDP socket" in report() and not re.search("`wait`|nohup|--hold", report())

download = from_tcp()
feed_until_each([download], lambda stream, _: stream.was_paused, "a TCP copy takes turns")
for pid in crowd:
    feed_until_each(recordings, lambda *_: is_stopped(pid), "the other copies take turns", 60)
expect_of_each(recordings, lambda stream: not stream.was_paused, "these were paused:")

[discarder] = pause([Case("bash", ": >OUT; READ of=/dev/zero &")])  # It only writes to a device.
feed_until_each([discarder], lambda case, page: re.search(
    rf"^ *{case.pid} +waiting .* memory → - ", page, re.M), "it's shown as taking turns")
assert not re.search(rf"^ *{discarder.pid} +unsafe", report(), re.M)
send(discarder.pid, signal.SIGKILL)

for device in ("/dev/urandom", "/dev/zero"):
    # A fast machine may finish it between two reports.
    deadline, was_shown = time.monotonic() + 60, False
    while not was_shown:
        assert time.monotonic() < deadline, f"the dd from {device} was never unsafe"
        dd = start([DD, f"if={device}", f"of={MEMORY}/img", "bs=1M", "count=2048", "status=none"],
                   start_new_session=True)
        assert dd.wait(60) == 0 and os.path.getsize(f"{MEMORY}/img") == 2_147_483_648
        os.remove(f"{MEMORY}/img")
        was_shown = re.search(rf"^ *{dd.pid} +unsafe", report(), re.M)

end_turns(turns)

# The owner can have them paused all the same.
turns = watch("--foreground", *watching(CAT))
feed_until_each(recordings[:2], lambda stream, _: stream.was_paused, "each recording is paused")
end_turns(turns)

for stream in recordings + [download]:
    if "gzip" in stream.name:
        written = os.path.getsize(stream.pid_file) + len(stream.sent)
        wait_until(lambda: f"wchar: {written}\n" in open(f"/proc/{stream.pid}/io").read(),
                   "cat has passed it all on")
        stream.sender.close()
    wait_until(stream.is_whole, f"this is whole: {stream.name}")
