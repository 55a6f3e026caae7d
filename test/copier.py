"""copier.py SOURCE DESTINATION HEADS SLOT [SECONDS]: a copy on a drive that hates to seek.

The copiers that are given the same HEADS file slow each other to an eighth of their speed. Each
writes the time in its own SLOT there, for as long as it's running.
"""
import mmap
import os
import sys
import time

source, destination, heads_path, slot = sys.argv[1:5]
seconds = float(sys.argv[5]) if sys.argv[5:] else 300
heads = memoryview(mmap.mmap(os.open(heads_path, os.O_RDWR), 0)).cast("d")
reading = os.open(source, os.O_RDONLY)
writing = os.open(destination, os.O_WRONLY | os.O_CREAT)

# It ends by itself once the test has removed its files.
give_up = time.monotonic() + seconds
while (now := time.monotonic()) < give_up and os.path.exists(source):
    heads[int(slot)] = now
    is_crowded = sum(now - latest < 0.1 for latest in heads) > 1
    os.pwrite(writing, os.pread(reading, 16_384 if is_crowded else 131_072, 0), 0)
    time.sleep(0.005)
