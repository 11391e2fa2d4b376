#!/usr/bin/env python3
"""Runs $PROGRAM on a queue that has had a terabyte of tasks, which is too much to read through."""
import os
import struct

from helpers import Queue

END = 1 << 40

queue = Queue(timeout=30)


def crc32c(data):
    crc = 0xFFFFFFFF
    for byte in data:
        crc ^= byte
        for _ in range(8):
            crc = (crc >> 1) ^ (0x82F63B78 if crc & 1 else 0)
    return crc ^ 0xFFFFFFFF


# One task fills the first block after the header's, and all from there to the end is a hole.
oldest, newest = "a" * 3968, "b" * 10_000
queue.run("create")
assert queue.run("add", oldest) == "4096\n"
header = struct.pack("<8sQIB", b"SHRINKQ1", END, 0, 3)
with open("q", "r+b") as file:
    file.write((header + struct.pack("<I", crc32c(header))) * 2)
    file.truncate(END)

assert queue.run("add", newest) == f"{END}\n"
assert queue.run("list") == f"4096 waiting 0 3968\n{END} waiting 0 10000\n"
assert (queue.run("session", input=f"take\ntake\ndone {END}\ntake\n")
        == f"task 4096 1 3968\n{oldest}\ntask {END} 1 10000\n{newest}\ndone\nempty\n")
assert queue.run("show", "4096") == oldest
with open("q", "rb") as file:
    assert os.lseek(file.fileno(), 8192, os.SEEK_DATA) == END + 8192
os.remove("q")
