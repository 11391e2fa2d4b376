#!/usr/bin/env python3
"""Runs commands of $PROGRAM on 100,000 tasks, beside a session that holds as many as it can."""
import os
import subprocess
import time

PROGRAM = os.environ["PROGRAM"]
MANY = 100_000


def run(*arguments, input=""):
    before = time.monotonic()
    printed = subprocess.run([PROGRAM, "q", *arguments], input=input, stdout=subprocess.PIPE,
                             text=True, check=True, timeout=20).stdout
    print(f"{' '.join(arguments)}: {time.monotonic() - before:.2f} s")
    return printed


# Failing each one would take a sync, so this writes the counts, which no checksum covers.
def set_aside(ids):
    with open("q", "r+b") as file:
        for id in ids:
            os.pwrite(file.fileno(), b"\1", int(id) + 1)


def take(session):
    session.stdin.write("take\n")
    reply = session.stdout.readline().split()
    if reply[0] != "task":
        return None
    assert session.stdout.readline() == "x\n"
    return reply[1]


run("create", "--max-attempts", "1")
ids = run("add", "--lines", input="x\n" * MANY).split()

# The kernel would join the locks of tasks that are next to each other.
set_aside(ids[::2])
with subprocess.Popen([PROGRAM, "q", "session"], stdin=subprocess.PIPE, stdout=subprocess.PIPE,
                      text=True, bufsize=1) as session:
    held = set(iter(lambda: take(session), None))
    assert len(held) >= 1000
    set_aside(ids)

    listed = "".join(f"{id} {'running' if id in held else 'aside'} 1 1\n" for id in ids)
    assert run("status").startswith(f"waiting 0\nrunning {len(held)}\n")
    assert run("list") == listed
    assert run("limit", "5") == ""
    assert run("list") == listed
    assert run("retry", "--all").split() == [id for id in ids if id not in held]
