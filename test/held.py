#!/usr/bin/env python3
"""Runs commands of $PROGRAM on 100,000 tasks, beside a session that holds as many as it can."""
import time

from helpers import Queue, ask

MANY = 100_000

queue = Queue(timeout=20)


def timed(*arguments):
    before = time.monotonic()
    printed = queue.run(*arguments)
    print(f"{' '.join(arguments)}: {time.monotonic() - before:.2f} s")
    return printed


def take(session):
    reply = ask(session, "take").split()
    if reply[0] != "task":
        return None
    assert session.stdout.readline() == "x\n"
    return reply[1]


queue.run("create", "--max-attempts", "1")
ids = queue.run("add", "--lines", input="x\n" * MANY).split()

# The kernel would join the locks of tasks that are next to each other.
queue.set_attempts(ids[::2], 1)
with queue.start("session") as session:
    held = set(iter(lambda: take(session), None))
    assert len(held) >= 1000
    queue.set_attempts(ids, 1)

    listed = "".join(f"{id} {'running' if id in held else 'aside'} 1 1\n" for id in ids)
    assert timed("status").startswith(f"waiting 0\nrunning {len(held)}\n")
    assert timed("list") == listed
    assert timed("limit", "5") == ""
    assert timed("list") == listed
    assert timed("retry", "--all").split() == [id for id in ids if id not in held]
