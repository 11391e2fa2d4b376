#!/usr/bin/env python3
"""Changes the limit of a queue of 100,000 tasks with $PROGRAM, and kills it as it does so."""
import random
import time

from helpers import Queue, ask

MANY = 100_000

queue = Queue(timeout=30)
queue.run("create")
ids = queue.run("add", "--lines", input="task\n" * MANY)
queue.set_attempts(ids.split(), 2)

print("a lower limit sets them all aside")
assert queue.run("status").startswith(f"waiting {MANY}\n")
assert queue.run("limit", "1") == ""
all_aside = "".join(f"{id} aside 2 4\n" for id in ids.split())
assert queue.run("list") == all_aside

print("they stay aside, wherever raising it is killed")
for _ in range(10):
    process = queue.start("limit", "10")
    time.sleep(random.uniform(0, 0.1))
    process.kill()
    assert process.wait() in (0, -9)
    assert queue.run("limit") in (["10\n"] if process.returncode == 0 else ["1\n", "10\n"])
    assert queue.run("list") == all_aside
    queue.run("limit", "1")

print("a running session follows the limit")
last = queue.run("add", "last").strip()
session = queue.start("session")
try:
    assert ask(session, "take") == f"task {last} 1 4" and session.stdout.readline() == "last\n"
    assert queue.run("limit", "10") == ""
    assert ask(session, f"fail {last}") == "waiting"
    assert ask(session, "take") == f"task {last} 2 4" and session.stdout.readline() == "last\n"
    assert ask(session, f"done {last}") == "done"
    assert ask(session, "take") == "empty"
    assert queue.run("list") == all_aside

    assert queue.run("retry", "--all") == ids
    assert ask(session, "take") == "task 4096 1 4" and session.stdout.readline() == "task\n"
finally:
    session.kill()
    session.wait()
