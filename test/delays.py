#!/usr/bin/env python3
"""Runs $PROGRAM by the real clock, and behind 100,000 delayed tasks."""
import os
import time

from helpers import Queue, ask, bytes_read

MANY = 100_000
LINES = "".join(f"{n}\n" for n in range(MANY))

print("a task for later is retried, fails, and is retried with the rest")
one = Queue("one", timeout=60)
one.run("create", "--max-attempts", "2", "--retry-delay", "3600")
assert one.run("add", "--at", "2099-01-01T00:00:00Z", "poison") == "4096\n"
one.run("retry", "4096")
assert (one.run("session", input="take\nfail 4096\ntake\n")
        == "task 4096 1 6\npoison\ndelayed\nempty\n")
assert one.run("retry", "--all") == "4096\n"
assert one.run("work", "--drain", "sh", "-c", 'echo "$SHRINKQ_ID $SHRINKQ_ATTEMPT"; exit 1') \
    == "4096 2\n"

print("the task of a session that's killed waits, and a draining worker takes it")
killed = Queue("killed", timeout=60)
killed.run("create", "--retry-delay", "2")
killed.run("add", "one")
session = killed.start("session")
before = time.time()
assert ask(session, "take") == "task 4096 1 3"
session.kill()
session.wait()
assert float(killed.run("work", "--drain", "date", "+%s.%N")) >= before + 2

print("a running worker doesn't read the delayed tasks again, whether it's busy or idle")
many = Queue("many", timeout=60)
many.run("create", "--retry-delay", "3600")
ids = many.run("add", "--lines", "--delay", "3600", input=LINES)
size = os.path.getsize("many")
worker = many.start("work", "printenv", "SHRINKQ_ID")
try:
    assert many.run("add", "first") == worker.stdout.readline()
    before = bytes_read(worker)
    for id in many.run("add", *["next"] * 20).splitlines(keepends=True):
        assert worker.stdout.readline() == id
    time.sleep(1)
    assert bytes_read(worker) - before < size / 4

    print("nor when one of them is retried")
    before = bytes_read(worker)
    *kept, last = ids.splitlines(keepends=True)
    many.run("retry", last.strip())
    assert worker.stdout.readline() == last
    assert bytes_read(worker) - before < size / 4
    ids = "".join(kept) + many.run("add", "--delay", "3600", "again")
finally:
    worker.terminate()
    worker.wait()

print("retry --all frees them all once they've had an attempt, and a running session finds them")
assert many.run("retry", "--all") == ""
many.set_attempts(ids.split(), 1)

session = many.start("session")
try:
    assert ask(session, "take") == "empty"
    assert many.run("retry", "--all") == ids
    assert many.run("status").startswith(f"waiting {MANY}\nrunning 0\ndelayed 0\naside 0\n")
    assert ask(session, "take") == "task 4096 2 1"
finally:
    session.kill()
    session.wait()
