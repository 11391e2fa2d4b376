#!/usr/bin/env python3
"""Times retries of $PROGRAM behind gigabytes of delayed tasks. Run it alone, in an empty folder."""
import os
import subprocess
import sys
import time

sys.path.insert(0, os.path.join(os.path.dirname(__file__), "..", "test"))
from helpers import PROGRAM, Queue, bytes_read

queue = Queue()


def within(seconds, what, action):
    before = time.monotonic()
    action()
    took = time.monotonic() - before
    print(f"  {what}: {took:.2f} s")
    assert took < seconds


def retry_each(ids):
    for id in ids:
        queue.run("retry", id)
        time.sleep(0.1)


def wait_until_done(id):
    while subprocess.run([PROGRAM, "q", "show", id], capture_output=True).returncode == 0:
        time.sleep(0.02)


def wait_until_idle(workers):
    while min(map(bytes_read, workers)) < os.path.getsize("q"):
        time.sleep(0.1)


for count, size in [(1000, 4_000_000), (100_000, 4000)]:
    print(f"behind {count} delayed tasks of {size} bytes")
    queue.run("create", "--max-attempts", "1")
    aside = queue.run("add", *["x"] * 100).split()
    queue.run("session", input="take\n" * 100)
    for _ in range(20):
        lines = ("x" * size + "\n") * (count // 20)
        delayed = queue.run("add", "--lines", "--delay", "86400", input=lines).split()

    workers = [queue.start("work", "true") for _ in range(4)]
    try:
        wait_until_idle(workers)
        [due] = queue.run("add", "--delay", "1", "due").split()
        time.sleep(0.8)
        retry_each(aside[:1])
        within(1, "an add after a retry", lambda: queue.run("add", "new"))
        within(2, "a task that falls due", lambda: wait_until_done(due))
        within(10, "50 retries of tasks that are set aside", lambda: retry_each(aside[1:51]))
        within(10, "50 retries of delayed tasks", lambda: retry_each(delayed[-50:]))
        within(2, "the last of those", lambda: wait_until_done(delayed[-1]))

        queue.run("limit", "2")
        time.sleep(0.1)
        within(2, "an add after a higher limit",
               lambda: queue.run("add", "--delay", "86400", "new"))
        totals = f"waiting 0\nrunning 0\ndelayed {count - 49}\naside 49\n"
        assert queue.run("status").startswith(totals)
    finally:
        for worker in workers:
            worker.kill()
            worker.wait()
        os.remove("q")
