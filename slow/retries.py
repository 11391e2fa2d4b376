#!/usr/bin/env python3
"""Times retries of $PROGRAM behind gigabytes of delayed tasks. Run it alone, in an empty folder."""
import os
import subprocess
import time

PROGRAM = os.environ["PROGRAM"]


def run(*arguments, input=b""):
    return subprocess.run([PROGRAM, "q", *arguments], input=input, stdout=subprocess.PIPE,
                          check=True).stdout.decode().split()


def within(seconds, what, action):
    before = time.monotonic()
    action()
    took = time.monotonic() - before
    print(f"  {what}: {took:.2f} s")
    assert took < seconds


def retry_each(ids):
    for id in ids:
        run("retry", id)
        time.sleep(0.1)


def wait_until_done(id):
    while subprocess.run([PROGRAM, "q", "show", id], capture_output=True).returncode == 0:
        time.sleep(0.02)


def wait_until_idle(workers):
    def bytes_read(worker):
        with open(f"/proc/{worker.pid}/io") as counters:
            return int(counters.readline().split()[1])

    while min(map(bytes_read, workers)) < os.path.getsize("q"):
        time.sleep(0.1)


for count, size in [(1000, 4_000_000), (100_000, 4000)]:
    print(f"behind {count} delayed tasks of {size} bytes")
    run("create", "--max-attempts", "1")
    aside = run("add", *["x"] * 100)
    run("session", input=b"take\n" * 100)
    for _ in range(20):
        delayed = run("add", "--lines", "--delay", "86400", input=(b"x" * size + b"\n") * (count // 20))

    workers = [subprocess.Popen([PROGRAM, "q", "work", "true"]) for _ in range(4)]
    try:
        wait_until_idle(workers)
        [due] = run("add", "--delay", "1", "due")
        time.sleep(0.8)
        retry_each(aside[:1])
        within(1, "an add after a retry", lambda: run("add", "new"))
        within(2, "a task that falls due", lambda: wait_until_done(due))
        within(10, "50 retries of tasks that are set aside", lambda: retry_each(aside[1:51]))
        within(10, "50 retries of delayed tasks", lambda: retry_each(delayed[-50:]))
        within(2, "the last of those", lambda: wait_until_done(delayed[-1]))

        run("limit", "2")
        time.sleep(0.1)
        within(2, "an add after a higher limit", lambda: run("add", "--delay", "86400", "new"))
        assert run("status")[:8] == f"waiting 0 running 0 delayed {count - 49} aside 49".split()
    finally:
        for worker in workers:
            worker.kill()
            worker.wait()
        os.remove("q")
