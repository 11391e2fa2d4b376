#!/usr/bin/env python3
"""Changes the limit of a queue of 100,000 tasks with $PROGRAM, and kills it as it does so."""
import os
import random
import subprocess
import time

PROGRAM = os.environ["PROGRAM"]
MANY = 100_000


def run(*arguments, input=""):
    return subprocess.run([PROGRAM, "q", *arguments], input=input, stdout=subprocess.PIPE,
                          text=True, check=True, timeout=30).stdout


def ask(session, request):
    session.stdin.write(request + "\n")
    session.stdin.flush()
    return session.stdout.readline().strip()


run("create")
ids = run("add", "--lines", input="task\n" * MANY)

# Failing each one would take a sync, so this writes the counts, which no checksum covers.
with open("q", "r+b") as file:
    for id in ids.split():
        os.pwrite(file.fileno(), b"\2", int(id) + 1)

print("a lower limit sets them all aside")
assert run("status").startswith(f"waiting {MANY}\n")
assert run("limit", "1") == ""
all_aside = "".join(f"{id} aside 2 4\n" for id in ids.split())
assert run("list") == all_aside

print("they stay aside, wherever raising it is killed")
for _ in range(10):
    process = subprocess.Popen([PROGRAM, "q", "limit", "10"])
    time.sleep(random.uniform(0, 0.1))
    process.kill()
    assert process.wait() in (0, -9)
    assert run("limit") in (["10\n"] if process.returncode == 0 else ["1\n", "10\n"])
    assert run("list") == all_aside
    run("limit", "1")

print("a running session follows the limit")
last = run("add", "last").strip()
session = subprocess.Popen([PROGRAM, "q", "session"], stdin=subprocess.PIPE, stdout=subprocess.PIPE,
                           text=True)
try:
    assert ask(session, "take") == f"task {last} 1 4" and session.stdout.readline() == "last\n"
    assert run("limit", "10") == ""
    assert ask(session, f"fail {last}") == "waiting"
    assert ask(session, "take") == f"task {last} 2 4" and session.stdout.readline() == "last\n"
    assert ask(session, f"done {last}") == "done"
    assert ask(session, "take") == "empty"
    assert run("list") == all_aside

    assert run("retry", "--all") == ids
    assert ask(session, "take") == "task 4096 1 4" and session.stdout.readline() == "task\n"
finally:
    session.kill()
    session.wait()
