#!/usr/bin/env python3
"""Runs $PROGRAM by the real clock, and behind 100,000 delayed tasks."""
import os
import subprocess
import time

PROGRAM = os.environ["PROGRAM"]
MANY = 100_000
LINES = "".join(f"{n}\n" for n in range(MANY))


def run(*arguments, input=""):
    return subprocess.run([PROGRAM, *arguments], input=input, stdout=subprocess.PIPE, text=True,
                          check=True, timeout=60).stdout


def start(*arguments):
    return subprocess.Popen([PROGRAM, *arguments], stdin=subprocess.PIPE, stdout=subprocess.PIPE,
                            text=True)


def ask(session, request):
    session.stdin.write(request + "\n")
    session.stdin.flush()
    return session.stdout.readline().strip()


def bytes_read(process):
    with open(f"/proc/{process.pid}/io") as counters:
        return int(counters.readline().split()[1])


print("a task for later is retried, fails, and is retried with the rest")
run("one", "create", "--max-attempts", "2", "--retry-delay", "3600")
assert run("one", "add", "--at", "2099-01-01T00:00:00Z", "poison") == "4096\n"
run("one", "retry", "4096")
assert (run("one", "session", input="take\nfail 4096\ntake\n")
        == "task 4096 1 6\npoison\ndelayed\nempty\n")
assert run("one", "retry", "--all") == "4096\n"
assert run("one", "work", "--drain", "sh", "-c", 'echo "$SHRINKQ_ID $SHRINKQ_ATTEMPT"; exit 1') \
    == "4096 2\n"

print("the task of a session that's killed waits, and a draining worker takes it")
run("killed", "create", "--retry-delay", "2")
run("killed", "add", "one")
session = start("killed", "session")
before = time.time()
assert ask(session, "take") == "task 4096 1 3"
session.kill()
session.wait()
assert float(run("killed", "work", "--drain", "date", "+%s.%N")) >= before + 2

print("a running worker doesn't read the delayed tasks again, whether it's busy or idle")
run("many", "create", "--retry-delay", "3600")
ids = run("many", "add", "--lines", "--delay", "3600", input=LINES)
size = os.path.getsize("many")
worker = start("many", "work", "printenv", "SHRINKQ_ID")
try:
    assert run("many", "add", "first") == worker.stdout.readline()
    before = bytes_read(worker)
    for id in run("many", "add", *["next"] * 20).splitlines(keepends=True):
        assert worker.stdout.readline() == id
    time.sleep(1)
    assert bytes_read(worker) - before < size / 4

    print("nor when one of them is retried")
    before = bytes_read(worker)
    *kept, last = ids.splitlines(keepends=True)
    run("many", "retry", last.strip())
    assert worker.stdout.readline() == last
    assert bytes_read(worker) - before < size / 4
    ids = "".join(kept) + run("many", "add", "--delay", "3600", "again")
finally:
    worker.terminate()
    worker.wait()

print("retry --all frees them all once they've had an attempt, and a running session finds them")
assert run("many", "retry", "--all") == ""

# Failing each one would take a sync, so this writes the counts, which no checksum covers.
with open("many", "r+b") as file:
    for id in ids.split():
        os.pwrite(file.fileno(), b"\1", int(id) + 1)

session = start("many", "session")
try:
    assert ask(session, "take") == "empty"
    assert run("many", "retry", "--all") == ids
    assert run("many", "status").startswith(f"waiting {MANY}\nrunning 0\ndelayed 0\naside 0\n")
    assert ask(session, "take") == "task 4096 2 1"
finally:
    session.kill()
    session.wait()
