#!/usr/bin/env python3
"""Runs workers of $PROGRAM whose outputs are real pipes and sockets, with and without readers."""
import os
import subprocess

PROGRAM = os.environ["PROGRAM"]
REPORT = "shrinkq: this worker's output is closed: its reader has gone, so it takes no more tasks"


def run(*arguments, input=""):
    command = [PROGRAM, "q", *arguments]
    return subprocess.run(command, input=input, stdout=subprocess.PIPE, text=True, check=True).stdout


def make_queue(size):
    if os.path.exists("q"):
        os.remove("q")
    run("create")
    run("add", "--lines", input="".join(f"{number}\n" for number in range(1, size + 1)))


def states():
    """Returns the status and the attempts of each unfinished task."""
    return [" ".join(line.split()[1:3]) for line in run("list").splitlines()]


print("a worker stops once head has had enough")
make_queue(200)
pipeline = 'set -o pipefail; "$PROGRAM" q work --until-empty awk 1 | head -1'
ended = subprocess.run(["bash", "-c", pipeline], capture_output=True, text=True, timeout=60)
assert (ended.returncode, ended.stdout) == (1, "1\n"), (ended.returncode, ended.stdout)
assert ended.stderr.splitlines()[-1] == REPORT, ended.stderr
oldest, *later = states()
assert oldest == "waiting 1" and set(later) == {"waiting 0"}, (oldest, later)
