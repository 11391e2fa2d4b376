#!/usr/bin/env python3
"""Runs workers of $PROGRAM at a real terminal."""
import fcntl
import os
import subprocess
import termios

PROGRAM = os.environ["PROGRAM"]
REPORT = "shrinkq: this worker's program tried to use the terminal, so it takes no more tasks"


def run(*arguments):
    return subprocess.run([PROGRAM, "q", *arguments], stdout=subprocess.PIPE, text=True,
                          check=True).stdout


def work(job, stops_output=False):
    """Runs a worker on 20 tasks. Returns how it ended, and each task's status and attempts."""
    if os.path.exists("q"):
        os.remove("q")
    run("create")
    run("add", *["task"] * 20)

    controller, terminal = os.openpty()
    if stops_output:
        modes = termios.tcgetattr(terminal)
        modes[3] |= termios.TOSTOP
        termios.tcsetattr(terminal, termios.TCSANOW, modes)
    ended = subprocess.run([PROGRAM, "q", "work", "--until-empty", "sh", "-c", job], stdin=terminal,
                           stdout=terminal, stderr=subprocess.PIPE, text=True, timeout=100,
                           start_new_session=True,
                           preexec_fn=lambda: fcntl.ioctl(0, termios.TIOCSCTTY, 0))
    os.close(controller)
    os.close(terminal)
    return ended, [" ".join(line.split()[1:3]) for line in run("list").splitlines()]


print("a program that reads the terminal, sets its modes or may not write to it ends the worker")
for job, stops_output in [("read x </dev/tty", False), ("cat /dev/tty | cat; true", False),
                          ("stty -echo </dev/tty", False), ("cat", True)]:
    ended, states = work(job, stops_output)
    assert ended.returncode == 1 and states == ["waiting 1"] + ["waiting 0"] * 19, (ended, states)
    assert ended.stderr.splitlines()[-1] == REPORT, ended

print("one that only prints to it doesn't")
ended, states = work("cat")
assert ended.returncode == 0 and states == [], (ended, states)
