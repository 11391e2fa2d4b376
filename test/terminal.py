#!/usr/bin/env python3
"""Runs workers of $PROGRAM at a real terminal."""
import fcntl
import os
import subprocess
import termios

from helpers import PROGRAM, Queue

REPORT = "shrinkq: this worker's program tried to use the terminal, so it takes no more tasks"

queue = Queue()


def work(job, stops_output=False):
    """Runs a worker on 20 tasks. Returns how it ended, and each task's status and attempts."""
    queue.create_anew()
    queue.run("add", *["task"] * 20)

    controller, terminal = os.openpty()
    if stops_output:
        modes = termios.tcgetattr(terminal)
        modes[3] |= termios.TOSTOP
        termios.tcsetattr(terminal, termios.TCSANOW, modes)
    ended = subprocess.run([PROGRAM, "q", "work", "--until-empty", "sh", "-c", job], stdin=terminal,
                           stdout=terminal, stderr=subprocess.PIPE, text=True, timeout=100,
                           start_new_session=True,
                           preexec_fn=lambda: fcntl.ioctl(0, termios.TIOCSCTTY, 0))
    os.close(controller)
    os.close(terminal)
    return ended, queue.states()


print("a program that reads the terminal, sets its modes or may not write to it ends the worker")
for job, stops_output in [("read x </dev/tty", False), ("cat /dev/tty | cat; true", False),
                          ("stty -echo </dev/tty", False), ("cat", True)]:
    ended, states = work(job, stops_output)
    assert ended.returncode == 1 and states == ["waiting 1"] + ["waiting 0"] * 19, (ended, states)
    assert ended.stderr.splitlines()[-1] == REPORT, ended

print("one that only prints to it doesn't")
ended, states = work("cat")
assert ended.returncode == 0 and states == [], (ended, states)
