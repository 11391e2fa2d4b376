#!/usr/bin/env python3
"""Changes what a queue's name leads to, in every way, under workers and sessions of $PROGRAM."""
import os
import subprocess
import tempfile

from helpers import PROGRAM, Queue, ask

REASON = "the queue has been removed, renamed or replaced"

# Both names lead to the queue. There's a second queue, with the same tasks, at other/q.
FILE, LINK = "data/q", "links/q"

# Shell lines after which neither name leads to it, only the link doesn't, and both still do.
LOSE_BOTH = [
    "rm data/q",
    "rm data/q; $PROGRAM data/q create",
    "mv data/q data/old",
    "mv other/q data/q",
    "rm data/q; ln -s ../other/q data/q",
    "rm data/q; ln -s q data/q",
    "rm data/q; mkdir data/q",
    "rm data/q; mkfifo data/q",
    "rm -r data",
    "rm -r data; touch data",
    "mv data old",
    "mv data old; mv other data",
    "mv data old; ln -s other data",
]
LOSE_LINK = ["rm links/q", "ln -sf ../other/q links/q", "mv other/q links/q", "rm -r links"]
KEEP = ["chmod 600 data/q", "mv data/q old; mv old data/q", "ln data/q old; rm data/q; ln old data/q",
        "ln -sf $PWD/data/q links/q", "mv links old; cp -a old links"]

CASES = [(name, change, change in LOSE_BOTH or (change in LOSE_LINK and name == LINK))
         for name in (FILE, LINK) for change in LOSE_BOTH + LOSE_LINK + KEEP]
TOP = os.getcwd()


def shell(line):
    subprocess.run(["sh", "-ec", line], check=True, stdout=subprocess.DEVNULL)


def set_up(has_spare_name):
    """With a spare name, the queue is only ever renamed. A file with none can't be synced."""
    os.chdir(tempfile.mkdtemp(dir=TOP))
    shell("""mkdir data other links; ln -s ../data/q links/q
             $PROGRAM data/q create; $PROGRAM data/q add apple cherry; cp data/q other/q""")
    if has_spare_name:
        os.link(FILE, "spare")


print("an idle worker ends once its name is lost, and an idle session answers error")
for name, change, _ in filter(lambda case: case[2], CASES):
    set_up(has_spare_name=False)
    worker = Queue(name).start("work", "true", stderr=subprocess.PIPE)
    session = Queue(name).start("session", stderr=subprocess.PIPE)
    try:
        shell('until [ -z "$($PROGRAM data/q list)" ]; do sleep 0.01; done')
        assert ask(session, "take") == "empty"
        shell(change)
        ended = (worker.wait(timeout=10), worker.stderr.read())
        assert ended == (1, f"shrinkq: {name}: {REASON}\n"), (name, change, ended)
        ended = (*session.communicate("take\ntake\n", timeout=30), session.returncode)
        assert ended == (f"error {REASON}\n" * 2, "", 0), (name, change, ended)
    finally:
        worker.kill()
        session.kill()

print("a worker whose queue is renamed runs the tasks that are waiting first")
for name, change, is_lost in CASES:
    for option in ["--until-empty", "--drain"]:
        set_up(has_spare_name=True)
        job = f'cat; echo; if [ $SHRINKQ_ID = 4096 ]; then {change}; fi'
        ended = subprocess.run([PROGRAM, name, "work", option, "sh", "-ec", job],
                               capture_output=True, text=True, timeout=30)
        expected = (1, f"shrinkq: {name}: {REASON}\n") if is_lost else (0, "")
        assert (ended.returncode, ended.stderr) == expected, (change, ended)
        assert ended.stdout == "apple\ncherry\n", (change, ended)

print("so does a session, and it can still finish what it holds")
for name, change, is_lost in CASES:
    set_up(has_spare_name=True)
    with Queue(name).start("session", stderr=subprocess.PIPE) as session:
        assert ask(session, "take") == "task 4096 1 5" and session.stdout.readline() == "apple\n"
        shell(change)
        replies = session.communicate("take\ntake\ndone 4096\nfail 4128\ntake\n", timeout=30)[0]
    nothing = f"error {REASON}" if is_lost else "empty"
    assert session.returncode == 0 and replies.splitlines() == [
        "task 4128 1 6", "cherry", nothing, "done", "waiting", "task 4128 2 6", "cherry",
    ], (name, change, replies)
