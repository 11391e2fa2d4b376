#!/usr/bin/env python3
"""Runs a producer and several workers of $PROGRAM at once on a real file, and kills them at random."""
import os
import random
import threading
from concurrent.futures import ThreadPoolExecutor

from helpers import Queue, ask

BATCHES, BATCH_SIZE, WORKERS = 40, 50, 3

queue = Queue()
lock = threading.Lock()
attempts = {}  # the numbers of the attempts that each id was handed out with
done = set()
kills = 0


def payload_of(number):
    return ("%d;" % number) * random.Random(number).choice([1, 5, 300, 3000])


def produce():
    added = set()
    for batch in range(BATCHES):
        numbers = range(batch * BATCH_SIZE, (batch + 1) * BATCH_SIZE)
        ids = queue.run("add", "--lines", input="".join(payload_of(n) + "\n" for n in numbers))
        added.update(int(id) for id in ids.split())
    return added


def take(session):
    # A task that another worker finishes after this point may rightly be in the reply.
    with lock:
        done_before = set(done)
    reply = ask(session, "take").split()
    if reply == ["empty"]:
        return None

    id, attempt, size = map(int, reply[1:])
    payload = session.stdout.read(size + 1)
    if len(payload) <= size:
        raise EOFError
    assert payload[:-1] == payload_of(int(payload.split(";")[0])), f"{id} has changed"
    assert id not in done_before, f"{id} came back"
    with lock:
        assert attempt not in attempts.setdefault(id, set()), f"an attempt at {id} wasn't counted"
        attempts[id].add(attempt)
    return id


def work_until_empty(session):
    while held := [id for id in [take(session) for _ in range(5)] if id is not None]:
        random.shuffle(held)
        for id in held:
            assert ask(session, f"done {id}") == "done"
            with lock:
                done.add(id)


def work(lifetime):
    """Returns whether the worker was killed before it ran out of tasks."""
    session = queue.start("session")
    killer = threading.Timer(lifetime, session.kill)
    killer.start()
    try:
        work_until_empty(session)
        return False
    except (EOFError, BrokenPipeError):
        assert session.wait() == -9, "a worker ended by itself"
        return True
    finally:
        killer.cancel()
        session.kill()
        session.wait()


def keep_working(producer):
    global kills
    while kills < 200:
        was_produced = producer.done()
        if work(random.uniform(0.005, 0.1)):
            with lock:
                kills += 1
        elif was_produced:
            return


queue.run("create", "--max-attempts", "255")
with ThreadPoolExecutor(WORKERS + 1) as pool:
    producer = pool.submit(produce)
    for worker in [pool.submit(keep_working, producer) for _ in range(WORKERS)]:
        worker.result()
assert not work(lifetime=600)

assert producer.result() == set(attempts), "a task was never handed out"
assert queue.run("list") == ""

# Only the header's block and the last one may still have data.
with open("q", "rb") as file:
    size = os.fstat(file.fileno()).st_size
    assert not any(file.read()[4096 : size - size % 4096])
    assert os.fstat(file.fileno()).st_blocks * 512 <= 16384
print(f"{len(attempts)} tasks, {kills} kills")
