#!/usr/bin/env python3
"""Runs workers of $PROGRAM whose outputs are real pipes and sockets, with and without readers."""
import itertools
import os
import socket
import subprocess

from helpers import PROGRAM, Queue

REPORT = "shrinkq: this worker's output is closed: its reader has gone, so it takes no more tasks"

queue = Queue()


def make_queue(size):
    queue.create_anew()
    queue.run("add", "--lines", input="".join(f"{number}\n" for number in range(1, size + 1)))


# Each of these returns an output, and the end that reads it, if that's still open.
def pipe():
    reader, writer = os.pipe()
    return open(writer, "wb"), open(reader, "rb")


def unix_socket():
    return socket.socketpair()


def packet_socket():
    return socket.socketpair(type=socket.SOCK_SEQPACKET)


def datagram_socket():
    return socket.socketpair(type=socket.SOCK_DGRAM)


def tcp_socket():
    with socket.create_server(("127.0.0.1", 0)) as server:
        return socket.create_connection(server.getsockname()), server.accept()[0]


def closed(make):
    writer, reader = make()
    reader.close()
    return writer, None


def shut_down(make, direction):
    writer, reader = make()
    reader.shutdown(direction)
    return writer, reader


def hung_up_terminal():
    controller, terminal = os.openpty()
    os.close(controller)
    return open(terminal, "wb"), None


def full_disk():
    return open("/dev/full", "wb"), None


KINDS = [pipe, unix_socket, packet_socket, datagram_socket, tcp_socket]
LOST = [(closed, kind) for kind in KINDS] + [(shut_down, unix_socket, socket.SHUT_RD)]
NOT_LOST = [(kind,) for kind in KINDS] + [
    (shut_down, unix_socket, socket.SHUT_WR),
    (shut_down, tcp_socket, socket.SHUT_WR),
    (hung_up_terminal,),
    (full_disk,),
]
STREAMS = {"stdout": 1, "stderr": 2}


def work(output, stream, job, options=("--until-empty",)):
    """Runs a worker on three tasks, with this output for one of its streams."""
    make_queue(3)
    make, *arguments = output
    writer, reader = make(*arguments)
    streams = {"stdout": subprocess.PIPE, "stderr": subprocess.PIPE, stream: writer}
    ended = subprocess.run([PROGRAM, "q", "work", *options, "sh", "-c", job], **streams, text=True,
                           timeout=30)
    writer.close()
    if reader:
        reader.close()
    return ended


print("a worker stops once head has had enough")
make_queue(200)
pipeline = 'set -o pipefail; "$PROGRAM" q work --until-empty awk 1 | head -1'
ended = subprocess.run(["bash", "-c", pipeline], capture_output=True, text=True, timeout=60)
assert (ended.returncode, ended.stdout) == (1, "1\n"), (ended.returncode, ended.stdout)
assert ended.stderr.splitlines()[-1] == REPORT, ended.stderr
oldest, *later = queue.states()
assert oldest == "waiting 1" and set(later) == {"waiting 0"}, (oldest, later)

print("with no reader, one attempt fails at most, however it fails")
for output, stream, options in itertools.product(LOST, STREAMS, [["--until-empty"], []]):
    # Over TCP, a reader is only known to have gone once something has been sent to it.
    printing = f"while echo hello >&{STREAMS[stream]}; do sleep 0.01; done"
    for job in [f"{printing}; exit 1", f"trap '' PIPE; {printing}; exit 7"]:
        ended = work(output, stream, job, options)
        case = (output, stream, ended, queue.states())
        assert ended.returncode == 1, case
        assert queue.states() == ["waiting 1", "waiting 0", "waiting 0"], case
        assert stream == "stderr" or ended.stderr.splitlines()[-1] == REPORT, case

print("with no reader, tasks that succeed are done, until one fails without even printing")
for stream in STREAMS:
    assert work((closed, pipe), stream, "true").returncode == 0 and queue.states() == []
    assert work((closed, pipe), stream, '[ "$(cat)" != 2 ]').returncode == 1
    assert queue.states() == ["waiting 1", "waiting 0"]

print("with a reader, or with no pipe or socket, even SIGPIPE is an ordinary failure")
for output, stream in itertools.product(NOT_LOST, STREAMS):
    ended = work(output, stream, '[ "$(cat)" != 2 ] || kill -PIPE $$')
    states = queue.states()
    assert ended.returncode == 0 and states == ["aside 3"], (output, stream, ended, states)
