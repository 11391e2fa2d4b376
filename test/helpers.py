"""What the Python scripts share. With no #! line, this isn't run as one of them."""
import os
import subprocess

PROGRAM = os.environ["PROGRAM"]


class Queue:
    """Runs $PROGRAM on one file. A command that's run has to succeed within `timeout` seconds."""

    def __init__(self, file="q", timeout=None):
        self.file = file
        self.timeout = timeout

    def run(self, *arguments, input=""):
        """Returns what the command printed."""
        return subprocess.run([PROGRAM, self.file, *arguments], input=input, stdout=subprocess.PIPE,
                              text=True, check=True, timeout=self.timeout).stdout

    def start(self, *arguments, stderr=None):
        return subprocess.Popen([PROGRAM, self.file, *arguments], stdin=subprocess.PIPE,
                                stdout=subprocess.PIPE, stderr=stderr, text=True)

    def create_anew(self):
        if os.path.exists(self.file):
            os.remove(self.file)
        self.run("create")

    def states(self):
        """Returns the status and the attempts of each unfinished task."""
        return [" ".join(line.split()[1:3]) for line in self.run("list").splitlines()]

    def set_attempts(self, ids, count):
        """Writes the counts, which no checksum covers, as failing each task would take a sync."""
        with open(self.file, "r+b") as file:
            for id in ids:
                os.pwrite(file.fileno(), bytes([count]), int(id) + 1)


def ask(session, request):
    """Returns the first line of a session's reply. Raises EOFError if that's cut off."""
    session.stdin.write(request + "\n")
    session.stdin.flush()
    reply = session.stdout.readline()
    if not reply.endswith("\n"):
        raise EOFError
    return reply[:-1]


def bytes_read(process):
    with open(f"/proc/{process.pid}/io") as counters:
        return int(counters.readline().split()[1])
