# What the scripts here share: starting the built server, and talking to it. The test runner sets
# PROGRAM, and doesn't run this file, which has no #! line.
import os
import socket
import subprocess
from contextlib import contextmanager

FULL = "Sorry, the server is full. Goodbye.\n"


def command(day, data="data"):
    return [os.environ["PROGRAM"], "--listen", "127.0.0.1:0", "--data", data, "--day", day]


class Server:
    def __init__(self, process):
        self.process = process
        announcement = process.stdout.readline()
        assert announcement.startswith(b"listening"), "the server didn't start"
        self.port = int(announcement.split(b":")[-1])

    def stop(self):
        self.process.terminate()
        assert self.process.wait(20) == 0, "the server didn't stop cleanly"


# Unless it has been stopped, the server is killed at the end, as in a crash.
@contextmanager
def running(day, data="data", max_files=None):
    limit = ["sh", "-c", f'ulimit -n {max_files} && exec "$@"', "sh"] if max_files else []
    process = subprocess.Popen(limit + command(day, data), stdout=subprocess.PIPE)
    try:
        yield Server(process)
    finally:
        process.kill()
        process.wait()


class Client:
    def __init__(self, server):
        self.socket = socket.create_connection(("127.0.0.1", server.port), timeout=30)
        self.lines = self.socket.makefile()
        self.greeting = self.receive()

    def receive(self):
        message = ""
        while (line := self.lines.readline()) != "\n":
            assert line, "the server closed the connection"
            message += line
        return message

    def ask(self, line):
        assert self.greeting != FULL, f"the server was too full for `{line.split()[0]}`"
        self.socket.sendall(f"{line}\n".encode())
        return self.receive()

    # Returns the player's key.
    def join(self, name):
        welcome = self.ask(f"join {name}")
        assert welcome.startswith(f"Welcome, {name}."), welcome
        return welcome.split()[-1]
