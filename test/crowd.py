#!/usr/bin/env python3
# Crowds a built server that can open only 128 files with guests, and then has a player get in.
# The test runner sets PROGRAM and PORT.
import os
import socket
import subprocess
import time
from concurrent.futures import ThreadPoolExecutor

FULL = "Sorry, the server is full. Goodbye.\n"
NO_PLACE = "Sorry, too many people are watching. You can still use `map`.\n"


class Client:
    def __init__(self, port):
        self.socket = socket.create_connection(("127.0.0.1", port), timeout=30)
        self.lines = self.socket.makefile()
        self.greeting = self.receive()

    def receive(self):
        message = ""
        while (line := self.lines.readline()) != "\n":
            assert line, "the server closed the connection"
            message += line
        return message

    def ask(self, command):
        assert self.greeting != FULL, f"the server was too full for `{command.split()[0]}`"
        self.socket.sendall(f"{command}\n".encode())
        return self.receive()


def a_player_gets_past_watchers(port):
    ann = Client(port)
    key = ann.ask("join Ann").split()[-1]
    ann.ask("quit")
    assert ann.lines.read() == ""

    guests = [Client(port) for _ in range(80)]
    replies = [guest.ask("watch on") for guest in guests]
    time.sleep(12)
    assert Client(port).ask(f"resume {key}") == "Welcome, Ann. You tend the rust spring (R).\n"

    assert all(reply.startswith("Season 1, day 0 ") for reply in replies[:32])
    assert replies[32:] == [NO_PLACE] * 48
    assert all(guest.receive().startswith("Season 1, day 1 ") for guest in guests[:32])


def a_newcomer_gets_past_silent_guests(port, last_words=b""):
    ann = Client(port)
    ann.ask("join Ann")

    guests = []
    while (guest := Client(port)).greeting != FULL:
        guest.ask("map")
        guests.append(guest)
        assert len(guests) < 128, "the server never filled"

    for guest in guests:
        guest.socket.sendall(last_words)

    time.sleep(12)
    assert Client(port).ask("join Bo").startswith("Welcome, Bo. You tend the jade spring")
    assert "rust Ann" in ann.ask("score")


def a_newcomer_gets_past_queued_forecasts(port):
    a_newcomer_gets_past_silent_guests(port, b"try 60\n" * 5000)


def run(case, port):
    flags = ["--listen", f"127.0.0.1:{port}", "--data", f"data-{port}", "--day", "15s"]
    limited = ["sh", "-c", 'ulimit -n 128 && exec "$@"', "sh", os.environ["PROGRAM"]]
    server = subprocess.Popen([*limited, *flags], stdout=subprocess.PIPE)
    try:
        assert server.stdout.readline().startswith(b"listening")
        case(port)
    finally:
        server.kill()


# The cases mostly wait, so they run side by side, each on a server of its own.
cases = [
    a_player_gets_past_watchers,
    a_newcomer_gets_past_silent_guests,
    a_newcomer_gets_past_queued_forecasts,
]
first_port = int(os.environ["PORT"])
with ThreadPoolExecutor() as pool:
    list(pool.map(run, cases, range(first_port, first_port + len(cases))))
