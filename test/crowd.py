#!/usr/bin/env python3
# Crowds a built server that can open only a few files, and then has a player get in.
# The test runner sets PROGRAM.
import os
import socket
import subprocess
import tempfile
import threading
import time
import traceback
from concurrent.futures import ThreadPoolExecutor
from contextlib import suppress

FULL = "Sorry, the server is full. Goodbye.\n"
NO_PLACE = "Sorry, too many people are watching. You can still use `map`.\n"
KEY_OVERUSED = "Sorry, your key is in use on too many connections. Goodbye.\n"
FAST = 20_000_000  # bytes a second


class Client:
    def __init__(self, port):
        self.socket = socket.create_connection(("127.0.0.1", port), timeout=30)
        self.lines = self.socket.makefile()
        self.greeting = self.receive()

    def receive(self):
        message = ""
        while (line := self.lines.readline()) != "\n":
            assert line, "the server closed the connection"
            message += line
        return message

    def ask(self, command):
        assert self.greeting != FULL, f"the server was too full for `{command.split()[0]}`"
        self.socket.sendall(f"{command}\n".encode())
        return self.receive()


# Returns the player's key.
def join_and_quit(port, name):
    player = Client(port)
    key = player.ask(f"join {name}").split()[-1]
    player.ask("quit")
    assert player.lines.read() == ""
    return key


# Tries once a second, as a player would.
def resume_within_10_seconds(port, key):
    deadline = time.monotonic() + 10
    while (player := Client(port)).greeting == FULL and time.monotonic() < deadline:
        time.sleep(1)

    assert player.ask(f"resume {key}").startswith("Welcome")
    assert time.monotonic() < deadline, "a player was kept out for over 10 seconds"


def a_player_gets_past_watchers(port):
    key = join_and_quit(port, "Ann")
    guests = [Client(port) for _ in range(80)]
    replies = [guest.ask("watch on") for guest in guests]
    time.sleep(12)
    assert Client(port).ask(f"resume {key}") == "Welcome, Ann. You tend the rust spring (R).\n"

    assert all(reply.startswith("Season 1, day 0 ") for reply in replies[:32])
    assert replies[32:] == [NO_PLACE] * 48
    assert all(guest.receive().startswith("Season 1, day 1 ") for guest in guests[:32])


def a_newcomer_gets_past_silent_guests(port, last_words=b""):
    ann = Client(port)
    ann.ask("join Ann")

    guests = []
    while (guest := Client(port)).greeting != FULL:
        guest.ask("map")
        guests.append(guest)
        assert len(guests) < 128, "the server never filled"

    for guest in guests:
        guest.socket.sendall(last_words)

    time.sleep(12)
    assert Client(port).ask("join Bo").startswith("Welcome, Bo. You tend the jade spring")
    assert "rust Ann" in ann.ask("score")


def a_newcomer_gets_past_queued_forecasts(port):
    a_newcomer_gets_past_silent_guests(port, b"try 60\n" * 5000)


def a_player_gets_past_a_rivals_connections(port):
    ann = Client(port)
    key = ann.ask("join Ann").split()[-1]
    bo_key = join_and_quit(port, "Bo")

    connections = [ann]
    for _ in range(100):
        connections.append(Client(port))
        assert connections[-1].ask(f"resume {key}").startswith("Welcome, Ann.")

    resume_within_10_seconds(port, bo_key)
    assert all(each.lines.read() == f"{KEY_OVERUSED}\n" for each in connections[:-4])
    assert all("rust Ann" in each.ask("score") for each in connections[-4:])


def keep_reading(guests, bytes_per_second, stop):
    while bytes_per_second and not stop.wait(0.05):
        for guest in guests:
            with suppress(BlockingIOError, ConnectionError):
                guest.socket.recv(bytes_per_second // 20)


# Five players, the watchers and the guests fill the server. Each guest sends the backlog in one
# write, and then only reads.
def a_player_gets_past_backlogs(port, watcher_count, guest_count, backlog, bytes_per_second):
    staying = [Client(port) for _ in range(5 + watcher_count)]
    for seat, client in enumerate(staying):
        client.ask(f"join p{seat}" if seat < 5 else "watch on")

    key = join_and_quit(port, "p5")
    guests = []
    for _ in range(guest_count):
        guests.append(Client(port))
        guests[-1].ask("score")

    assert Client(port).greeting == FULL
    for guest in guests:
        guest.socket.sendall(backlog)
        guest.socket.setblocking(False)

    stop = threading.Event()
    threading.Thread(target=keep_reading, args=(guests, bytes_per_second, stop)).start()
    try:
        resume_within_10_seconds(port, key)
    finally:
        stop.set()

    assert all(client.ask("score").startswith("Season 1") for client in staying)


def run(max_files, case, *arguments):
    folder = tempfile.mkdtemp(dir=".")
    flags = ["--listen", "127.0.0.1:0", "--data", folder, "--day", "15s"]
    limited = ["sh", "-c", f'ulimit -n {max_files} && exec "$@"', "sh", os.environ["PROGRAM"]]
    server = subprocess.Popen([*limited, *flags], stdout=subprocess.PIPE)
    try:
        port = int(server.stdout.readline().split(b":")[-1])
        case(port, *arguments)
    finally:
        server.kill()


# A few cases run side by side, each on a server of its own. The first three mostly wait.
cases = [
    (128, a_player_gets_past_watchers),
    (128, a_newcomer_gets_past_silent_guests),
    (128, a_newcomer_gets_past_queued_forecasts),
    (128, a_player_gets_past_a_rivals_connections),
    (64, a_player_gets_past_backlogs, 32, 3, b"try 60\r\n" * 20_000, FAST),
    (64, a_player_gets_past_backlogs, 32, 3, b"try 10\n" * 20_000, FAST),
    (64, a_player_gets_past_backlogs, 0, 35, b"map\n" * 10_000, 200_000),
    (1024, a_player_gets_past_backlogs, 0, 699, b"join x\n" * 8000, FAST),
    (1024, a_player_gets_past_backlogs, 0, 699, b"join x\n" * 8000, 0),
    # These replies fit in the system's buffers, so the server is done long before the guests are.
    (128, a_player_gets_past_backlogs, 32, 43, b"map\n" * 500, 50_000),
    (128, a_player_gets_past_backlogs, 32, 43, b"map\n" * 500 + b"quit\n", 50_000),
]
with ThreadPoolExecutor(4) as pool:
    jobs = [pool.submit(run, *case) for case in cases]

failures = {number: job.exception() for number, job in enumerate(jobs, 1) if job.exception()}
for failure in failures.values():
    traceback.print_exception(failure)

assert not failures, f"cases {list(failures)} failed"
