#!/usr/bin/env python3
# Crowds a built server that can open only a few files, and then has a player get in.
import sys
import tempfile
import threading
import time
import traceback
from concurrent.futures import ThreadPoolExecutor
from contextlib import contextmanager, suppress
from functools import partial

from terraces import FULL, Client, running

NO_PLACE = "Sorry, too many people are watching. You can still use `map`.\n"
KEY_OVERUSED = "Sorry, your key is in use on too many connections. Goodbye.\n"
FAST = 20_000_000  # bytes a second
ROOM = {64: 40, 128: 80, 1024: 704}  # How many connections fit, by the limit on files.


# Returns the player's key.
def join_and_quit(server, name):
    player = Client(server)
    key = player.join(name)
    player.ask("quit")
    assert player.lines.read() == ""
    return key


# Tries once a second, as a player would.
def resume_within_10_seconds(server, key):
    deadline = time.monotonic() + 10
    while (player := Client(server)).greeting == FULL and time.monotonic() < deadline:
        time.sleep(1)

    assert player.ask(f"resume {key}").startswith("Welcome")
    assert time.monotonic() < deadline, "a player was kept out for over 10 seconds"


def a_player_gets_past_watchers(server, room):
    key = join_and_quit(server, "Ann")
    guests = [Client(server) for _ in range(room)]
    replies = [guest.ask("watch on") for guest in guests]
    time.sleep(12)
    assert Client(server).ask(f"resume {key}") == "Welcome, Ann. You tend the rust spring (R).\n"

    assert all(reply.startswith("Season 1, day 0 ") for reply in replies[:32])
    assert replies[32:] == [NO_PLACE] * (room - 32)
    assert all(guest.receive().startswith("Season 1, day 1 ") for guest in guests[:32])


def a_player_gets_past_a_rivals_connections(server, room):
    ann = Client(server)
    key = ann.join("Ann")
    bo_key = join_and_quit(server, "Bo")

    connections = [ann]
    for _ in range(room + 20):
        connections.append(Client(server))
        assert connections[-1].ask(f"resume {key}").startswith("Welcome, Ann.")

    resume_within_10_seconds(server, bo_key)
    assert all(each.lines.read() == f"{KEY_OVERUSED}\n" for each in connections[:-4])
    assert all("rust Ann" in each.ask("score") for each in connections[-4:])


def keep_reading(guests, bytes_per_second, stop):
    while bytes_per_second and not stop.wait(0.05):
        for guest in guests:
            with suppress(BlockingIOError, ConnectionError):
                guest.socket.recv(bytes_per_second // 20)


# Fills the server with five players, the watchers and other guests. Each of those guests sends the
# backlog in one write, and then only reads, at `pace` bytes a second.
@contextmanager
def crowded(server, room, watchers=0, backlog=b"", pace=0):
    staying = [Client(server) for _ in range(5 + watchers)]
    for seat, client in enumerate(staying):
        client.ask(f"join p{seat}" if seat < 5 else "watch on")

    guests = []
    for _ in range(room - len(staying)):
        guests.append(Client(server))
        guests[-1].ask("score")

    assert Client(server).greeting == FULL
    for guest in guests:
        guest.socket.sendall(backlog)
        guest.socket.setblocking(False)

    stop = threading.Event()
    threading.Thread(target=keep_reading, args=(guests, pace, stop)).start()
    try:
        yield
    finally:
        stop.set()

    for client in staying:
        score = client.ask("score")
        assert score.startswith("Season 1") and all(f" p{seat} " in score for seat in range(5))


def a_player_gets_past_guests(server, room, **crowd):
    key = join_and_quit(server, "Ann")
    with crowded(server, room, **crowd):
        resume_within_10_seconds(server, key)


# The newcomer tries just once.
def a_newcomer_gets_past_guests(server, room, **crowd):
    with crowded(server, room, **crowd):
        time.sleep(12)
        assert Client(server).ask("join Bo").startswith("Welcome, Bo. You tend the teal spring")


def run(max_files, case):
    with running(day="15s", data=tempfile.mkdtemp(dir="."), max_files=max_files) as server:
        case(server, ROOM[max_files])


def player_past(**crowd):
    return partial(a_player_gets_past_guests, **crowd)


# A few cases run side by side, each on a server of its own. The first three mostly wait.
cases = {
    "watchers": (128, a_player_gets_past_watchers),
    "a newcomer, and idle guests": (128, a_newcomer_gets_past_guests),
    "a newcomer, and unread forecasts": (
        128, partial(a_newcomer_gets_past_guests, backlog=b"try 60\n" * 5000)),
    "a rival's connections": (128, a_player_gets_past_a_rivals_connections),
    "long forecasts": (64, player_past(watchers=32, backlog=b"try 60\r\n" * 20_000, pace=FAST)),
    "short forecasts": (64, player_past(watchers=32, backlog=b"try 10\n" * 20_000, pace=FAST)),
    "slowly read maps": (64, player_past(backlog=b"map\n" * 10_000, pace=200_000)),
    "refused joins": (1024, player_past(backlog=b"join x\n" * 8000, pace=FAST)),
    "unread refused joins": (1024, player_past(backlog=b"join x\n" * 8000)),
    # These replies fit in the system's buffers, so the server is done long before the guests are.
    "buffered maps": (128, player_past(watchers=32, backlog=b"map\n" * 500, pace=50_000)),
    "buffered maps, and then quit": (
        128, player_past(watchers=32, backlog=b"map\n" * 500 + b"quit\n", pace=50_000)),
}
with ThreadPoolExecutor(4) as pool:
    jobs = {name: pool.submit(run, *case) for name, case in cases.items()}

failures = {name: job.exception() for name, job in jobs.items() if job.exception()}
for name, failure in failures.items():
    print(f"The case of {name} failed:", file=sys.stderr)
    traceback.print_exception(failure)

assert not failures, f"these cases failed: {'; '.join(failures)}"
