#!/usr/bin/env python3
# Crowds a built server that can open only a few files, and then has a player get in.
import tempfile
import threading
import time
import traceback
from concurrent.futures import ThreadPoolExecutor
from contextlib import suppress

from terraces import FULL, Client, running

NO_PLACE = "Sorry, too many people are watching. You can still use `map`.\n"
KEY_OVERUSED = "Sorry, your key is in use on too many connections. Goodbye.\n"
FAST = 20_000_000  # bytes a second


# Returns the player's key.
def join_and_quit(server, name):
    player = Client(server)
    key = player.join(name)
    player.ask("quit")
    assert player.lines.read() == ""
    return key


# Tries once a second, as a player would.
def resume_within_10_seconds(server, key):
    deadline = time.monotonic() + 10
    while (player := Client(server)).greeting == FULL and time.monotonic() < deadline:
        time.sleep(1)

    assert player.ask(f"resume {key}").startswith("Welcome")
    assert time.monotonic() < deadline, "a player was kept out for over 10 seconds"


def a_player_gets_past_watchers(server):
    key = join_and_quit(server, "Ann")
    guests = [Client(server) for _ in range(80)]
    replies = [guest.ask("watch on") for guest in guests]
    time.sleep(12)
    assert Client(server).ask(f"resume {key}") == "Welcome, Ann. You tend the rust spring (R).\n"

    assert all(reply.startswith("Season 1, day 0 ") for reply in replies[:32])
    assert replies[32:] == [NO_PLACE] * 48
    assert all(guest.receive().startswith("Season 1, day 1 ") for guest in guests[:32])


def a_newcomer_gets_past_silent_guests(server, last_words=b""):
    ann = Client(server)
    ann.ask("join Ann")

    guests = []
    while (guest := Client(server)).greeting != FULL:
        guest.ask("map")
        guests.append(guest)
        assert len(guests) < 128, "the server never filled"

    for guest in guests:
        guest.socket.sendall(last_words)

    time.sleep(12)
    assert Client(server).ask("join Bo").startswith("Welcome, Bo. You tend the jade spring")
    assert "rust Ann" in ann.ask("score")


def a_newcomer_gets_past_queued_forecasts(server):
    a_newcomer_gets_past_silent_guests(server, b"try 60\n" * 5000)


def a_player_gets_past_a_rivals_connections(server):
    ann = Client(server)
    key = ann.join("Ann")
    bo_key = join_and_quit(server, "Bo")

    connections = [ann]
    for _ in range(100):
        connections.append(Client(server))
        assert connections[-1].ask(f"resume {key}").startswith("Welcome, Ann.")

    resume_within_10_seconds(server, bo_key)
    assert all(each.lines.read() == f"{KEY_OVERUSED}\n" for each in connections[:-4])
    assert all("rust Ann" in each.ask("score") for each in connections[-4:])


def keep_reading(guests, bytes_per_second, stop):
    while bytes_per_second and not stop.wait(0.05):
        for guest in guests:
            with suppress(BlockingIOError, ConnectionError):
                guest.socket.recv(bytes_per_second // 20)


# Five players, the watchers and the guests fill the server. Each guest sends the backlog in one
# write, and then only reads.
def a_player_gets_past_backlogs(server, watcher_count, guest_count, backlog, bytes_per_second):
    staying = [Client(server) for _ in range(5 + watcher_count)]
    for seat, client in enumerate(staying):
        client.ask(f"join p{seat}" if seat < 5 else "watch on")

    key = join_and_quit(server, "p5")
    guests = []
    for _ in range(guest_count):
        guests.append(Client(server))
        guests[-1].ask("score")

    assert Client(server).greeting == FULL
    for guest in guests:
        guest.socket.sendall(backlog)
        guest.socket.setblocking(False)

    stop = threading.Event()
    threading.Thread(target=keep_reading, args=(guests, bytes_per_second, stop)).start()
    try:
        resume_within_10_seconds(server, key)
    finally:
        stop.set()

    assert all(client.ask("score").startswith("Season 1") for client in staying)


def run(max_files, case, *arguments):
    with running(day="15s", data=tempfile.mkdtemp(dir="."), max_files=max_files) as server:
        case(server, *arguments)


# A few cases run side by side, each on a server of its own. The first three mostly wait.
cases = [
    (128, a_player_gets_past_watchers),
    (128, a_newcomer_gets_past_silent_guests),
    (128, a_newcomer_gets_past_queued_forecasts),
    (128, a_player_gets_past_a_rivals_connections),
    (64, a_player_gets_past_backlogs, 32, 3, b"try 60\r\n" * 20_000, FAST),
    (64, a_player_gets_past_backlogs, 32, 3, b"try 10\n" * 20_000, FAST),
    (64, a_player_gets_past_backlogs, 0, 35, b"map\n" * 10_000, 200_000),
    (1024, a_player_gets_past_backlogs, 0, 699, b"join x\n" * 8000, FAST),
    (1024, a_player_gets_past_backlogs, 0, 699, b"join x\n" * 8000, 0),
    # These replies fit in the system's buffers, so the server is done long before the guests are.
    (128, a_player_gets_past_backlogs, 32, 43, b"map\n" * 500, 50_000),
    (128, a_player_gets_past_backlogs, 32, 43, b"map\n" * 500 + b"quit\n", 50_000),
]
with ThreadPoolExecutor(4) as pool:
    jobs = [pool.submit(run, *case) for case in cases]

failures = {number: job.exception() for number, job in enumerate(jobs, 1) if job.exception()}
for failure in failures.values():
    traceback.print_exception(failure)

assert not failures, f"cases {list(failures)} failed"
