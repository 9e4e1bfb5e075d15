#!/usr/bin/env python3
# Six players, on four connections each, keep making moves and taking them back while dawns pass on
# the built server. That's free, so effort doesn't limit how much they ask it to save.
import re
import threading
import time
from concurrent.futures import ThreadPoolExecutor

from terraces import Client, running

SPOTS = ["A20", "B20", "C20", "D20", "E20", "F20"]  # One for each player.
CONNECTIONS = 4


def today(client):
    return int(re.match(r"Season 1, day (\d+)", client.ask("score"))[1])


def wait_for_day(client, day):
    deadline = time.monotonic() + 60
    while today(client) < day:
        assert time.monotonic() < deadline, "the dawns stopped"
        time.sleep(0.01)


# Returns how many moves were confirmed, and how many undos.
def dither(server, key, spot, stop):
    client = Client(server)
    client.ask(f"resume {key}")
    moves = undos = 0
    while not stop.is_set():
        reply = client.ask(f"twig {spot}")
        assert reply.startswith(("At dawn", "Sorry, someone is", "Sorry, you have no effort")), reply
        moves += reply.startswith("At dawn")
        reply = client.ask(f"undo {spot}")
        assert reply.startswith(("You won't", "Sorry, you have no move due")), reply
        undos += reply.startswith("You won't")

    return moves, undos


with running(day="50ms") as server, ThreadPoolExecutor(len(SPOTS) * CONNECTIONS) as pool:
    guest, stop = Client(server), threading.Event()
    keys = [Client(server).join(f"p{seat}") for seat in range(len(SPOTS))]
    try:
        jobs = [
            [pool.submit(dither, server, key, spot, stop) for _ in range(CONNECTIONS)]
            for key, spot in zip(keys, SPOTS)
        ]
        wait_for_day(guest, 100)
    finally:
        stop.set()

    counts = [[job.result() for job in own] for own in jobs]
    wait_for_day(guest, today(guest) + 1)

# The first server was killed, as in a crash.
with running(day="24h") as server:
    guest = Client(server)
    earned = 4 + today(guest) // 6
    for seat, spot in enumerate(SPOTS):
        moves, undos = map(sum, zip(*counts[seat]))
        twigs = sum(map(int, re.findall(r"(\d+) mm  twig", guest.ask(f"core {spot}")))) // 20
        effort = int(re.search(rf" p{seat} .* (\d+) effort", guest.ask("score"))[1])
        print(f"p{seat}: {moves} moves, {undos} taken back, {twigs} made, {effort} effort")
        assert undos > 0, "nothing was taken back"
        assert twigs == moves - undos, "a move wasn't either made or taken back"

        # It may be less, since effort stops building up at 10.
        assert twigs + effort <= earned, "somebody gained effort"
