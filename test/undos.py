#!/usr/bin/env python3
# Six players, on four connections each, keep making moves and taking them back while dawns pass on
# the built server. That's free, so effort doesn't limit how much they ask it to save.
# The test runner sets PROGRAM and PORT.
import os
import re
import socket
import subprocess
import threading
import time
from concurrent.futures import ThreadPoolExecutor
from contextlib import contextmanager

port = int(os.environ["PORT"])
SPOTS = ["A20", "B20", "C20", "D20", "E20", "F20"]  # One for each player.
CONNECTIONS = 4


class Client:
    def __init__(self):
        self.socket = socket.create_connection(("127.0.0.1", port), timeout=30)
        self.lines = self.socket.makefile()
        self.receive()

    def receive(self):
        message = ""
        while (line := self.lines.readline()) != "\n":
            assert line, "the server closed the connection"
            message += line
        return message

    def ask(self, command):
        self.socket.sendall(f"{command}\n".encode())
        return self.receive()

    def today(self):
        return int(re.match(r"Season 1, day (\d+)", self.ask("score"))[1])

    def wait_for_day(self, day):
        deadline = time.monotonic() + 60
        while self.today() < day:
            assert time.monotonic() < deadline, "the dawns stopped"
            time.sleep(0.01)


# The server is killed at the end, as in a crash.
@contextmanager
def server(day):
    flags = ["--listen", f"127.0.0.1:{port}", "--data", "data", "--day", day]
    process = subprocess.Popen([os.environ["PROGRAM"], *flags], stdout=subprocess.PIPE)
    try:
        assert process.stdout.readline().startswith(b"listening")
        yield
    finally:
        process.kill()
        process.wait()


# Returns how many moves were confirmed, and how many undos.
def dither(key, spot, stop):
    client = Client()
    client.ask(f"resume {key}")
    moves = undos = 0
    while not stop.is_set():
        reply = client.ask(f"twig {spot}")
        assert reply.startswith(("At dawn", "Sorry, someone is", "Sorry, you have no effort")), reply
        moves += reply.startswith("At dawn")
        reply = client.ask(f"undo {spot}")
        assert reply.startswith(("You won't", "Sorry, you have no move due")), reply
        undos += reply.startswith("You won't")

    return moves, undos


with server("50ms"), ThreadPoolExecutor(len(SPOTS) * CONNECTIONS) as pool:
    guest, stop = Client(), threading.Event()
    keys = [Client().ask(f"join p{seat}").split()[-1] for seat in range(len(SPOTS))]
    try:
        jobs = [
            [pool.submit(dither, key, spot, stop) for _ in range(CONNECTIONS)]
            for key, spot in zip(keys, SPOTS)
        ]
        guest.wait_for_day(100)
    finally:
        stop.set()

    counts = [[job.result() for job in own] for own in jobs]
    guest.wait_for_day(guest.today() + 1)

with server("24h"):
    guest = Client()
    earned = 4 + guest.today() // 6
    for seat, spot in enumerate(SPOTS):
        moves, undos = map(sum, zip(*counts[seat]))
        twigs = sum(map(int, re.findall(r"(\d+) mm  twig", guest.ask(f"core {spot}")))) // 20
        effort = int(re.search(rf" p{seat} .* (\d+) effort", guest.ask("score"))[1])
        print(f"p{seat}: {moves} moves, {undos} taken back, {twigs} made, {effort} effort")
        assert undos > 0, "nothing was taken back"
        assert twigs == moves - undos, "a move wasn't either made or taken back"

        # It may be less, since effort stops building up at 10.
        assert twigs + effort <= earned, "somebody gained effort"
