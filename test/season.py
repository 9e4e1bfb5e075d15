#!/usr/bin/env python3
# Plays a whole season on the built server, with six busy players, 50 watchers and 150 idle guests.
# The test runner sets PROGRAM and PORT.
import os
import random
import re
import socket
import subprocess
import time

port = int(os.environ["PORT"])


class Client:
    def __init__(self):
        self.socket = socket.create_connection(("127.0.0.1", port), timeout=30)
        self.lines = self.socket.makefile()
        self.receive()

    def receive(self):
        message = ""
        while (line := self.lines.readline()) != "\n":
            assert line, "the server closed the connection"
            message += line
        return message

    def ask(self, command):
        self.socket.sendall(f"{command}\n".encode())
        return self.receive()


def play_season():
    # Only the first watcher reads, so the others fall as far behind as they can.
    guests = [Client() for _ in range(200)]
    for guest in guests:
        guest.ask("color on")

    watchers = guests[:50]
    for watcher in watchers[:32]:
        assert watcher.ask("watch on").startswith("Season 1")

    players = [Client() for _ in range(6)]
    welcomes = [player.ask(f"join player{seat}") for seat, player in enumerate(players)]
    assert all(welcome.startswith("Welcome") for welcome in welcomes)

    # Only 32 guests can watch, so the rest use each key's other three connections.
    for watcher, welcome in zip(watchers[32:], welcomes * 3):
        watcher.ask(f"resume {welcome.split()[-1]}")
        assert watcher.ask("watch on").startswith("Season 1")

    rng = random.Random(1)
    spots = [f"{column}{row}" for column in "ABCDEFGHIJKLMNOPQRSTUVWXY" for row in range(1, 21)]
    deadline = time.monotonic() + 120
    moves = 0
    while watchers[0].receive().startswith("Season 1, day"):
        assert time.monotonic() < deadline, "the season didn't end"
        for player in players:
            reply = player.ask(f"{rng.choice(['twig', 'chip'])} {rng.choice(spots)}")
            moves += reply.startswith("At dawn")

        given, *parts = re.findall(r"\d+", players[0].ask("water").replace(",", ""))
        assert int(given) == sum(map(int, parts)), "the water doesn't add up"
        assert "Heights in mm" in players[1].ask(f"look {rng.choice(spots)}")
        assert players[2].ask(f"core {rng.choice(spots)}").endswith("bedrock\n")

    assert 6 <= moves <= 6 * (4 + 360 // 6), f"{moves} moves were made"
    while "Last season: The winner" not in (score := players[0].ask("score")):
        assert time.monotonic() < deadline, "the next season didn't open"
        time.sleep(0.05)

    assert score.count("player") >= 7, score


flags = ["--listen", f"127.0.0.1:{port}", "--data", "data", "--day", "20ms"]
server = subprocess.Popen([os.environ["PROGRAM"], *flags], stdout=subprocess.PIPE)
try:
    assert server.stdout.readline().startswith(b"listening")
    play_season()
    server.terminate()
    assert server.wait(20) == 0, "the server didn't stop cleanly"
finally:
    server.kill()
