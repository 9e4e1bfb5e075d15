#!/usr/bin/env python3
# Plays a whole season on the built server, with six busy players, 50 watchers and 150 idle guests.
import random
import re
import time

from terraces import Client, running


def play_season(server):
    # Only the first watcher reads, so the others fall as far behind as they can.
    guests = [Client(server) for _ in range(200)]
    for guest in guests:
        guest.ask("color on")

    watchers = guests[:50]
    for watcher in watchers[:32]:
        assert watcher.ask("watch on").startswith("Season 1")

    players = [Client(server) for _ in range(6)]
    keys = [player.join(f"player{seat}") for seat, player in enumerate(players)]

    # Only 32 guests can watch, so the rest use each key's other three connections.
    for watcher, key in zip(watchers[32:], keys * 3):
        watcher.ask(f"resume {key}")
        assert watcher.ask("watch on").startswith("Season 1")

    rng = random.Random(1)
    spots = [f"{column}{row}" for column in "ABCDEFGHIJKLMNOPQRSTUVWXY" for row in range(1, 21)]
    deadline = time.monotonic() + 120
    moves = 0
    while watchers[0].receive().startswith("Season 1, day"):
        assert time.monotonic() < deadline, "the season didn't end"
        for player in players:
            reply = player.ask(f"{rng.choice(['twig', 'chip'])} {rng.choice(spots)}")
            moves += reply.startswith("At dawn")

        given, *parts = re.findall(r"\d+", players[0].ask("water").replace(",", ""))
        assert int(given) == sum(map(int, parts)), "the water doesn't add up"
        assert "Heights in mm" in players[1].ask(f"look {rng.choice(spots)}")
        assert players[2].ask(f"core {rng.choice(spots)}").endswith("bedrock\n")

    assert 6 <= moves <= 6 * (4 + 360 // 6), f"{moves} moves were made"
    while "Last season: The winner" not in (score := players[0].ask("score")):
        assert time.monotonic() < deadline, "the next season didn't open"
        time.sleep(0.05)

    assert score.count("player") >= 7, score


with running(day="20ms") as server:
    play_season(server)
    server.stop()
