#!/usr/bin/env python3
# Plays a season on the built server, with six springs, while twenty clients repeat the longest
# forecasts.
import re
import time
from concurrent.futures import ThreadPoolExecutor

from terraces import Client, running

OVER = "Sorry, this season is over. `score` says when the next one opens.\n"
TEN_MOVES = " ".join(f"twig K{row}" for row in range(1, 11))


# Keeps this many lines unanswered until the season is over, and returns how many forecasts it got.
def keep_trying(client, line, backlog):
    client.socket.sendall(f"{line}\n".encode() * backlog)
    count = 0
    while (reply := client.ask(line)).startswith("Forecast for day"):
        count += 1

    assert reply.startswith((OVER, "Sorry, nothing flows", "Sorry, you have no spring")), reply
    return count


# Returns the longest that a move waited, and that a day seemed to last.
def keep_moving(players):
    longest_wait = longest_day = moves = 0
    today, dawn = None, time.monotonic()
    while found := re.match(r"Season 1, day (\d+)", players[0].ask("score")):
        longest_day = max(longest_day, time.monotonic() - dawn)
        assert longest_day < 5, "the dawns stopped"
        if found[1] == today:
            time.sleep(0.005)
            continue

        # The players take turns, so each has gained an effort since their last move.
        today, dawn = found[1], time.monotonic()
        move = f"twig {'AY'[moves % 2]}{moves // 2 % 20 + 1}"
        reply = players[moves % len(players)].ask(f"do {move}" if moves % 2 else move)
        longest_wait = max(longest_wait, time.monotonic() - dawn)
        assert longest_wait < 2, f"a move waited {longest_wait:.1f} s"
        assert reply.startswith(("At dawn", OVER)), reply
        moves += 1

    return longest_wait, longest_day


def play_season(server, pool):
    players = [Client(server) for _ in range(6)]
    keys = [player.join(f"p{seat}") for seat, player in enumerate(players)]

    counts = []
    for number in range(20):
        client, line = Client(server), "try 60"
        if number >= 10:
            client.ask(f"resume {keys[number % len(keys)]}")
            line += f" {TEN_MOVES}"
        counts.append(pool.submit(keep_trying, client, line, 100 * (number % 2)))

    longest_wait, longest_day = keep_moving(players)
    counts = [count.result() for count in counts]
    assert min(counts) > 0, "a client got no forecast"
    print(f"{sum(counts)} forecasts, slowest move {longest_wait:.3f} s, day {longest_day:.3f} s")


with running(day="20ms") as server:
    play_season(server, ThreadPoolExecutor(20))
    server.stop()
