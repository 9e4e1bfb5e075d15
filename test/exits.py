#!/usr/bin/env python3
# How the built server ends: on a bad option, on a folder that's in use, and on SIGTERM.
import subprocess

from terraces import Client, command, running


def exit_code(day):
    return subprocess.run(command(day), timeout=20).returncode


assert exit_code(day="0s") == 2

with running(day="24h") as server:
    player, guest = Client(server), Client(server)
    player.join("Ann")
    assert exit_code(day="24h") == 3
    assert guest.ask("water").startswith("The springs have given")

    server.stop()
    for client in [player, guest]:
        assert client.lines.read() == "Sorry, the server is stopping. Goodbye.\n\n"
