#!/usr/bin/env python3
"""Plays the built server over real sockets. The test runner sets PROGRAM and PORT."""
import os
import re
import socket
import subprocess
import time
from concurrent.futures import ThreadPoolExecutor

ADDRESS = ("127.0.0.1", int(os.environ["PORT"]))


def start_server(*options):
    command = [os.environ["PROGRAM"], "--listen", "%s:%d" % ADDRESS, *options]
    server = subprocess.Popen(command, stdout=subprocess.PIPE, text=True)
    assert server.stdout.readline().startswith("listening on")
    return server


class Player:
    def __init__(self):
        self.socket = socket.create_connection(ADDRESS, timeout=30)
        self.lines = self.socket.makefile()

    def send(self, line):
        self.socket.sendall(line.encode() + b"\r\n")

    def wait_for(self, text):
        """Returns the next line that has `text` in it."""
        deadline = time.monotonic() + 60  # The news never stops, so the socket won't time out.
        for line in self.lines:
            assert not line.startswith("!") and time.monotonic() < deadline, (text, line)
            if text in line:
                return line.strip()
        raise AssertionError("the connection closed before %r" % text)

    def ask(self, line, text):
        self.send(line)
        return self.wait_for(text)


# Every lens is up, and many of them feed each other.
MOUNTS = [
    "a 5 34 78", "b 3 33 54", "c 4 25 46", "d 1 23 65", "e 5 25 12", "f 3 15 72",
    "g 2 14 0", "h 6 16 67", "i 4 17 43", "j 4 34 37", "k 6 25 47", "l 2 33 55",
]


def check_light(player):
    lines = [player.ask("light", "Light entered")]
    lines += [player.wait_for(word) for word in ("delivered:", "absorbed:", "lost:")]
    entered, delivered, absorbed, lost = (int(re.search(r": (\d+)", line)[1]) for line in lines)
    assert entered == delivered + absorbed + lost, lines


def spend_a_day(number):
    player = Player()
    player.ask("join player%d" % number, "login player%d" % number)
    player.send("watch")
    speech = "say " + "x" * 508  # the longest line that's allowed
    player.ask(speech, "player%d says: %s" % (number, speech[4:]))
    check_light(player)
    player.wait_for("The sun sets")
    player.wait_for("The sun rises")
    player.ask("quit", "Goodbye.")


server = start_server()
try:
    logins = []
    for number in range(3):
        player = Player()
        logins.append(player.ask("join keeper%d" % number, "login keeper"))
        for mount in MOUNTS[4 * number : 4 * number + 4]:
            player.ask("mount " + mount, "Lens " + mount[0].upper())

    player.ask("forecast", "through day 1 (clear)")
    player.wait_for("No roof would smoke for the rest of today.")

    server.kill()
    server.wait()
    server = start_server("--tick", "50ms")
    player = Player()
    player.ask(logins[0], "Welcome back, keeper0.")
    assert player.ask("lenses", "great monocle").split()[5:9] == ["2", "33", "55", "keeper2"]
    assert player.ask("undo", "undoes") == "* keeper0 undoes a move. Lens D is on the heap."
    player.ask("mount " + MOUNTS[3], "mounts lens D")

    with ThreadPoolExecutor(150) as pool:
        list(pool.map(spend_a_day, range(150)))

    account = player.ask("almanac", "Larder:")
    held, stored, picked, eaten = map(int, re.findall(r"\d+", account))
    assert stored == 12 and held == stored + picked - eaten, account

    player.ask("who", "Population: 153")
    player.ask("news", "Lately:")
    server.terminate()
    assert server.wait(10) == 0
finally:
    server.kill()
