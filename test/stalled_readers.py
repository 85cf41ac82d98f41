#!/usr/bin/env python3
"""Fills the built server with players who stop reading, and checks that they fit in its memory.

The test runner sets PROGRAM and PORT.
"""
import os
import socket
import subprocess
import time

ADDRESS = ("127.0.0.1", int(os.environ["PORT"]))

# Each byte that isn't UTF-8 becomes three, so this makes the longest item of news.
LONGEST_REMARK = b"say " + b"\xff" * 508 + b"\n"
LAST_REMARK = b"says: that's all"


class Player:
    def __init__(self, number):
        self.socket = socket.socket()
        self.socket.setsockopt(socket.SOL_SOCKET, socket.SO_RCVBUF, 16 << 10)
        self.socket.settimeout(60)
        self.socket.bind(("127.0.1.%d" % (1 + number % 250), 0))  # Each address has a quota.
        self.socket.connect(ADDRESS)
        self.lines = self.socket.makefile("rb")
        self.is_admitted = b"too crowded" not in self.lines.readline()

    def wait_for(self, *texts):
        """Returns the next line that has one of these in it."""
        for line in self.lines:
            assert not line.startswith(b"!"), line
            if any(text in line for text in texts):
                return line
        raise AssertionError("the connection closed before %r" % (texts,))

    def ask(self, lines, text):
        self.socket.sendall(lines)
        return self.wait_for(text)

    def close(self):
        self.lines.close()
        self.socket.close()


def take_every_place():
    """Returns guests who have all of the server's places but one."""
    guests = []
    while (guest := Player(len(guests))).is_admitted:
        guest.ask(b"light\n", b"lost:")
        guests.append(guest)
        assert len(guests) < 500

    guests.pop().close()
    return guests


def speak(number, remarks):
    deadline = time.monotonic() + 30  # The last speaker's place takes a moment to come free.
    while not (player := Player(number)).is_admitted:
        assert time.monotonic() < deadline
        time.sleep(0.01)

    player.ask(b"join speaker%d\n%squit\n" % (number, remarks), b"Goodbye.")
    player.close()


command = [os.environ["PROGRAM"], "--listen", "%s:%d" % ADDRESS]
environment = {**os.environ, "STET_MEMORY": "128M"}
server = subprocess.Popen(command, stdout=subprocess.PIPE, env=environment)
try:
    assert server.stdout.readline().startswith(b"listening on")
    guests = take_every_place()
    assert len(guests) >= 30

    # This fills the network's buffers, and then all the news that's kept.
    for number in range(70):
        speak(number, LONGEST_REMARK * 60)
    speak(70, b"say that's all\n")

    # Each guest reads just enough to be handed all of that news, and stops again.
    behind = [guest for guest in guests if b"behind" in guest.wait_for(b"fell behind", LAST_REMARK)]
    for guest in behind:
        guest.wait_for(LAST_REMARK)
    for guest in guests:
        guest.ask(b"quit\n", b"Goodbye.")
finally:
    server.kill()
