#!/usr/bin/env python3
"""Plays the built server over real sockets. The test runner sets PROGRAM and PORT."""
import os
import socket
import subprocess

ADDRESS = ("127.0.0.1", int(os.environ["PORT"]))


def start_server(*options):
    command = [os.environ["PROGRAM"], "--listen", "%s:%d" % ADDRESS, *options]
    server = subprocess.Popen(command, stdout=subprocess.PIPE, text=True)
    assert server.stdout.readline().startswith("listening on")
    return server


class Player:
    def __init__(self):
        self.socket = socket.create_connection(ADDRESS, timeout=30)
        self.lines = self.socket.makefile()

    def send(self, line):
        self.socket.sendall(line.encode() + b"\r\n")

    def wait_for(self, text):
        """Returns the next line that has `text` in it."""
        for line in self.lines:
            if text in line:
                return line.strip()
        raise AssertionError("the connection closed before %r" % text)

    def ask(self, line, text):
        self.send(line)
        return self.wait_for(text)


server = start_server()
try:
    login = Player().ask("join ann", "login ann")

    server.kill()
    server.wait()
    server = start_server()
    Player().ask(login, "Welcome back, ann.")

    server.terminate()
    assert server.wait(10) == 0
finally:
    server.kill()
