#!/usr/bin/env python3
"""Talks to the built server over real sockets."""
import os
import socket
import subprocess

PORT = int(os.environ["PORT"])


class Session:
    def __init__(self):
        self.socket = socket.create_connection(("127.0.0.1", PORT), timeout=120)
        self.lines = self.socket.makefile(encoding="utf-8", newline="\n")
        assert self.read()[-1].startswith("OK")

    def read(self):
        reply = []
        while not reply or not reply[-1].startswith(("OK", "ERR")):
            line = self.lines.readline()
            assert line, "the server hung up"
            reply.append(line.rstrip("\n"))
        return reply

    def send(self, request, expected="OK"):
        self.socket.sendall(request.encode() + b"\n")
        reply = self.read()
        assert reply[-1].startswith(expected), (request[:200], reply[-5:])
        return reply


def many_clients():
    for session in [Session() for _ in range(20)]:
        session.send("QUIT")


def main():
    command = [os.environ["PROGRAM"], "--listen", f"127.0.0.1:{PORT}"]
    server = subprocess.Popen(command, stdout=subprocess.PIPE)
    try:
        assert server.stdout.readline().startswith(b"listening")
        many_clients()
        server.terminate()
        assert server.wait(20) == 0
    finally:
        server.kill()


main()
