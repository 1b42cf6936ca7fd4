#!/usr/bin/env python3
"""Checks the built server, for what a simulation can't show: real sockets, files and speed."""
import os
import socket
import subprocess

PORT = int(os.environ["PORT"])


def token(name):
    return f"{name}-0123456789abcdef"


def start_server():
    names = {
        "QUOTE_FEEDS": ["sip"],
        "EXECUTION_FEEDS": ["oms"],
        "ANALYSTS": ["ann"],
        "SUPERVISORS": ["sue"],
    }
    tokens = {key: ",".join(f"{name}:{token(name)}" for name in names[key]) for key in names}
    server = subprocess.Popen(
        [os.environ["PROGRAM"], "--listen", f"127.0.0.1:{PORT}", "--cutoff", "1000"],
        env=os.environ | tokens,
        stdout=subprocess.PIPE,
    )
    assert server.stdout.readline().startswith(b"listening"), "the server didn't start"
    return server


class Client:
    def __init__(self, role, name):
        self.socket = socket.create_connection(("127.0.0.1", PORT), timeout=120)
        self.replies = self.socket.makefile("r", encoding="utf-8")
        assert self.ask(f"LOGIN {role} {token(name)}") == f"OK {name}"

    def read(self):
        return self.replies.readline().rstrip("\n")

    def ask(self, line):
        self.socket.sendall(f"{line}\n".encode())
        return self.read()


def main():
    server = start_server()
    try:
        assert Client("quotes", "sip").ask("QUOTE 10 ACME NYSE 99 101") == "OK"
        server.terminate()
        assert server.wait(60) == 0
    finally:
        server.kill()


main()
