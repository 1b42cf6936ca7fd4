#!/usr/bin/env python3
"""Checks the built server, for what a simulation can't show: real sockets, files and speed."""
import os
import socket
import subprocess
import threading
import time
from concurrent.futures import ThreadPoolExecutor

PORT = int(os.environ["PORT"])
ANALYSTS = [f"analyst{i}" for i in range(50)]
VENUES = [f"V{i}" for i in range(16)]
SYMBOLS = 5_000
QUOTES = 1_000_000
EXECUTIONS = 100_000
ALERTS = 2_000


def token(name):
    return f"{name}-0123456789abcdef"


def start_server():
    names = {
        "QUOTE_FEEDS": ["sip"],
        "EXECUTION_FEEDS": ["oms"],
        "ANALYSTS": ANALYSTS,
        "SUPERVISORS": ["sue"],
    }
    tokens = {key: ",".join(f"{name}:{token(name)}" for name in names[key]) for key in names}
    server = subprocess.Popen(
        [os.environ["PROGRAM"], "--listen", f"127.0.0.1:{PORT}", "--cutoff", "1000000"],
        env=os.environ | tokens,
        stdout=subprocess.PIPE,
        stderr=open("log", "a"),
    )
    assert server.stdout.readline().startswith(b"listening"), "the server didn't start"
    return server


class Client:
    def __init__(self, role, name):
        self.socket = socket.create_connection(("127.0.0.1", PORT), timeout=120)
        self.replies = self.socket.makefile("r", encoding="utf-8")
        assert self.ask(f"LOGIN {role} {token(name)}") == f"OK {name}"

    def read(self):
        return self.replies.readline().rstrip("\n")

    def ask(self, line):
        self.socket.sendall(f"{line}\n".encode())
        return self.read()

    def stream(self, lines):
        """Sends lines without waiting for their replies, each of which has to be OK."""
        data = "".join(f"{line}\n" for line in lines).encode()
        began = time.monotonic()
        threading.Thread(target=self.socket.sendall, args=[data], daemon=True).start()
        for line in lines:
            assert self.read() == "OK", line
        print(f"{len(lines)} lines in {time.monotonic() - began:.2f} s, from: {lines[0]}")

    def open_ids(self, venue):
        ids = []
        while True:
            _, count, *more = self.ask(f"OPEN {venue} 0 {ids[-1] if ids else 0}").split()
            ids += [int(self.read().split()[1]) for _ in range(int(count))]
            if not more:
                return ids


def send_feeds():
    """Sends the executions first, and then the quotes for them, latest first."""
    Client("executions", "oms").stream([
        f"EXECUTION {100_000 + i * 9} S{i % SYMBOLS} IEX buy {102 if i < ALERTS else 101} e{i}"
        for i in range(EXECUTIONS)
    ])
    Client("quotes", "sip").stream([
        f"QUOTE {i} S{i % SYMBOLS} {VENUES[i // SYMBOLS % len(VENUES)]} 99 101"
        for i in reversed(range(QUOTES))
    ] + [f"COMPLETE {QUOTES}"])


def review_everything():
    """Has all the analysts work at once, and returns the ids of the alerts that they closed."""
    closed = []

    def review(name):
        analyst = Client("analyst", name)
        while (alert := analyst.ask("NEXT 1")) != "NONE":
            alert_id = int(alert.split()[1])
            assert analyst.ask(f"CLOSE {alert_id} exempt ".ljust(4_096, "x")) == "OK"
            closed.append(alert_id)

    with ThreadPoolExecutor(len(ANALYSTS)) as pool:
        list(pool.map(review, ANALYSTS))
    return sorted(closed)


def main():
    every_id = list(range(1, ALERTS + 1))
    server = start_server()
    try:
        send_feeds()
        status = Client("supervisor", "sue").ask("STATUS")
        assert f"quotes={QUOTES} " in status and status.endswith(f" alerts={ALERTS}"), status

        server.kill()
        server.wait()
        server = start_server()
        assert Client("supervisor", "sue").open_ids("IEX") == every_id
        assert review_everything() == every_id

        server.terminate()
        assert server.wait(60) == 0
        server = start_server()
        supervisor = Client("supervisor", "sue")
        assert supervisor.ask("STATUS") == status
        assert supervisor.open_ids("*") == []
    finally:
        server.kill()
        server.wait()


main()
