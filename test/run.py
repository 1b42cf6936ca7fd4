#!/usr/bin/env python3
"""Checks the built server, for what a simulation can't show: real sockets, files and speed."""
from concurrent.futures import ThreadPoolExecutor

from harness import ANALYSTS, Client, Server

VENUES = [f"V{i}" for i in range(16)]
SYMBOLS = 5_000
QUOTES = 1_000_000
EXECUTIONS = 100_000
ALERTS = 2_000


def send_feeds():
    """Sends the executions first, and then the quotes for them, latest first."""
    Client("executions", "oms").stream([
        f"EXECUTION {100_000 + i * 9} S{i % SYMBOLS} IEX buy {102 if i < ALERTS else 101} e{i}"
        for i in range(EXECUTIONS)
    ])
    Client("quotes", "sip").stream([
        f"QUOTE {i} S{i % SYMBOLS} {VENUES[i // SYMBOLS % len(VENUES)]} 99 101"
        for i in reversed(range(QUOTES))
    ] + [f"COMPLETE {QUOTES}"])


def review_everything():
    """Has all the analysts work at once, with a supervisor closing every other alert for them.
    Returns the ids of the alerts that were closed."""
    closed = []

    def review(name):
        analyst, supervisor = Client("analyst", name), Client("supervisor", "sue")
        while (alert := analyst.ask("NEXT 1")) != "NONE":
            alert_id = int(alert.split()[1])
            closer = analyst if alert_id % 2 else supervisor
            assert closer.ask(f"CLOSE {alert_id} exempt ".ljust(4_096, "x")) == "OK"
            closed.append(alert_id)

    with ThreadPoolExecutor(len(ANALYSTS)) as pool:
        list(pool.map(review, ANALYSTS))
    return sorted(closed)


def main():
    every_id = list(range(1, ALERTS + 1))
    with Server() as server:
        send_feeds()
        status = Client("supervisor", "sue").ask("STATUS")
        assert f"quotes={QUOTES} " in status and status.endswith(f" alerts={ALERTS}"), status

        server.kill()
        server.start()
        assert Client("supervisor", "sue").open_ids("IEX") == every_id
        assert review_everything() == every_id

        server.stop()
        server.start()
        supervisor = Client("supervisor", "sue")
        assert supervisor.ask("STATUS") == status
        assert supervisor.open_ids("*") == []
        by_supervisor = [i for i in every_id if " supervisor=sue " in supervisor.ask(f"SHOW {i}")]
        assert by_supervisor == every_id[1::2]


main()
