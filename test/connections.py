#!/usr/bin/env python3
"""Fills the built server with waiting executions through many connections, and releases them."""
import itertools
import resource

from harness import Client, Server, review_one, status

resource.setrlimit(resource.RLIMIT_NOFILE, (4_096, resource.getrlimit(resource.RLIMIT_NOFILE)[1]))


def connect(names):
    clients = [Client("executions", name) for name in names]
    for client in clients:
        client.report(["COMPLETE 1000"])
    return clients


def check_release(server, quotes, accepted):
    """Every execution that was accepted is judged, and reviews go on."""
    print(accepted, "accepted")
    assert accepted >= 10_000
    quotes.report(["COMPLETE 1000000"])
    assert status()["alerts"] == accepted
    review_one("analyst0")
    for stop in [server.kill, server.stop]:
        stop()
        server.start()
        assert status()["alerts"] == accepted
        review_one("analyst0")


def check_in_turn(connections):
    with Server("64M") as server:
        quotes = Client("quotes", "sip")
        quotes.report(["QUOTE 1000 ACME NYSE 9999 10001"])
        lines = (f"EXECUTION {2_000 + n} ACME IEX buy 10002 e{n}" for n in itertools.count())
        accepted = 0
        for client in connect(["oms"] * connections):
            while (count := client.offer(list(itertools.islice(lines, 1_000)))) == 1_000:
                accepted += count
            accepted += count
            client.close()
        check_release(server, quotes, accepted)


check_in_turn(300)
check_in_turn(800)
