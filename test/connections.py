#!/usr/bin/env python3
"""Fills the built server with waiting executions through many connections, and releases them."""
import itertools
import random
import resource

from harness import Client, Server, listing, review_one, status

resource.setrlimit(resource.RLIMIT_NOFILE, (4_096, resource.getrlimit(resource.RLIMIT_NOFILE)[1]))


def connect(names):
    clients = [Client("executions", name) for name in names]
    for client in clients:
        client.report(["COMPLETE 1000"])
    return clients


def check_release(server, quotes, accepted):
    """Every execution that was accepted is judged, and reviews go on."""
    print(accepted, "accepted")
    assert accepted >= 10_000
    quotes.report(["COMPLETE 1000000"])
    assert status()["alerts"] == accepted
    review_one("analyst0")
    for stop in [server.kill, server.stop]:
        stop()
        server.start()
        assert status()["alerts"] == accepted
        review_one("analyst0")


def check_in_turn(connections):
    with Server("64M") as server:
        quotes = Client("quotes", "sip")
        quotes.report(["QUOTE 1000 ACME NYSE 9999 10001"])
        lines = (f"EXECUTION {2_000 + n} ACME IEX buy 10002 e{n}" for n in itertools.count())
        accepted = 0
        for client in connect(["oms"] * connections):
            while (count := client.offer(list(itertools.islice(lines, 1_000)))) == 1_000:
                accepted += count
            accepted += count
            client.close()
        check_release(server, quotes, accepted)


def check_drawn(seed):
    """Draws how many connections and feeds there are, how many of them send at once, and what they
    send. Those that aren't refused stay open."""
    rng = random.Random(seed)
    feeds = [f"oms{i}" for i in range(rng.choice([1, 40]))]
    connections = rng.randint(100, 1_000)
    at_once = [1, 30, connections][seed % 3]
    batch_size = rng.choice([40, 200, 1_000])
    id_size = rng.choice([8, 64])
    print(f"{len(feeds)=} {connections=} {at_once=} {batch_size=} {id_size=}")

    with Server("64M", EXECUTION_FEEDS=listing(feeds)) as server:
        quotes = Client("quotes", "sip")
        quotes.report(["QUOTE 1000 ACME NYSE 9999 10001"])
        lines = (f"EXECUTION {2_000 + n} ACME IEX buy 10002 {n:0{id_size}}" for n in itertools.count())
        clients = connect(rng.choices(feeds, k=connections))
        accepted = refusals = 0
        while refusals < connections // 2:
            senders = rng.sample(clients, min(at_once, len(clients)))
            for client in senders:
                client.send(itertools.islice(lines, batch_size))
            for client in senders:
                accepted += (count := client.count_accepted(batch_size))
                if count < batch_size:
                    refusals += 1
                    clients.remove(client)
                    client.close()
        check_release(server, quotes, accepted)


check_in_turn(300)
check_in_turn(800)
for seed in range(9):
    check_drawn(seed)
