#!/usr/bin/env python3
"""Has the built server catch up after an outage in which alerts and notes take memory too."""
import random
from functools import partial

from feed import Feed, send_all
from harness import M, Client, Server, close_alerts, listing, status

SECONDS = 2_000


def steady_quotes():
    return Feed("quotes", "sip", lambda k: [
        f"QUOTE {k * M + j * 1_000} S{j % 10} NYSE 99 101" for j in range(1_000)
    ])


def burst_of_trade_throughs():
    with Server("64M"):
        quotes = steady_quotes()
        quotes.send_until_refused(SECONDS)
        print("refused in second", quotes.seconds_confirmed + 1)
        assert quotes.seconds_confirmed + 1 >= 572
        executions = Feed("executions", "oms", lambda k: [
            f"EXECUTION {k * M + 500_000 + j} S{j % 10} IEX buy {102 if k <= 60 else 101} e{k}-{j}"
            for j in range(200)
        ])
        send_all([quotes, executions], SECONDS)
        assert (status()["waiting_executions"], status()["alerts"]) == (0, 12_000)


def reviews_meanwhile():
    with Server("64M"):
        Client("quotes", "sip").report(["QUOTE 1 ACME NYSE 9999 10001", f"COMPLETE {M}"])
        lines = [f"EXECUTION {2 + n} ACME IEX buy 10002 e{n}" for n in range(20_000)]
        Client("executions", "oms").stream(lines + [f"COMPLETE {M}"])
        quotes = steady_quotes()
        quotes.send_until_refused(SECONDS)
        print("refused in second", quotes.seconds_confirmed + 1)
        close_alerts(4_000, "x" * 1_000)
        executions = Feed("executions", "oms", lambda k: [f"EXECUTION {k * M + 5} S0 IEX buy 101 z"])
        send_all([quotes, executions], SECONDS)
        assert (status()["waiting_executions"], status()["alerts"]) == (0, 20_000)


class Outage:
    """Draws a desk and an outage, with as many alerts in the backlog as README.md's rule allows."""

    QUOTES = 1_000  # a second, from each quote feed

    def __init__(self, seed):
        rng = random.Random(seed)
        self.megabytes = rng.randint(24, 32)
        self.venues = ["NYSE", "ARCA"][: 1 + seed % 2]  # Each has a feed of that name.
        self.away = ["oms", "ARCA", "NYSE", "oms"][seed % 4]
        self.symbols = rng.choice([1, 10, 400])
        self.jitter = rng.choice([0, 0, 500_000])
        self.id_size = rng.choice([8, 64])
        self.old_alerts = rng.choice([0, 3_000])
        self.notes = rng.randint(0, self.old_alerts // 4)
        self.note_size = rng.choice([129, 1_025])
        self.notices = rng.choice([0, 1_000])

        alert_size = 760 + 140 * len(self.venues)
        needed = self.old_alerts * alert_size * 2 // 5
        needed += self.notes * (160 + self.note_size * 4 // 3) + self.notices * 160
        needed += self.symbols * len(self.venues) * (600 + 70)
        needed += len(self.venues) * (3 * self.QUOTES + 1_000) * 70 + (3 * 100 + 1_000) * 1_200
        needed += 1_000_000 + 6 * 20_000
        self.new_alerts = ((self.megabytes << 20) // 4 - needed) // alert_size
        print(vars(self))

    def quotes(self, venue, k):
        rng = random.Random(k)
        return [
            f"QUOTE {k * M + j * 400 + rng.randint(0, self.jitter)} S{j % self.symbols} {venue} 99 101"
            for j in range(self.QUOTES)
        ]

    def executions(self, k):
        """The old alerts are in the first 30 seconds, and the new ones come straight after."""
        first = (k - 1) * 100 if k <= 30 else (k - 31) * 100
        alerts = self.old_alerts if k <= 30 else self.new_alerts
        return [
            f"EXECUTION {k * M + 950_000 + j} S{j % self.symbols} IEX buy {101 + (first + j < alerts)}"
            f" {k * 100 + j:0{self.id_size}}"
            for j in range(100)
        ]

    def run(self, has_outage):
        """Returns each alert's execution and best price, with its evidence."""
        with Server(f"{self.megabytes}M", QUOTE_FEEDS=listing(self.venues)):
            feeds = [Feed("executions", "oms", self.executions)]
            for name in self.venues:
                feeds.append(Feed("quotes", name, partial(self.quotes, name)))
            send_all(feeds, seconds=30)
            if has_outage:
                for feed in feeds:
                    if feed.name != self.away:
                        feed.send_until_refused(SECONDS)
                close_alerts(self.notes, "x" * self.note_size)
                Client("supervisor", "sue").report([f"SELFHELP {i:032} on 1" for i in range(self.notices)])
            last_alert = 31 + self.new_alerts // 100
            send_all(feeds, seconds=max(last_alert, *(feed.seconds_confirmed + 5 for feed in feeds)))

            assert status()["waiting_executions"] == 0
            assert status()["alerts"] == self.old_alerts + self.new_alerts
            sue = Client("supervisor", "sue")
            return sorted(
                (sue.ask(f"SHOW {i}").split()[2:11], sue.evidence(i)) for i in range(1, status()["alerts"] + 1)
            )


burst_of_trade_throughs()
reviews_meanwhile()
for seed in range(8):
    outage = Outage(seed)
    assert outage.run(has_outage=True) == outage.run(has_outage=False)
