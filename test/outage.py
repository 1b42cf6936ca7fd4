#!/usr/bin/env python3
"""Keeps feeds away until the others have filled the built server's memory, and brings them back.
Whichever were away, every execution has to be judged in the end."""
import itertools
import time

from harness import Client, Server, listing

START = 1_700_000_000_000_000
MAX_SECONDS = 500
QUOTES_PER_SECOND = 2_500
EXECUTIONS_PER_SECOND = 200


def quotes(name, start):
    step = 1_000_000 // QUOTES_PER_SECOND
    return [f"QUOTE {start + i * step} S{i % 50} {name.upper()} 99 101" for i in range(QUOTES_PER_SECOND)]


def executions(name, start):
    """One of them trades through."""
    return [
        f"EXECUTION {start + 500_000 + i} S{i % 50} IEX buy {101 if i else 102} {name}{i}"
        for i in range(EXECUTIONS_PER_SECOND)
    ]


class Feed:
    """Does as README.md asks: it marks each second, and sends again whatever wasn't confirmed."""

    def __init__(self, role, name):
        self.role, self.name = role, name
        self.seconds = MAX_SECONDS
        self.seconds_begun = 0
        self.unconfirmed = []

    def is_done(self):
        return self.seconds_begun == self.seconds and not self.unconfirmed

    def send(self):
        """Sends up to the next mark, and returns whether any line was accepted."""
        if not self.unconfirmed and self.seconds_begun < self.seconds:
            start = START + self.seconds_begun * 1_000_000
            reports = quotes if self.role == "quotes" else executions
            self.unconfirmed = reports(self.name, start) + [f"COMPLETE {start + 1_000_000}"]
            self.seconds_begun += 1

        client = Client(self.role, self.name)
        client.send(self.unconfirmed)
        accepted = 0
        while accepted < len(self.unconfirmed) and (reply := client.read()) != "ERR down":
            assert reply == "OK", reply
            accepted += 1
        del self.unconfirmed[:accepted]
        return accepted > 0


def send_until_stuck(feeds, retries):
    """A snapshot holds some memory while it's written, so a refusal may pass by itself."""
    failures = 0
    while failures <= retries and not all(feed.is_done() for feed in feeds):
        if any([feed.send() for feed in feeds]):
            failures = 0
        else:
            failures += 1
            time.sleep(0.05)


def check(quote_feeds, execution_feeds, away, seconds_before=0):
    with Server("32M", QUOTE_FEEDS=listing(quote_feeds), EXECUTION_FEEDS=listing(execution_feeds)):
        feeds = [Feed("quotes", name) for name in quote_feeds]
        feeds += [Feed("executions", name) for name in execution_feeds]
        for _ in range(seconds_before):
            assert all(feed.send() for feed in feeds)

        send_until_stuck([feed for feed in feeds if feed.name not in away], retries=5)
        assert any(feed.unconfirmed for feed in feeds), "memory didn't fill"

        seconds = max(feed.seconds_begun for feed in feeds) + 10
        for feed in feeds:
            feed.seconds = seconds
        send_until_stuck(feeds, retries=200)
        status = Client("supervisor", "sue").ask("STATUS")
        print(away, status)
        end = START + seconds * 1_000_000
        assert status.endswith(
            f" quotes_complete={end} executions_complete={end}"
            f" waiting_executions=0 alerts={seconds * len(execution_feeds)}"
        )


check(["sip"], ["oms"], away=["sip"])
for quotes_away, executions_away in itertools.product(range(3), repeat=2):
    away = ["sip", "bats"][:quotes_away] + ["oms", "algo"][:executions_away]
    if 0 < len(away) < 4:
        check(["sip", "bats"], ["oms", "algo"], away, seconds_before=3)
