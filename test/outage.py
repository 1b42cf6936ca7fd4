#!/usr/bin/env python3
"""Keeps feeds away until the others have filled the built server's memory, and brings them back.
Whichever were away, every execution has to be judged in the end."""
import itertools
from functools import partial

from feed import Feed, send_all, try_to_send
from harness import M, Client, Server, listing

FIRST_SECOND = 1_700_000_000
MAX_SECONDS = 500
QUOTES_PER_SECOND = 2_500
EXECUTIONS_PER_SECOND = 200


def quotes(name, second):
    step = M // QUOTES_PER_SECOND
    return [f"QUOTE {second * M + i * step} S{i % 50} {name.upper()} 99 101" for i in range(QUOTES_PER_SECOND)]


def executions(name, second):
    """One of them trades through."""
    return [
        f"EXECUTION {second * M + 500_000 + i} S{i % 50} IEX buy {101 if i else 102} {name}{i}"
        for i in range(EXECUTIONS_PER_SECOND)
    ]


def check(quote_feeds, execution_feeds, away, seconds_before=0):
    with Server("32M", QUOTE_FEEDS=listing(quote_feeds), EXECUTION_FEEDS=listing(execution_feeds)):
        feeds = [Feed("quotes", name, partial(quotes, name), FIRST_SECOND) for name in quote_feeds]
        feeds += [Feed("executions", name, partial(executions, name), FIRST_SECOND) for name in execution_feeds]
        for _ in range(seconds_before):
            assert all(feed.send() for feed in feeds)

        present = [feed for feed in feeds if feed.name not in away]
        assert not try_to_send(present, MAX_SECONDS, retries=5), "memory didn't fill"

        refused_in = max(feed.seconds_confirmed for feed in feeds) + 1
        seconds = refused_in + 10
        send_all(feeds, seconds)
        status = Client("supervisor", "sue").ask("STATUS")
        print(away, status)
        end = (FIRST_SECOND + seconds) * M
        assert status.endswith(
            f" quotes_complete={end} executions_complete={end}"
            f" waiting_executions=0 alerts={seconds * len(execution_feeds)}"
        )


check(["sip"], ["oms"], away=["sip"])
for quotes_away, executions_away in itertools.product(range(3), repeat=2):
    away = ["sip", "bats"][:quotes_away] + ["oms", "algo"][:executions_away]
    if 0 < len(away) < 4:
        check(["sip", "bats"], ["oms", "algo"], away, seconds_before=3)
