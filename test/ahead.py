#!/usr/bin/env python3
"""Checks that the room which is kept for catching up doesn't cost a feed that's ahead too much."""
import random

from harness import M, Client, Server, close_alerts, fill, listing


def how_far_ahead(role, line_for, with_notes):
    """Returns how many lines a feed can send while the other execution feed is away."""
    with Server("32M", EXECUTION_FEEDS=listing(["oms", "away"])):
        quotes, executions = Client("quotes", "sip"), Client("executions", "oms")
        quotes.report(["QUOTE 1 ACME NYSE 9999 10001", f"COMPLETE {M}"])
        executions.report([f"COMPLETE {M}"])
        if with_notes:
            executions.report([f"EXECUTION {2 + n} ACME IEX buy 10002 e{n}" for n in range(3_000)])
            close_alerts(3_000, "x" * 4_000)
        return fill(quotes if role == "quotes" else executions, line_for, at_least=0)


def half_as_far():
    """Each pair of numbers is how far that feed got on the build of commit 6700264, without notes and
    with them. That build kept no room for catching up, and let a feed that's ahead fill 60% of the
    limit. To measure again, run this script on it: it prints each count beside the one here. A count
    can be lower in one run than in another, since a snapshot can bring the first refusal forward."""
    rng = random.Random(1)
    for role, line_for, earlier_counts in [
        ("quotes", lambda i: f"QUOTE {M + i} S{i % 10} NYSE 1 2", [559_472, 80_972]),
        ("quotes", lambda i: f"QUOTE {M + i + rng.randrange(50)} S{i % 10} NYSE 1 2", [529_972, 76_972]),
        ("quotes", lambda i: f"QUOTE {M + rng.randrange(100 * M)} S{i % 1_000} NYSE 1 2", [289_641, 33_000]),
        ("quotes", lambda i: f"QUOTE {M + i} S{i} NYSE 1 2", [52_273, 7_923]),
        ("executions", lambda i: f"EXECUTION {M + i} ACME IEX buy 1 e{i}", [18_204, 2_815]),
        ("executions", lambda i: f"EXECUTION {10 + i} ACME IEX buy 1 f{i}", [81_107, 10_431]),
    ]:
        for with_notes, earlier in zip([False, True], earlier_counts):
            count = how_far_ahead(role, line_for, with_notes)
            print(line_for(0), count, earlier)
            assert count >= earlier / 2


half_as_far()
