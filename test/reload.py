#!/usr/bin/env python3
"""Fills the built server's memory, and has it load its data again after a failed write."""
import random
import resource
import signal
import time

from harness import M, Client, Server, fill, review_one, status

# The server inherits this, so a write that's over its limit on file size fails, and doesn't end it.
signal.signal(signal.SIGXFSZ, signal.SIG_IGN)


def raise_alerts():
    quotes, executions = Client("quotes", "sip"), Client("executions", "oms")
    quotes.report(["QUOTE 1 ACME NYSE 9999 10001"])
    executions.report([f"EXECUTION {2 + n} ACME IEX buy 10002 e{n}" for n in range(10)])
    for feed in [quotes, executions]:
        feed.report(["COMPLETE 100"])


def fail_a_write(server):
    analyst = Client("analyst", "analyst0")
    alert_id = analyst.ask("NEXT 0").split()[1]
    limits = resource.prlimit(server.process.pid, resource.RLIMIT_FSIZE)
    resource.prlimit(server.process.pid, resource.RLIMIT_FSIZE, (0, limits[1]))
    second_ends = time.monotonic() + 1
    assert analyst.ask(f"CLOSE {alert_id} exempt Checked.") == "ERR down"
    time.sleep(max(second_ends - time.monotonic(), 0))
    resource.prlimit(server.process.pid, resource.RLIMIT_FSIZE, limits)


def full_of_random_quotes():
    rng = random.Random(1)
    with Server("64M") as server:
        raise_alerts()
        for _ in range(4):
            fill(Client("quotes", "sip"), lambda i: f"QUOTE {rng.randint(1_000, 100 * M)} S{i % 50} NYSE 1 2", at_least=0)
        print(status())
        fail_a_write(server)
        time.sleep(15)
        assert status()["alerts"] == 10
        review_one("analyst1")


full_of_random_quotes()
