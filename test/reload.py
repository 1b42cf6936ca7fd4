#!/usr/bin/env python3
"""Fills the built server's memory, and has it load its data again after a failed write or a crash."""
import random
import resource
import signal
import time

from harness import M, Client, Server, fill, review_one, status, wait_for_snapshot

# The server inherits this, so a write that's over its limit on file size fails, and doesn't end it.
signal.signal(signal.SIGXFSZ, signal.SIG_IGN)


def raise_alerts():
    quotes, executions = Client("quotes", "sip"), Client("executions", "oms")
    quotes.report(["QUOTE 1 ACME NYSE 9999 10001"])
    executions.report([f"EXECUTION {2 + n} ACME IEX buy 10002 e{n}" for n in range(10)])
    for feed in [quotes, executions]:
        feed.report(["COMPLETE 100"])


def fail_a_write(server):
    analyst = Client("analyst", "analyst0")
    alert_id = analyst.ask("NEXT 0").split()[1]
    limits = resource.prlimit(server.process.pid, resource.RLIMIT_FSIZE)
    resource.prlimit(server.process.pid, resource.RLIMIT_FSIZE, (0, limits[1]))
    second_ends = time.monotonic() + 1
    assert analyst.ask(f"CLOSE {alert_id} exempt Checked.") == "ERR down"
    time.sleep(max(second_ends - time.monotonic(), 0))
    resource.prlimit(server.process.pid, resource.RLIMIT_FSIZE, limits)


def full_of_random_quotes():
    rng = random.Random(1)
    with Server("64M") as server:
        raise_alerts()
        for _ in range(4):
            fill(Client("quotes", "sip"), lambda i: f"QUOTE {rng.randint(1_000, 100 * M)} S{i % 50} NYSE 1 2", at_least=0)
        print(status())
        fail_a_write(server)
        time.sleep(15)
        assert status()["alerts"] == 10
        review_one("analyst1")


# For each thing that can fill memory: who sends it, and a line for a given time.
FILLERS = {
    "quotes": ("quotes", "sip", lambda t: f"QUOTE {t} S{t % 7} NYSE 1 2"),
    "quotes of one book": ("quotes", "sip", lambda t: f"QUOTE {t} S NYSE 1 2"),
    "quotes of small books": ("quotes", "sip", lambda t: f"QUOTE {t} S{t % 3_001} NYSE 1 2"),
    "quotes of middling books": ("quotes", "sip", lambda t: f"QUOTE {t} S{t % 701} NYSE 1 2"),
    "quotes at large prices": ("quotes", "sip", lambda t: f"QUOTE {t} S{t % 7} NYSE 1 {1 << 62}"),
    "symbols": ("quotes", "sip", lambda t: f"QUOTE {t} S{t:031} NYSE 1 2"),
    "venues": ("quotes", "sip", lambda t: f"QUOTE {t} S {t:032} 1 2"),
    "waiting executions": ("executions", "oms", lambda t: f"EXECUTION {t} ACME IEX buy 10002 {t:064}"),
    "judged executions": ("executions", "oms", lambda t: f"EXECUTION {t} BOLT IEX buy 1 e"),
    "notices": ("supervisor", "sue", lambda t: f"SELFHELP NYSE on {t}"),
}


def retry_for(seconds, action):
    end = time.monotonic() + seconds
    while True:
        try:
            return action()
        except AssertionError:
            if time.monotonic() > end:
                raise
            time.sleep(0.2)


def check_drawn(kind, seed, megabytes=None):
    """Draws a memory limit, and how many lines come in order before the rest come at random times."""
    rng = random.Random(f"{kind} {seed}")
    role, name, line_at = FILLERS[kind]
    megabytes = megabytes or rng.randint(16, 18 if kind == "notices" else 32)  # They're slow.
    in_order = rng.choice([0, 0, 30_000, 200_000])

    def line_for(i):
        return line_at(1_000 + (1_009 * i if i < in_order else rng.randrange(200 * M)))

    with Server(f"{megabytes}M") as server:
        raise_alerts()
        if kind == "judged executions":
            Client("quotes", "sip").report([f"COMPLETE {9_000 * M}"])
        fill(Client(role, name), line_for, at_least=5_000)
        in_order = 0
        for _ in range(3):
            wait_for_snapshot()
            fill(Client(role, name), line_for, at_least=0)

        before = status()
        print(kind, megabytes, before)
        if kind != "notices":  # They use up the room for notes too.
            fail_a_write(server)
            retry_for(15, lambda: review_one("analyst1"))
            assert status() == before

        server.kill()
        server.start()
        assert status() == before
        assert Client("analyst", "analyst2").ask("NEXT 0").startswith("ALERT ")
        if kind != "notices":
            retry_for(15, lambda: review_one("analyst2"))
        Client("quotes", "sip").report([f"COMPLETE {9_000 * M}"])
        assert status()["waiting_executions"] == 0


full_of_random_quotes()
for kind in FILLERS:
    check_drawn(kind, seed=0)
check_drawn("quotes of middling books", seed=1, megabytes=48)
