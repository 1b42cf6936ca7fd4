#!/usr/bin/env python3
"""Has the built server catch up after an outage in which alerts and notes take memory too."""
import time

from harness import M, Client, Server, status


class Feed:
    """Sends one list of lines after another. After ERR down, it connects again, and resends what
    wasn't confirmed."""

    def __init__(self, role, name, batches):
        self.role, self.name, self.batches = role, name, iter(batches)
        self.client = None
        self.unconfirmed = next(self.batches)
        self.confirmed = 0  # lists

    def send(self):
        """Returns whether any line was accepted."""
        if not self.unconfirmed:
            return False
        self.client = self.client or Client(self.role, self.name)
        accepted = self.client.offer(self.unconfirmed)
        self.unconfirmed = self.unconfirmed[accepted:]
        if self.unconfirmed:
            self.client.close()
            self.client = None
        else:
            self.confirmed += 1
            self.unconfirmed = next(self.batches, [])
        return accepted > 0

    def send_until_refused(self):
        while self.send() and self.client:
            pass
        assert self.unconfirmed, "memory didn't fill"


def finish(feeds):
    """A snapshot holds some memory while it's written, so a refusal may pass by itself."""
    last_progress = time.monotonic()
    while any(feed.unconfirmed for feed in feeds):
        if any([feed.send() for feed in feeds]):
            last_progress = time.monotonic()
        else:
            assert time.monotonic() - last_progress < 20, f"stuck at {status()}"
            time.sleep(0.05)


def seconds(count, reports_in):
    return (reports_in(k) + [f"COMPLETE {(k + 1) * M}"] for k in range(1, count + 1))


def steady_quotes():
    return Feed("quotes", "sip", seconds(2_000, lambda k: [
        f"QUOTE {k * M + j * 1_000} S{j % 10} NYSE 99 101" for j in range(1_000)
    ]))


def burst_of_trade_throughs():
    with Server("64M"):
        quotes = steady_quotes()
        quotes.send_until_refused()
        print("refused in second", quotes.confirmed + 1)
        assert quotes.confirmed + 1 >= 572
        finish([quotes, Feed("executions", "oms", seconds(2_000, lambda k: [
            f"EXECUTION {k * M + 500_000 + j} S{j % 10} IEX buy {102 if k <= 60 else 101} e{k}-{j}"
            for j in range(200)
        ]))])
        assert (status()["waiting_executions"], status()["alerts"]) == (0, 12_000)


def close_alerts(count, note):
    analyst = Client("analyst", "analyst0")
    for _ in range(count):
        alert_id = analyst.ask("NEXT 0").split()[1]
        assert analyst.ask(f"CLOSE {alert_id} exempt {note}") == "OK"


def reviews_meanwhile():
    with Server("64M"):
        Client("quotes", "sip").report(["QUOTE 1 ACME NYSE 9999 10001", f"COMPLETE {M}"])
        lines = [f"EXECUTION {2 + n} ACME IEX buy 10002 e{n}" for n in range(20_000)]
        Client("executions", "oms").stream(lines + [f"COMPLETE {M}"])
        quotes = steady_quotes()
        quotes.send_until_refused()
        print("refused in second", quotes.confirmed + 1)
        close_alerts(4_000, "x" * 1_000)
        executions = seconds(2_000, lambda k: [f"EXECUTION {k * M + 5} S0 IEX buy 101 z"])
        finish([quotes, Feed("executions", "oms", executions)])
        assert (status()["waiting_executions"], status()["alerts"]) == (0, 20_000)


burst_of_trade_throughs()
reviews_meanwhile()
