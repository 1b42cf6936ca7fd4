#!/usr/bin/env python3
"""Checks that the quotes which the built server has dropped take no room."""
import random
import shutil

from harness import M, Client, Server, fill, status


def room_for_executions():
    return fill(Client("executions", "oms"), lambda i: f"EXECUTION {6_020 * M + i} S1 IEX buy 2 e{i}", at_least=0)


def check(memory, send_reports, symbols):
    """Once all but each symbol's latest quote are dropped, a restart makes little more room."""
    with Server(memory) as server:
        feeds = [Client("quotes", "sip"), Client("executions", "oms")]
        send_reports(*feeds)
        for feed in feeds:
            feed.report([f"COMPLETE {6_012 * M}"])
        assert status()["quotes"] == symbols

        shutil.copytree("data", "data_before")
        room = room_for_executions()

        server.kill()
        shutil.rmtree("data")
        shutil.move("data_before", "data")
        server.start()
        server.stop()  # so that the next start loads a snapshot, and repeats none of the history
        server.start()
        room_after_restart = room_for_executions()
        print(room, room_after_restart)
        assert room >= 0.8 * room_after_restart > 5_000


def each_symbol_busy_once(quotes, executions):
    for k in range(1, 6_001):
        mark = f"COMPLETE {(k + 1) * M}"
        quotes.report([f"QUOTE {k * M + j} S{k} NYSE 1 2" for j in range(200)] + [mark])
        executions.report([mark])


def check_drawn(seed):
    """Draws how busy a symbol is, the order of its quotes, how many are evidence, and how far the
    execution feed lags."""
    rng = random.Random(seed)
    burst = [40, 150, 600, 5_000, 60_000][seed % 5]
    is_shuffled = rng.random() < 0.5
    alert_gap = rng.choice([None, 300, 1_000])
    lag = rng.randint(0, 60_000 // burst)
    symbols = min(400_000 // burst, 2_000)
    print(f"{burst=} {is_shuffled=} {alert_gap=} {lag=}")

    def send_reports(quotes, executions):
        for k in range(symbols + lag):
            if k < symbols:
                times = list(range(k * M, k * M + burst))
                if is_shuffled:
                    rng.shuffle(times)
                for at in range(0, burst, 5_000):
                    quotes.report([f"QUOTE {time} S{k} NYSE 1 2" for time in times[at : at + 5_000]])
                quotes.report([f"COMPLETE {(k + 1) * M}"])
            if (late := k - lag) >= 0:
                offsets = range(-late * burst % alert_gap, burst, alert_gap) if alert_gap else []
                lines = [f"EXECUTION {late * M + j} S{late} IEX buy 3 e" for j in offsets]
                executions.report(lines + [f"COMPLETE {(late + 1) * M}"])

    check("32M", send_reports, symbols)


check("64M", each_symbol_busy_once, symbols=6_000)
for seed in range(10):
    check_drawn(seed)
