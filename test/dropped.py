#!/usr/bin/env python3
"""Checks that the quotes which the built server has dropped take no room."""
import shutil

from harness import M, Client, Server, fill, status


def room_for_executions():
    return fill(Client("executions", "oms"), lambda i: f"EXECUTION {6_020 * M + i} S1 IEX buy 2 e{i}", at_least=0)


def check(memory, send_reports, symbols):
    """Once all but each symbol's latest quote are dropped, a restart makes little more room."""
    with Server(memory) as server:
        feeds = [Client("quotes", "sip"), Client("executions", "oms")]
        send_reports(*feeds)
        for feed in feeds:
            feed.report([f"COMPLETE {6_012 * M}"])
        assert status()["quotes"] == symbols

        shutil.copytree("data", "data_before")
        room = room_for_executions()

        server.kill()
        shutil.rmtree("data")
        shutil.move("data_before", "data")
        server.start()
        server.stop()  # so that the next start loads a snapshot, and repeats none of the history
        server.start()
        room_after_restart = room_for_executions()
        print(room, room_after_restart)
        assert room >= 0.8 * room_after_restart > 5_000


def each_symbol_busy_once(quotes, executions):
    for k in range(1, 6_001):
        mark = f"COMPLETE {(k + 1) * M}"
        quotes.report([f"QUOTE {k * M + j} S{k} NYSE 1 2" for j in range(200)] + [mark])
        executions.report([mark])


check("64M", each_symbol_busy_once, symbols=6_000)
