#!/usr/bin/env python3
"""Starts the built server on a port that's taken, which a simulation can't do."""
import socket

from harness import PORT, Client, launch, start_server, token

server = start_server(QUOTE_FEEDS=f"sip:{token('sip')},bats:{token('bats')}")
try:
    Client("quotes", "sip").stream(["QUOTE 10 ACME NYSE 99 101", "COMPLETE 100"])
    Client("executions", "oms").stream(["EXECUTION 50 ACME IEX buy 102 e1"])
    server.terminate()
    assert server.wait(60) == 0

    # Leaving out the silent feed releases the execution.
    with socket.create_server(("127.0.0.1", PORT)):
        server = launch()
        assert server.wait(60) == 1

    server = start_server()
    assert Client("supervisor", "sue").open_ids("*") == [1]
    server.terminate()
    assert server.wait(60) == 0
    assert open("log").read().count("alert raised") == 1
finally:
    server.kill()
    server.wait()
