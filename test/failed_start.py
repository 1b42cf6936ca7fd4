#!/usr/bin/env python3
"""Starts the built server on a port that's taken, which a simulation can't do."""
import socket

from harness import PORT, Client, Server, listing

with Server(QUOTE_FEEDS=listing(["sip", "bats"])) as server:
    Client("quotes", "sip").report(["QUOTE 10 ACME NYSE 99 101", "COMPLETE 100"])
    Client("executions", "oms").report(["EXECUTION 50 ACME IEX buy 102 e1"])
    server.stop()

    # Leaving out the silent feed releases the execution.
    server.settings["QUOTE_FEEDS"] = listing(["sip"])
    with socket.create_server(("127.0.0.1", PORT)):
        server.launch()
        assert server.process.wait(60) == 1

    server.start()
    assert Client("supervisor", "sue").open_ids("*") == [1]
    server.stop()
    assert open("log").read().count("alert raised") == 1
