#!/usr/bin/env python3
"""Gives the built server more evidence than it could hold if each alert had its own copy."""
from concurrent.futures import ThreadPoolExecutor

from harness import Client, Server, fill

HEADER = "OK {} cutoff=1000000 exceptions={}"
VENUES = [f"V{i:03}" for i in range(200)]


def through(venues, time):
    lines = [f"MARKET venue={venue} time={time} bid=9999 offer=10001 state=through" for venue in venues]
    return [HEADER.format(len(venues), "none")] + lines


def quote_everywhere():
    Client("quotes", "sip").stream([f"QUOTE 1000 ACME {venue} 9999 10001" for venue in VENUES])


def fill_with_executions():
    return fill(Client("executions", "oms"), lambda i: f"EXECUTION {2_000 + i} ACME IEX buy 10002 e{i}")


def complete_quotes():
    assert Client("quotes", "sip").ask("COMPLETE 1000000") == "OK"


def venues_first():
    quote_everywhere()
    accepted = fill_with_executions()
    complete_quotes()
    return accepted, through(VENUES, 1000)


def executions_first():
    """The quote feed can still catch up, though each of its venues is evidence for every alert."""
    assert Client("executions", "oms").ask("COMPLETE 2000") == "OK"  # so that it isn't the slowest too
    accepted = fill_with_executions()
    quote_everywhere()
    complete_quotes()
    return accepted, through(VENUES, 1000)


def every_quote_is_evidence():
    """No two executions see the same market, and memory is full when they're released."""
    count = 3_500
    Client("executions", "oms").stream([f"EXECUTION {i} ACME IEX buy 10002 e{i}" for i in range(count)])
    accepted = fill(
        Client("quotes", "sip"),
        lambda i: f"QUOTE {i // len(VENUES)} ACME {VENUES[i % len(VENUES)]} 9999 10001",
    )
    complete_quotes()
    last, extra = divmod(accepted, len(VENUES))
    assert last < count
    lines = through(VENUES[:extra], last)[1:] + through(VENUES[extra:], last - 1)[1:]
    return count, [HEADER.format(len(VENUES), "none")] + lines


def full_of_venues():
    """The reply is too large to build at once in the memory that's left."""
    assert Client("executions", "oms").ask("EXECUTION 2000 ACME IEX buy 10002 e1") == "OK"
    venues = [f"{i * 7_919 % 1_000_003:032}" for i in range(1_000_000)]  # in no order
    accepted = fill(Client("quotes", "sip"), lambda i: f"QUOTE 1000 ACME {venues[i]} 9999 10001")
    complete_quotes()
    return 1, through(sorted(venues[:accepted]), 1000)


def many_readers():
    """Memory is full, and 50 clients ask for more than they read, while 50 others want one reply."""
    venues = [f"{i:032}" for i in range(10_000)]
    Client("quotes", "sip").stream([f"QUOTE 1000 ACME {venue} 9999 10001" for venue in venues])
    assert Client("executions", "oms").ask("EXECUTION 2000 ACME IEX buy 10002 e1") == "OK"
    complete_quotes()
    fill(Client("executions", "oms"), lambda i: f"EXECUTION {2_000 + i} BOLT IEX buy 1 {i:064}")
    expected = through(venues, 1000)
    stalled = [Client("supervisor", "sue") for _ in range(50)]
    for client in stalled:
        client.send(["EVIDENCE 1"] * 10)
    with ThreadPoolExecutor(50) as pool:
        assert all(pool.map(lambda _: Client("supervisor", "sue").evidence(1) == expected, range(50)))
    return 1, expected


def busy_symbol():
    """There's an alert in every second, and the quotes that aren't its evidence wouldn't all fit."""
    seconds, step = 20, 20
    quotes, executions = Client("quotes", "sip"), Client("executions", "oms")
    for start in range(0, seconds * 1_000_000, 1_000_000):
        end = start + 1_000_000
        executions.report([f"EXECUTION {end - 1} ACME IEX buy 10002 e1", f"COMPLETE {end}"])
        lines = [f"QUOTE {start} ACME NYSE 9999 10002"]
        lines += [f"QUOTE {time} ACME NYSE 9999 10001" for time in range(start + step, end, step)]
        quotes.stream(lines + [f"COMPLETE {end}"])
    line = f"{through(['NYSE'], end - step)[1]} flicker_time={start} flicker_price=10002"
    return seconds, [HEADER.format(1, "flicker"), line]


def expect(alerts, evidence):
    sue = Client("supervisor", "sue")
    assert sue.ask("STATUS").endswith(f" waiting_executions=0 alerts={alerts}")
    assert sue.evidence(alerts) == evidence


def check(scenario, memory):
    """A scenario returns how many alerts there have to be, and the evidence of the last."""
    with Server(memory) as server:
        alerts, evidence = scenario()
        print(scenario.__name__, alerts, evidence[0])
        expect(alerts, evidence)
        for stop in [server.kill, server.stop]:
            stop()
            server.start()
            for role, name in [("quotes", "sip"), ("executions", "oms")]:
                assert Client(role, name).ask("COMPLETE 9000000000") == "OK"
            expect(alerts, evidence)


check(venues_first, "64M")
check(executions_first, "64M")
check(every_quote_is_evidence, "32M")
check(full_of_venues, "32M")
check(many_readers, "64M")
check(busy_symbol, "32M")
