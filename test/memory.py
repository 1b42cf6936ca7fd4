#!/usr/bin/env python3
"""Fills the built server's memory, which a simulation doesn't limit, and checks what goes on."""
import itertools

from harness import Client, Server, fill, status, wait_for_snapshot

MEMORY = "64M"
ALERTS = 500
QUOTE = "QUOTE 9000000 ACME ARCA 99 101"
EXECUTION = "EXECUTION 9000000 ACME IEX buy 101 later"
EVIDENCE = ["OK 1 cutoff=1000000 exceptions=none", "MARKET venue=NYSE time=10 bid=99 offer=101 state=through"]


def raise_alerts():
    quotes = Client("quotes", "sip")
    assert quotes.ask("QUOTE 10 ACME NYSE 99 101") == quotes.ask("COMPLETE 100") == "OK"
    Client("executions", "oms").stream([f"EXECUTION 50 ACME IEX buy 102 a{i}" for i in range(ALERTS)])


def check_while_short():
    """Reviews and notices go on. A report is refused and leaves no trace, and so does a mark that
    follows it."""
    # The first refusal comes up to about 0.5 MB early, if the server is writing a snapshot. These
    # notes take 2 MB, so that memory is still short when that's done.
    note = "x" * 4_000
    analyst = Client("analyst", "analyst0")
    for i in range(1, ALERTS + 1):
        assert analyst.ask("NEXT 0").startswith(f"ALERT {i} ")
        assert analyst.ask(f"CLOSE {i} exempt {note}") == "OK"
    assert Client("supervisor", "sue").ask(f"SHOW {ALERTS}").endswith(f" note={note}")
    assert analyst.ask(f"SHOW {ALERTS}").endswith(f" note={note}")
    assert Client("supervisor", "sue").ask("SELFHELP NYSE on 10") == "OK"
    assert analyst.evidence(ALERTS) == EVIDENCE

    before = status()
    for role, name, line in [("quotes", "sip", QUOTE), ("executions", "oms", EXECUTION)]:
        feed = Client(role, name)
        feed.send([line, "COMPLETE 9000001"])
        assert [feed.read(), feed.read()] == ["ERR down", ""]
    assert status() == before


def complete_everything():
    assert Client("quotes", "sip").ask("COMPLETE 8000000") == "OK"
    assert Client("executions", "oms").ask("COMPLETE 8000000") == "OK"


def full_of_quotes():
    accepted = fill(Client("quotes", "sip"), lambda i: f"QUOTE {1_000 + i} S{i % 50} NYSE 99 101")
    assert status()["quotes"] == 1 + accepted

    # The execution feed is the slowest, so it has some room of its own.
    fill(Client("executions", "oms"), lambda i: f"EXECUTION {1_000 + i} ACME IEX buy 101 e{i}", at_least=1_000)
    check_while_short()

    complete_everything()
    assert status()["quotes"] == 1 + 50
    assert Client("quotes", "sip").ask(QUOTE) == Client("executions", "oms").ask(EXECUTION) == "OK"


def full_of_waiting_executions(price):
    """Returns how many there were."""
    accepted = fill(
        Client("executions", "oms"),
        lambda i: f"EXECUTION {1_000 + i} ACME IEX buy {price} e{i}",
    )
    assert status()["waiting_executions"] == accepted
    check_while_short()

    complete_everything()
    assert status()["waiting_executions"] == 0
    return accepted


def full_of_fair_executions():
    full_of_waiting_executions(price=101)
    assert status()["alerts"] == ALERTS
    assert Client("quotes", "sip").ask(QUOTE) == Client("executions", "oms").ask(EXECUTION) == "OK"


def full_of_trade_throughs():
    """The mark that releases them isn't refused, so their alerts have to fit."""
    accepted = full_of_waiting_executions(price=102)
    assert status()["alerts"] == ALERTS + accepted
    assert Client("analyst", "analyst0").ask("NEXT 0").startswith(f"ALERT {ALERTS + 1} ")


def fill_with_notes(by_supervisor=False):
    """Closes alerts with the longest notes until one is refused, and returns that alert's id."""
    analyst = Client("analyst", "analyst0")
    closer = Client("supervisor", "sue") if by_supervisor else analyst
    while True:
        alert = analyst.ask("NEXT 0")
        assert alert.startswith("ALERT "), alert
        alert_id = int(alert.split()[1])
        if (reply := closer.ask(f"CLOSE {alert_id} exempt ".ljust(4_096, "x"))) != "OK":
            assert reply == "ERR down", reply
            return alert_id


def raise_alerts_for_notes():
    """There are more of these than there's room to close with the longest notes."""
    Client("executions", "oms").stream([f"EXECUTION 50 ACME IEX buy 102 n{i}" for i in range(15_000)])


def full_of_notes(by_supervisor):
    """The note that doesn't fit is refused, and its alert stays with its analyst."""
    raise_alerts_for_notes()
    refused = fill_with_notes(by_supervisor)
    assert refused > 5_000, f"only {refused} notes fit"
    assert Client("supervisor", "sue").ask(f"SHOW {refused}").endswith(" analyst=analyst0")
    assert Client("analyst", "analyst0").ask("NEXT 0").startswith(f"ALERT {refused} ")


def fill_with_quotes():
    fill(Client("quotes", "sip"), lambda i: f"QUOTE {1_000 + i} S{i % 50} NYSE 99 101", at_least=0)


def fill_with_trade_throughs():
    fill(
        Client("executions", "oms"),
        lambda i: f"EXECUTION {1_000 + i} ACME IEX buy 102 {i:064}",
        at_least=0,
    )


def fill_with_notices():
    """Returns how many fit, going on after a refusal that was only due to a snapshot."""
    count = 0
    while True:
        wait_for_snapshot()
        accepted = fill(Client("supervisor", "sue"), lambda i: f"SELFHELP {count + i:032} on 10", at_least=0)
        if accepted == 0:
            return count
        count += accepted


def full_of_notices():
    """They're refused no sooner than notes, and the executions that wait can still be judged."""
    fill_with_trade_throughs()
    assert fill_with_notices() > 20_000
    assert fill_with_notes() < 100  # 0.4 MB

    before = status()
    complete_everything()
    assert status()["alerts"] == before["alerts"] + before["waiting_executions"]
    assert Client("supervisor", "sue").evidence(1) == EVIDENCE


def notices_after_notes():
    """They're refused no later than notes."""
    raise_alerts_for_notes()
    refused, last = fill_with_notes(), None
    while refused != last:
        wait_for_snapshot()
        refused, last = fill_with_notes(), refused
    assert fill_with_notices() < 4_000  # 0.4 MB


def full_of_everything(fills):
    """Each kind of client adds all that it can. Whoever goes first, the server still answers, and
    still has room to judge every execution that it accepted."""
    raise_alerts_for_notes()
    for fill_with in fills:
        fill_with()
    before = status()
    assert Client("supervisor", "sue").ask("OPEN * 0") == "OK 100 more"
    assert Client("supervisor", "sue").evidence(1) == EVIDENCE

    complete_everything()
    assert status()["alerts"] == before["alerts"] + before["waiting_executions"]
    assert Client("analyst", "analyst1").ask("NEXT 0").startswith("ALERT ")


def check(scenario, *arguments):
    """Runs it on a new server, and then checks that a crash loses nothing."""
    with Server(MEMORY) as server:
        raise_alerts()
        scenario(*arguments)
        before = status()
        print(scenario.__name__, before)

        server.kill()
        server.start()
        assert status() == before


check(full_of_quotes)
check(full_of_fair_executions)
check(full_of_trade_throughs)
check(full_of_notes, False)
check(full_of_notes, True)
check(full_of_notices)
check(notices_after_notes)
for order in itertools.permutations([fill_with_quotes, fill_with_trade_throughs, fill_with_notes]):
    check(full_of_everything, order)
