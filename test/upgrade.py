#!/usr/bin/env python3
"""Starts the built server on data that earlier builds saved."""
import base64

from harness import Client, Server

# Commit 08aa36d saved these two. There are three alerts: "Ann Lee" holds the first, and bob has closed
# the second. This is what a shutdown left.
SNAPSHOT = """
CgoKCgoKCgoKCgoKCgoKCgoKCgoKCgoKCgoKCgoKCgoKCgoKCgoKCgoKCgoKCjMyNzYxNTExMzAgIzIgNjE1CgoyMTE4OTYzMzQw
IDAgUsEndMEOE4P9A0KaJtNhQ29tcxpAQg9hQ3NpcMEndMEm04KOiV/hGdAHYkNzaXAZ0AfBJ3TB/QOCjolf4QBiQ29tcwDBJ3TB
pLOGZhvkSW5O2F0qotjGQ0lFWMC+EhkSJ0JlMURBQ01FGdwFwSd0waSzhmYb5EluTthdKqLYxkNJRVjAvhIZEidCZTJEQUNNRRlA
BsEndMGks4ZmG+RJbk7YXSqi2MZDSUVYwL4SGRInQmUzREFDTUUZpAbBJ3TBX8mDZhsqol/JRE5ZU0VEQUNNRYMECMqZ2MYZEScZ
DycZ6APBOu+EdxJNT9hdg9vBXU5HQW5uIExlZR4U+lbweWQGAYI4FKSzg2Ybbk7YxkROWVNFGREnGegDhmYb5EluTthdKqLYxkNJ
RVjAvhIZEidCZTFEQUNNRRncBcE674R3Ek1P2F2D28Iru0Nib2KDv0PWi6edHvT9VvB5ZAbAFfJUVGhlIHF1b3RlIHdhcyB3cm9u
Zy4eFPpW8HlkBgKCOBSks4NmG25O2MZETllTRRkRJxnoA4ZmG+RJbk7YXSqi2MZDSUVYwL4SGRInQmUyREFDTUUZQAbBOu+EdxJN
T9hdg9vAzk8eFPpW8HlkBgOCOBSks4NmG25O2MZETllTRRkRJxnoA4ZmG+RJbk7YXSqi2MZDSUVYwL4SGRInQmUzREFDTUUZpAYK
CjIxODQyMTM0OTYgMSAK
"""

# What a kill left, without the zeros at its end.
COMMANDS = """
CjIxODQyMTM0OTYgMSAKCjI3MDM4MzkwMTggMTUgUsEndMEOE4P9A0KaJtNgAGDBJ3TBJtOCjolf4QBgwSd0wf0Dgo6JX+EAYAoK
NzE3OTU1MzYyIDc0IFRidWlsZNmvcUAN+0pJogoKODcwNjEzMDYgNzQgQ8L7uyGD/QNCmibTYUNvbXMaQEIPYUNzaXAewCpa8Hlk
BgoKMzIwNTM3MDM4OSAxNTIgQ8NQLUNzaXBiwV/Jg2YbKqJfyUROWVNFREFDTUWDBAjKmdjGGREnGQ8nGegDwSh6GdAHHus3WvB5
ZAYKCjMyODI4NjYwODEgMjI4IEPDUC1Db21zY8Gks4ZmG+RJbk7YXSqi2MZDSUVYwL4SGRInQmUxREFDTUUZ3AXBpLOGZhvkSW5O
2F0qotjGQ0lFWMC+EhkSJ0JlMkRBQ01FGUAGwaSzhmYb5EluTthdKqLYxkNJRVjAvhIZEidCZTNEQUNNRRmkBh62O1rweWQGCgo4
MTA0NDcwODIgMzczIEPBGKlHQW5uIExlZQoKMzYyNjMzMTMwMyA0MDEgQ8EYqUNib2IKCjk1MzU3NDczMiA0MjYgQ8PoHENib2IC
g79D1ounnR6TQFrweWQGwBXyVFRoZSBxdW90ZSB3YXMgd3JvbmcuCg==
"""

# What commit 8ab4213 left at a shutdown: an unassigned alert, and an execution that waits at 2500.
WITH_WAITING_EXECUTION = """
CgoKCgoKCgoKCgoKCgoKCgoKCgoKCgoKCgoKCgoKCgoKCgoKCgoKCgoKCgoKCjExNjA2NzE1ODggIzIgMzYxCgoyMzgwMjM4NzMg
MCBSwSd0wQ4Tg/0DQpom02FDb21zGkBCD2FDc2lwwSd0wSbTgo6JX+EZ0AdiQ3NpcBnQB8EndMH9A4KOiV/hAGJDb21zAMEndMGk
s4ZmG+RJbk7YXSqi2MZDSUVYwL4SGRInQmUxREFDTUUZ3AXBJ3TBpLOGZhvkSW5O2F0qotjGQ0lFWMC+EhkSJ0JlMkRBQ01FGcQJ
wSd0wV/Jg2YbKqJfyUROWVNFREFDTUWDBAjKmdjGGREnGQ8nGegDwTrvhHcSTU/YXYPbwM5PHp3QmOF6ZAYBgjgUpLODZhtuTtjG
RE5ZU0UZEScZ6AOGZhvkSW5O2F0qotjGQ0lFWMC+EhkSJ0JlMURBQ01FGdwFCgoyMTg0MjEzNDk2IDEgCg==
"""

# The same from commit 1698948, which kept evidence but had no notices.
WITH_EVIDENCE = """
CgoKCgoKCgoKCgoKCgoKCgoKCgoKCgoKCgoKCgoKCgoKCgoKCgoKCgoKCgoKCjE4ODIwMDExNDcgIzIgMzc3CgoxNDQzODkzNjYz
IDAgUsEndMEOE4P9A0KaJtNhQ29tcxpAQg9hQ3NpcMEndMEm04KOiV/hGdAHYkNzaXAZ0AfBJ3TB/QOCjolf4QBiQ29tcwDBJ3TB
pLOHZhvkSW5O2F1Nmiqi2MZDSUVYwL4SGRInQmUxAERBQ01FGdwFwSd0waSzh2Yb5EluTthdTZoqotjGQ0lFWMC+EhkSJ0JlMgBE
QUNNRRnECcEndMHiw4NmGyqiX8lETllTRURBQ01FgwQIypnYxhkRJxkPJxnoA8E674R3Ek1P2F2D28DOTx7gk2iie2QGAYM4FEKa
pLODZhtuTtjGRE5ZU0UZEScZ6AMaQEIPh2Yb5EluTthdTZoqotjGQ0lFWMC+EhkSJ0JlMQBEQUNNRRncBQoKMjE4NDIxMzQ5NiAx
IAo=
"""

UNUSED_FILE = b"\n" + b"-" * 62 + b"\n"

EVIDENCE = [
    "OK 1 cutoff=1000000 exceptions=none",
    "MARKET venue=NYSE time=1000 bid=9999 offer=10001 state=through",
]


def check(files, closed_at, evidence, **settings):
    with Server(files=files, **settings) as server:
        sue = Client("supervisor", "sue")
        assert sue.evidence(2) == evidence
        assert sue.ask("SHOW 1").endswith(" stage=assigned analyst=Ann Lee")
        assert sue.ask("SHOW 2").endswith(
            f" stage=closed analyst=bob closed={closed_at} verdict=bad_data note=The quote was wrong."
        )
        assert sue.ask("CLOSE 1 exempt Renamed.") == "OK"
        assert sue.open_ids("*") == [3]
        shown = sue.ask("SHOW 1")
        assert " stage=closed analyst=Ann Lee supervisor=sue closed=" in shown

        server.stop()
        server.settings.clear()
        server.start()
        assert Client("supervisor", "sue").ask("SHOW 1") == shown


def check_evidence():
    with Server(files=[UNUSED_FILE, base64.b64decode(WITH_WAITING_EXECUTION)]) as server:
        sue, analyst = Client("supervisor", "sue"), Client("analyst", "analyst0")
        assert sue.evidence(1) == ["ERR no_evidence"]
        assert analyst.evidence(1) == ["ERR not_yours"]
        assert analyst.ask("NEXT").startswith("ALERT 1 ")
        assert analyst.evidence(1) == ["ERR no_evidence"]
        assert analyst.ask("CLOSE 1 violation Rebuilt by hand.") == "OK"
        assert Client("quotes", "sip").ask("COMPLETE 3000") == "OK"
        assert sue.evidence(2) == EVIDENCE

        server.stop()
        server.start()
        sue = Client("supervisor", "sue")
        assert sue.evidence(1) == ["ERR no_evidence"] and sue.evidence(2) == EVIDENCE


def check_self_help():
    with Server(files=[UNUSED_FILE, base64.b64decode(WITH_EVIDENCE)]) as server:
        sue = Client("supervisor", "sue")
        assert sue.evidence(1) == EVIDENCE
        assert sue.ask("SELFHELP NYSE on 900") == Client("quotes", "sip").ask("COMPLETE 3000") == "OK"

        server.stop()
        server.start()
        sue = Client("supervisor", "sue")
        assert sue.evidence(1) == EVIDENCE
        assert sue.evidence(2) == ["OK 1 cutoff=1000000 exceptions=self_help", f"{EVIDENCE[1]} self_help=900"]


check([UNUSED_FILE, base64.b64decode(SNAPSHOT)], 1799324746317300, ["ERR no_evidence"])
check([base64.b64decode(COMMANDS), UNUSED_FILE], 1799324746530963, EVIDENCE, DATA_NEW_RULES="1")
check_evidence()
check_self_help()
