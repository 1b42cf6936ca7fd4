"""Starts the built server and talks to it, for the scripts in this folder."""
import os
import pathlib
import shutil
import socket
import subprocess
import threading
import time

PORT = int(os.environ["PORT"])
ANALYSTS = [f"analyst{i}" for i in range(50)]
BATCH = 500
MAX_LINES = 5_000_000
M = 1_000_000


def token(name):
    return f"{name}-0123456789abcdef"


def listing(names):
    """Returns the value of a variable that lists these names, each with its token."""
    return ",".join(f"{name}:{token(name)}" for name in names)


USUAL_SETTINGS = {
    "QUOTE_FEEDS": listing(["sip"]),
    "EXECUTION_FEEDS": listing(["oms"]),
    "ANALYSTS": listing(ANALYSTS),
    "SUPERVISORS": listing(["sue"]),
}


class Server:
    """A server, for the length of a `with`. It has no data, unless `files` gives the contents of its
    two files. Each start uses `settings`, which a script may change."""

    def __init__(self, memory=None, files=(), **settings):
        self.files = files
        self.settings = settings | ({"STET_MEMORY": memory} if memory else {})

    def __enter__(self):
        shutil.rmtree("data", ignore_errors=True)
        for i, contents in enumerate(self.files):
            pathlib.Path("data").mkdir(mode=0o700, exist_ok=True)
            pathlib.Path(f"data/state_machine.{i}").write_bytes(contents)
        self.start()
        return self

    def __exit__(self, *_):
        self.kill()

    def launch(self):
        """Doesn't wait for it to listen."""
        self.process = subprocess.Popen(
            [os.environ["PROGRAM"], "--listen", f"127.0.0.1:{PORT}", "--cutoff", "1000000"],
            env=os.environ | USUAL_SETTINGS | self.settings,
            stdout=subprocess.PIPE,
            stderr=open("log", "a"),
            restore_signals=False,
        )

    def start(self):
        self.launch()
        assert self.process.stdout.readline().startswith(b"listening"), "the server didn't start"

    def kill(self):
        self.process.kill()
        self.process.wait()

    def stop(self):
        self.process.terminate()
        assert self.process.wait(60) == 0


class Client:
    def __init__(self, role, name):
        self.socket = socket.create_connection(("127.0.0.1", PORT), timeout=120)
        self.replies = self.socket.makefile("r", encoding="utf-8")
        assert self.ask(f"LOGIN {role} {token(name)}") == f"OK {name}"

    def read(self):
        return self.replies.readline().rstrip("\n")

    def send(self, lines):
        self.socket.sendall("".join(f"{line}\n" for line in lines).encode())

    def ask(self, line):
        self.send([line])
        return self.read()

    def report(self, lines):
        """Sends a few thousand lines at most, each of which has to get OK."""
        self.send(lines)
        self.expect_accepted(lines)

    def expect_accepted(self, lines):
        for line in lines:
            assert (reply := self.read()) == "OK", f"{line}: {reply}"

    def offer(self, lines):
        """Sends a few thousand lines at most, and returns how many got OK before any ERR down."""
        self.send(lines)
        return self.count_accepted(len(lines))

    def count_accepted(self, sent):
        for i in range(sent):
            if (reply := self.read()) != "OK":
                assert reply == "ERR down", reply
                return i
        return sent

    def close(self):
        self.replies.close()
        self.socket.close()

    def stream(self, lines):
        """Sends lines without waiting for their replies, each of which has to be OK."""
        began = time.monotonic()
        threading.Thread(target=self.send, args=[lines], daemon=True).start()
        self.expect_accepted(lines)
        print(f"{len(lines)} lines in {time.monotonic() - began:.2f} s, from: {lines[0]}")

    def evidence(self, alert_id):
        """Returns all the lines of the reply."""
        first = self.ask(f"EVIDENCE {alert_id}")
        count = int(first.split()[1]) if first.startswith("OK ") else 0
        return [first] + [self.read() for _ in range(count)]

    def open_ids(self, venue):
        ids = []
        while True:
            _, count, *more = self.ask(f"OPEN {venue} 0 {ids[-1] if ids else 0}").split()
            ids += [int(self.read().split()[1]) for _ in range(int(count))]
            if not more:
                return ids


def status():
    _, *fields = Client("supervisor", "sue").ask("STATUS").split()
    return {name: int(value) for name, value in (field.split("=") for field in fields)}


def wait_for_snapshot():
    """One takes up to 3 MB while it's being written, and until it's done both files are in use."""
    deadline = time.monotonic() + 60
    while all(os.path.getsize(f"data/state_machine.{i}") > 64 for i in range(2)):
        assert time.monotonic() < deadline, "a snapshot never ended"
        time.sleep(0.05)


def review_one(name):
    analyst = Client("analyst", name)
    alert = analyst.ask("NEXT 0")
    assert alert.startswith("ALERT "), alert
    assert (reply := analyst.ask(f"CLOSE {alert.split()[1]} exempt Checked.")) == "OK", reply


def close_alerts(count, note):
    analyst = Client("analyst", "analyst0")
    for _ in range(count):
        alert_id = analyst.ask("NEXT 0").split()[1]
        assert analyst.ask(f"CLOSE {alert_id} exempt {note}") == "OK"


def fill(client, line_for, at_least=10_001):
    """Sends lines until one is refused, and returns how many were accepted."""
    for first in range(0, MAX_LINES, BATCH):
        accepted = first + client.offer([line_for(i) for i in range(first, first + BATCH)])
        if accepted < first + BATCH:
            assert accepted >= at_least, f"only {accepted} lines fit"
            return accepted
    raise AssertionError("nothing was refused")
