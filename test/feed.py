"""A feed that rides out ERR down, for the scripts that try an outage."""
import time

from harness import M, Client, status


class Feed:
    """Does as README.md asks. It marks each second, and after ERR down it connects again and resends
    what wasn't confirmed. `reports_in` gives its lines for a second, which is counted from 1970."""

    def __init__(self, role, name, reports_in, first_second=1):
        self.role, self.name, self.reports_in, self.first_second = role, name, reports_in, first_second
        self.client = None
        self.unconfirmed = []
        self.seconds_confirmed = 0

    def send(self):
        """Sends up to the next mark, and returns whether any line was accepted."""
        if not self.unconfirmed:
            second = self.first_second + self.seconds_confirmed
            self.unconfirmed = self.reports_in(second) + [f"COMPLETE {(second + 1) * M}"]

        self.client = self.client or Client(self.role, self.name)
        accepted = self.client.offer(self.unconfirmed)
        del self.unconfirmed[:accepted]
        if self.unconfirmed:
            self.client.close()
            self.client = None
        else:
            self.seconds_confirmed += 1
        return accepted > 0

    def send_until_refused(self, max_seconds):
        while self.send() and not self.unconfirmed:
            assert self.seconds_confirmed < max_seconds, "memory didn't fill"


def try_to_send(feeds, seconds, retries):
    """Has the feeds take turns until each has had that many seconds confirmed, and returns False if
    they get stuck first. A snapshot holds some memory while it's written, so a refusal may pass by
    itself."""
    failures = 0
    while unfinished := [feed for feed in feeds if feed.seconds_confirmed < seconds]:
        if any([feed.send() for feed in unfinished]):
            failures = 0
        elif (failures := failures + 1) > retries:
            return False
        else:
            time.sleep(0.05)
    return True


def send_all(feeds, seconds):
    assert try_to_send(feeds, seconds, retries=200), f"stuck at {status()}"
