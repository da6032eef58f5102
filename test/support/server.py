"""Starts, stops and kills the built server, and times what it's asked."""
import http.client
import math
import os
import re
import subprocess
import threading
import time
from contextlib import contextmanager
from pathlib import Path

CURATOR_EMAIL = "cy@example.com"
PASSWORD = "a-long-test-password"
LOG = Path("server.log")


def wait_for_log(pattern, start=0):
    for _ in range(600):
        if found := re.search(pattern, LOG.read_text()[start:]):
            return found
        time.sleep(0.1)
    raise TimeoutError(f"{pattern} isn't in the log:\n{LOG.read_text()}")


class Server:
    def start(self):
        settings = {"PORT": os.environ["PORT"], "ADMIN_EMAIL": CURATOR_EMAIL, "ADMIN_PASSWORD": PASSWORD, "SMTP": "log"}
        self.process = subprocess.Popen(
            [os.environ["PROGRAM"]], env=settings, stdout=LOG.open("w"), stderr=subprocess.STDOUT
        )
        wait_for_log("listening")

    def kill_and_restart(self):
        self.process.kill()
        self.process.wait()
        self.start()

    def check_kills(self, save, outcome, unsaved, saved):
        """Kills the server during `save`, a little later each time, until the save gets in.

        After each restart, `outcome` has to return `unsaved` or `saved`, and `saved` if the call was answered.
        """
        assert outcome() == unsaved
        delay = 0.02
        while outcome() == unsaved:
            killer = threading.Timer(delay, self.process.kill)
            killer.start()
            try:
                save()
                was_answered = True
            except (OSError, http.client.HTTPException):
                was_answered = False
            killer.join()
            self.kill_and_restart()
            assert outcome() in ([saved] if was_answered else [unsaved, saved])
            delay *= 1.3


@contextmanager
def running_server():
    server = Server()
    try:
        server.start()
        yield server
    finally:
        server.process.terminate()
        server.process.wait()


@contextmanager
def timed(what, limit=math.inf):
    """Prints how long its block took, and fails unless that's under `limit` seconds."""
    started = time.monotonic()
    yield
    seconds = time.monotonic() - started
    print(f"{what} took {seconds:.2f} s.")
    assert seconds < limit, f"{what} took {seconds:.2f} s"
