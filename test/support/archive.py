"""Starts the built server, and calls it as a page would."""
import http.client
import json
import os
import re
import subprocess
import time
import uuid
from pathlib import Path

PASSWORD = "a-long-test-password"
LOG = Path("server.log")


class Client:
    def __init__(self):
        self.cookie = ""

    def request(self, method, path, body=None, refusal=None, content_type="application/json"):
        connection = http.client.HTTPConnection("127.0.0.1", os.environ["PORT"], timeout=60)
        connection.request(method, path, body, {
            "content-type": content_type,
            "cookie": self.cookie,
            "idempotency-key": str(uuid.uuid4()),
            "origin": os.environ["URL"],
        })
        reply = connection.getresponse()
        text = reply.read().decode("utf-8-sig")
        connection.close()
        is_expected = reply.status == refusal if refusal else reply.status < 300
        assert is_expected, f"{path} got {reply.status}: {text}"
        self.cookie = reply.getheader("set-cookie", self.cookie).split(";")[0]
        return text

    def call(self, name, /, **arguments):
        return json.loads(self.request("POST", f"/_calls/{name}", json.dumps(arguments)) or "null")


def wait_for_log(pattern, start=0):
    for _ in range(600):
        if found := re.search(pattern, LOG.read_text()[start:]):
            return found
        time.sleep(0.1)
    raise TimeoutError(f"{pattern} isn't in the log:\n{LOG.read_text()}")


def invite_specialist(curator, name):
    specialist, email, logged = Client(), f"{name}@example.com", len(LOG.read_text())
    curator.call("people/invite", name=name, email=email, role="specialist")
    code = wait_for_log(r"/reset#([\w.-]+)", logged)[1]
    specialist.call("reset/set_password", code=code, password=PASSWORD)
    specialist.call("account/sign_in", email=email, password=PASSWORD)
    return specialist


def sign_in():
    curator = Client()
    curator.call("account/sign_in", email="cy@example.com", password=PASSWORD)
    return curator, invite_specialist(curator, "ann")


def start_server():
    settings = {"PORT": os.environ["PORT"], "ADMIN_EMAIL": "cy@example.com", "ADMIN_PASSWORD": PASSWORD, "SMTP": "log"}
    return subprocess.Popen([os.environ["PROGRAM"]], env=settings, stdout=LOG.open("w"), stderr=subprocess.STDOUT)
