"""Signs in to the built server, and calls it as a page would."""
import http.client
import json
import os
import uuid

from .server import CURATOR_EMAIL, LOG, PASSWORD, wait_for_log


class Client:
    def __init__(self):
        self.cookie = ""

    def request(self, method, path, body=None, refusal=None, content_type="application/json"):
        connection = http.client.HTTPConnection("127.0.0.1", os.environ["PORT"], timeout=60)
        connection.request(method, path, body, {
            "content-type": content_type,
            "cookie": self.cookie,
            "idempotency-key": str(uuid.uuid4()),
            "origin": os.environ["URL"],
        })
        reply = connection.getresponse()
        text = reply.read().decode("utf-8-sig")
        connection.close()
        is_expected = reply.status == refusal if refusal else reply.status < 300
        assert is_expected, f"{path} got {reply.status}: {text}"
        self.cookie = reply.getheader("set-cookie", self.cookie).split(";")[0]
        return text

    def call(self, name, /, **arguments):
        return json.loads(self.request("POST", f"/_calls/{name}", json.dumps(arguments)) or "null")


def invite_specialist(curator, name):
    specialist, email, logged = Client(), f"{name}@example.com", len(LOG.read_text())
    curator.call("people/invite", name=name, email=email, role="specialist")
    code = wait_for_log(r"/reset#([\w.-]+)", logged)[1]
    specialist.call("reset/set_password", code=code, password=PASSWORD)
    specialist.call("account/sign_in", email=email, password=PASSWORD)
    return specialist


def sign_in():
    curator = Client()
    curator.call("account/sign_in", email=CURATOR_EMAIL, password=PASSWORD)
    return curator, invite_specialist(curator, "ann")
