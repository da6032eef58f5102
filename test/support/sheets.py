"""Imports sheets into the built server, and times each call."""
import json
import time
from collections import Counter

FINDS = "Site code,Box,Description,Material,Count,Earliest,Latest,Reason"


def upload(client, name, sheet, refusal=None, **arguments):
    body = (
        '--cut\r\nContent-Disposition: form-data; name="arguments"\r\n\r\n'
        f'{json.dumps({"file": 1, **arguments})}\r\n'
        '--cut\r\nContent-Disposition: form-data; name="file"; filename="sheet.csv"\r\n'
        f"Content-Type: text/csv\r\n\r\n{sheet}\r\n--cut--\r\n"
    ).encode()
    started = time.monotonic()
    reply = client.request("POST", f"/_calls/{name}", body, refusal, "multipart/form-data; boundary=cut")
    seconds = time.monotonic() - started
    print(f"{name} took {seconds:.2f} s for {len(sheet.encode()):,} bytes.")
    assert seconds < 10
    return json.loads(reply or "null")


def verdicts(shown):
    return Counter(row["verdict"] for row in shown["preview"]["rows"])


def import_sheet(client, kind, sheet, expected):
    shown = upload(client, f"{kind}_import/preview", sheet)
    assert verdicts(shown) == expected, verdicts(shown)
    upload(client, f"{kind}_import/confirm", sheet, fingerprint=shown["fingerprint"])
