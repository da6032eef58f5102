"""Imports sheets into the built server, and times each call."""
import json
from collections import Counter

from .server import timed

FINDS = "Site code,Box,Description,Material,Count,Earliest,Latest,Reason"


def upload(client, name, sheet, refusal=None, **arguments):
    body = (
        '--cut\r\nContent-Disposition: form-data; name="arguments"\r\n\r\n'
        f'{json.dumps({"file": 1, **arguments})}\r\n'
        '--cut\r\nContent-Disposition: form-data; name="file"; filename="sheet.csv"\r\n'
        f"Content-Type: text/csv\r\n\r\n{sheet}\r\n--cut--\r\n"
    ).encode()
    with timed(f"{name} of {len(sheet.encode()):,} bytes", limit=10):
        reply = client.request("POST", f"/_calls/{name}", body, refusal, "multipart/form-data; boundary=cut")
    return json.loads(reply or "null")


def verdicts(shown):
    return Counter(row["verdict"] for row in shown["preview"]["rows"])


def import_sheet(client, kind, sheet, expected):
    shown = upload(client, f"{kind}_import/preview", sheet)
    assert verdicts(shown) == expected, verdicts(shown)
    upload(client, f"{kind}_import/confirm", sheet, fingerprint=shown["fingerprint"])


def list_mill_lane(curator):
    """Lists Mill Lane (ML98) and its box 1."""
    import_sheet(curator, "box", "Site code,Box,Excavation,Region\nML98,1,Mill Lane,Kent", {"new": 1})


def import_finds(client, rows, verdict):
    """Imports into that box. Each row begins at its description, and has to get `verdict`."""
    import_sheet(client, "find", "\n".join([FINDS, *(f"ML98,1,{row}" for row in rows)]), {verdict: len(rows)})
