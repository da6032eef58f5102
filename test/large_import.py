#!/usr/bin/env python3
"""Imports the largest sheets into the built server, times each call, and kills it as it saves."""
from support.archive import invite_specialist, sign_in
from support.server import running_server
from support.sheets import FINDS, import_sheet, upload, verdicts

MAX_BYTES = 5_000_000


def boxes_sheet(count, excavations, shelf):
    rows = [f"D{n % excavations},{n},Dig {n % excavations},Kent,{shelf}" for n in range(count)]
    return "\n".join(["Site code,Box,Excavation,Region,Shelf", *rows])


def finds_sheet(count, dates="50 BC,AD 200", reason=""):
    return "\n".join([FINDS, *(f"D{n % 20},{n % 2_000},Lot {n},Pottery,3,{dates},{reason}" for n in range(count))])


def objects(client):
    return client.call("timeline/show", wanted={})["totals"]["objects"]


def check_limits(ann):
    assert "more than 10,000 rows" in upload(ann, "find_import/preview", finds_sheet(10_001), 400)["message"]
    assert "too large" in upload(ann, "find_import/preview", finds_sheet(1).ljust(MAX_BYTES + 1), 400)["message"]
    one_slip = upload(ann, "find_import/preview", finds_sheet(10_000).replace("Lot 8998,Pottery", "Lot 8998,Wood"))
    assert [row["number"] for row in one_slip["preview"]["rows"] if row["verdict"] == "problem"] == [9_000]
    pasted = finds_sheet(10_000, reason="x" * 440).replace(",", "\t")
    assert verdicts(upload(ann, "find_import/preview", pasted)) == {"new": 10_000}
    dittos = pasted.replace("Lot 9998", '"').replace("Lot 9999", '"')
    assert upload(ann, "find_import/preview", dittos, 400)["message"].startswith("Row 10000 has a quoted cell")


def check_odd_sheets(ann):
    """Each of these fills the 5 MB with whatever is costliest to read."""
    good = finds_sheet(1)
    for start, filler, expected in [
        (good, "\n", {"new": 1}),
        (good, ",", {"new": 1}),
        (good, "\n\u00ad", {"new": 1}),
        (FINDS, ",", {}),
        (FINDS, ",x", {}),
        (FINDS + "".join(f",{n:x}" for n in range(800_000)), ",", {}),
        (f"{FINDS}{',' * 1_700_000}\n{',' * 7}", ",x", {}),
        (f"{FINDS}\nD0,0,", "E\u0301", {"problem": 1}),
    ]:
        sheet = start + filler * ((MAX_BYTES - len(start)) // len(filler.encode()))
        assert verdicts(upload(ann, "find_import/preview", sheet)) == expected


def check_killed_import(server, ann):
    sheet = finds_sheet(10_000)
    fingerprint = upload(ann, "find_import/preview", sheet)["fingerprint"]
    server.check_kills(
        save=lambda: upload(ann, "find_import/confirm", sheet, fingerprint=fingerprint),
        outcome=lambda: objects(ann),
        unsaved=0,
        saved=30_000,
    )


def main():
    with running_server() as server:
        cy, ann = sign_in()
        import_sheet(cy, "box", boxes_sheet(2_000, 20, "Bay 1"), {"new": 2_000})
        check_limits(ann)
        check_odd_sheets(ann)
        check_killed_import(server, ann)
        import_sheet(ann, "find", finds_sheet(10_000), {"already_here": 10_000})
        assert objects(ann) == 30_000

        # Long reasons bring these sheets close to 5 MB.
        bo = invite_specialist(cy, "bo")
        import_sheet(bo, "find", finds_sheet(10_000, "1,50", "é" * 230), {"second_dating": 10_000})
        assert cy.call("proposals/waiting_count") == 10_000 and objects(ann) == 30_000
        import_sheet(bo, "find", finds_sheet(10_000, "1,50", "é" * 230).replace("Lot", "Bag"), {"new": 10_000})
        assert objects(ann) == 60_000

        import_sheet(cy, "box", boxes_sheet(10_000, 10_000, "Bay 2"), {"new": 9_980, "changed": 20})
        import_sheet(cy, "box", boxes_sheet(10_000, 10_000, "Bay 3"), {"changed": 10_000})


main()
