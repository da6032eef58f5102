#!/usr/bin/env python3
"""Reads every page of a box of 10,003 groups from the built server, and times each call."""
import time

from support.archive import invite_specialist, sign_in, start_server, wait_for_log
from support.sheets import FINDS, import_sheet

LOTS = [f"Lot {n}" for n in range(1, 10_001)]
FIRST_THREE = ["Grey ware", "Samian", "Denarii"]

# This is about the longest that 10,000 rows can have in a sheet of 5 MB.
REASON = "x" * 450


def import_finds(client, names, dates, verdict):
    rows = [f"ML98,1,{name},Pottery,3,{dates},{REASON}" for name in names]
    import_sheet(client, "find", "\n".join([FINDS, *rows]), {verdict: len(rows)})


def timed(ask):
    started = time.monotonic()
    reply = ask()
    assert time.monotonic() - started < 2
    return reply


def check_pages(client, box):
    def show(wanted, group_id=None):
        return timed(lambda: client.call("box_page/show", box_id=box, wanted=wanted, group_id=group_id))

    pages = [show(number) for number in range(1, 202)]
    assert [(page["number"], page["page_count"]) for page in pages] == [(n, 201) for n in range(1, 202)]
    assert [len(page["groups"]) for page in pages] == [50] * 200 + [3]
    assert [it["summary"]["finds"]["description"] for page in pages for it in page["groups"]] == FIRST_THREE + LOTS
    for page in pages:
        dated = [it["summary"] for it in page["groups"] if it["summary"]["finds"]["description"] not in FIRST_THREE]
        assert [it["question"]["group"] for it in page["offered"]] == dated
    assert show(999) == show(1, pages[-1]["groups"][-1]["summary"]["id"]) == pages[-1]

    # The server draws the first screen of a visit.
    assert timed(lambda: client.request("GET", f"/boxes/{box}")).count("<article") == 50


def main():
    server = start_server()
    try:
        wait_for_log("listening")
        cy, ann = sign_in()
        import_sheet(cy, "box", "Site code,Box,Excavation,Region\nML98,1,Mill Lane,Kent", {"new": 1})
        import_finds(ann, FIRST_THREE, "1,200", "new")
        import_finds(ann, LOTS, "1,200", "new")
        import_finds(invite_specialist(cy, "bo"), LOTS, "51,100", "second_dating")
        [box] = cy.call("boxes/list")
        check_pages(cy, box["id"])
    finally:
        server.terminate()
        server.wait()


main()
