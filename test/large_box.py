#!/usr/bin/env python3
"""Reads every page of a box of 10,003 groups from the built server, and times each call."""
from support.archive import invite_specialist, sign_in
from support.server import running_server, timed
from support.sheets import import_finds, list_mill_lane

LOTS = [f"Lot {n}" for n in range(1, 10_001)]
FIRST_THREE = ["Grey ware", "Samian", "Denarii"]

# This is about the longest that 10,000 rows can have in a sheet of 5 MB.
REASON = "x" * 450


def rows(names, dates):
    return [f"{name},Pottery,3,{dates},{REASON}" for name in names]


def check_pages(client, box):
    def show(wanted, group_id=None):
        with timed(f"Page {wanted}", limit=2):
            return client.call("box_page/show", box_id=box, wanted=wanted, group_id=group_id)

    pages = [show(number) for number in range(1, 202)]
    assert [(page["number"], page["page_count"]) for page in pages] == [(n, 201) for n in range(1, 202)]
    assert [len(page["groups"]) for page in pages] == [50] * 200 + [3]
    assert [it["summary"]["finds"]["description"] for page in pages for it in page["groups"]] == FIRST_THREE + LOTS
    for page in pages:
        dated = [it["summary"] for it in page["groups"] if it["summary"]["finds"]["description"] not in FIRST_THREE]
        assert [it["question"]["group"] for it in page["offered"]] == dated
    assert show(999) == show(1, pages[-1]["groups"][-1]["summary"]["id"]) == pages[-1]

    # The server draws the first screen of a visit.
    with timed("The box's screen", limit=2):
        assert client.request("GET", f"/boxes/{box}").count("<article") == 50


def main():
    with running_server():
        cy, ann = sign_in()
        list_mill_lane(cy)
        import_finds(ann, rows(FIRST_THREE, "1,200"), "new")
        import_finds(ann, rows(LOTS, "1,200"), "new")
        import_finds(invite_specialist(cy, "bo"), rows(LOTS, "51,100"), "second_dating")
        [box] = cy.call("boxes/list")
        check_pages(cy, box["id"])


main()
