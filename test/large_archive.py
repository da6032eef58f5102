#!/usr/bin/env python3
"""Fills the built server with a large archive, and checks its chart against exact fractions."""
import csv
import json
import random
from concurrent.futures import ThreadPoolExecutor
from fractions import Fraction

from support.archive import sign_in
from support.server import running_server, timed

EXCAVATIONS, BOXES_EACH, GROUPS_EACH = 20, 100, 5
EMPTY_EXCAVATIONS = 2_000
LONG_TEXT = "E\u0301" * 120_000  # Accents are the slowest to compare, and this nearly fills a request.


def fill_excavation(curator, specialist, number):
    """Returns the count, the earliest year and the latest year of each group that it reports."""
    chance, groups = random.Random(number), []
    details = {"name": f"Dig {number}", "code": f"D{number}", "region": "Kent"}
    dig = curator.call("excavations/add", details=details)
    for label in range(BOXES_EACH):
        box = curator.call("boxes/add", excavation_id=dig, details={"label": str(label)})
        for i in range(GROUPS_EACH):
            count, earliest = chance.randint(1, 100_000), chance.randint(-10_000, 2_000) or -1
            latest = min(2_000, earliest + chance.choice([0, 60, 99, 100, 101, 700, 12_000])) or 1
            specialist.call("groups/add", box_id=box, report={
                "finds": {"description": f"Group {i}", "count": count},
                "dating": {"range": {"earliest": str(earliest), "latest": str(latest)}},
            })
            groups.append((count, earliest, latest))
    return groups


def exact_height(groups, first, last):
    """`first` and `last` have to be both BC or both AD."""
    height = Fraction(0)
    for count, earliest, latest in groups:
        years = latest - earliest + (0 if earliest < 0 < latest else 1)
        if earliest <= last and first <= latest:
            height += Fraction(count * (min(last, latest) - max(first, earliest) + 1), years)
    return height


def is_vague(earliest, latest):
    return latest - earliest - (1 if earliest < 0 < latest else 0) > 100


def check_choice(client, vague_groups):
    """The boxes make up the vague part of nearly the whole chart, give or take each one's rounding."""
    shown = client.call("timeline/show", wanted={}, picked={"first": -190, "last": 30})
    exact = (exact_height(vague_groups, -9_500, -1) + exact_height(vague_groups, 1, 1_550)) * 10**6
    assert abs(shown["chosen"]["vague"] - exact) < 1 + Fraction(len(vague_groups), 1_000)
    boxes = shown["vague_boxes"]
    assert abs(sum(box["vague"] for box in boxes) - shown["chosen"]["vague"]) <= (len(boxes) + 1) / 2


def check(client, groups):
    objects = sum(count for count, _, _ in groups)
    vague_groups = [group for group in groups if is_vague(*group[1:])]
    check_choice(client, vague_groups)
    rows = list(csv.DictReader(client.request("GET", "/timeline.csv").splitlines()))
    assert sum(Fraction(row["Total"]) for row in rows) == objects
    assert sum(Fraction(row["Vague"]) for row in rows) == sum(count for count, _, _ in vague_groups)
    for row in rows:
        exact = exact_height(groups, int(row["First year"]), int(row["Last year"]))
        assert abs(Fraction(row["Total"]) - exact) < Fraction(len(groups), 10**9), row

    with timed(f"A chart of {len(groups):,} groups"):
        assert client.call("timeline/show", wanted={})["totals"]["objects"] == objects
    assert sum(box["objects"] for box in client.call("boxes/list")) == objects


def check_costs(curator, client):
    """No text that a reader sends is worked through again for each row, and nor are namesakes."""
    for n in range(EMPTY_EXCAVATIONS):
        curator.call("excavations/add", details={"name": "Empty", "code": f"E{n}", "region": "Kent"})
    for name, arguments, refusal in [
        ("timeline/show", {"wanted": {"region": LONG_TEXT}}, None),
        ("timeline/show", {"wanted": {"excavation_id": LONG_TEXT}}, None),
        ("timeline/show", {"wanted": {}}, None),
        ("excavations/list", {}, None),
        ("excavations/one", {"id": LONG_TEXT}, 404),
        ("boxes/one", {"id": LONG_TEXT}, 404),
        ("boxes/list", {"excavation_id": LONG_TEXT}, None),
        ("box_page/show", {"box_id": LONG_TEXT, "wanted": 1, "group_id": LONG_TEXT}, None),
    ]:
        with timed(name, limit=2):
            client.request("POST", f"/_calls/{name}", json.dumps(arguments), refusal)


def main():
    with running_server():
        curator, specialist = sign_in()
        with ThreadPoolExecutor(10) as pool:
            filled = pool.map(lambda n: fill_excavation(curator, specialist, n), range(EXCAVATIONS))
            groups = [group for excavation in filled for group in excavation]
        check(specialist, groups)
        check_costs(curator, specialist)


main()
