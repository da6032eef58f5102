#!/usr/bin/env python3
"""Decides the largest batches on the built server, times each call, and kills it as it saves."""
from support.archive import invite_specialist, sign_in
from support.server import running_server, timed
from support.sheets import import_finds, list_mill_lane

ONE_OBJECT = 1_000_000


def call_in_time(client, name, **arguments):
    with timed(name, limit=10):
        return client.call(name, **arguments)


def lots(name, dates):
    return [f"{name} {n},Pottery,3,{dates},Rim forms" for n in range(10_000)]


def question_about(curator, name):
    [author] = [it for it in call_in_time(curator, "waiting/authors") if it["title"] == name]
    assert len(call_in_time(curator, "waiting/page", author_id=author["id"], wanted=100)["datings"]) == 50
    return call_in_time(curator, "batch/ask", author_id=author["id"])


def decide(curator, asked, is_accepted, note):
    named = {key: asked[key] for key in ["author_id", "fingerprint"]}
    assert call_in_time(curator, "batch/decide", **named, is_accepted=is_accepted, note=note) == asked["datings"]


def outcome(client):
    """Returns the number of waiting datings, and the objects in AD 51-100."""
    [total] = [bar["total"] for bar in client.call("timeline/show", wanted={})["bars"] if bar["period"] == 1]
    return client.call("proposals/waiting_count"), total / ONE_OBJECT


def main():
    with running_server() as server:
        cy, ann = sign_in()
        bo, di = invite_specialist(cy, "bo"), invite_specialist(cy, "di")
        list_mill_lane(cy)
        import_finds(ann, ["Grey ware,Pottery,400,1,200", "Samian,Pottery,100,1,100", "Denarii,Coins,50,-25,25"], "new")
        import_finds(bo, ["Grey ware,Pottery,400,51,100,Rims", "Samian,Pottery,100,1,50,Stamps"], "second_dating")
        import_finds(di, ["Grey ware,Pottery,400,101,150,Fabric"], "second_dating")
        import_finds(ann, lots("Lot", "1,200"), "new")
        import_finds(bo, lots("Lot", "51,100"), "second_dating")

        assert len(call_in_time(cy, "waiting/page", wanted=1)["datings"]) == 50
        asked = question_about(cy, "bo")
        assert (asked["datings"], asked["objects"]) == (10_002, 30_500)
        server.check_kills(
            save=lambda: decide(cy, asked, True, "Rim forms agree"),
            outcome=lambda: outcome(cy),
            unsaved=(10_003, 7_650),
            saved=(1, 30_400),
        )

        # Each dating saves its own copy of the note, so two full imports and the longest note write 80 MB.
        import_finds(ann, lots("Bag", "1,200"), "new")
        for name in ["Lot", "Bag"]:
            import_finds(di, lots(name, "101,150"), "second_dating")
        decide(cy, question_about(cy, "di"), True, "\U0001f3fa" * 1_000)
        server.kill_and_restart()
        assert outcome(cy) == (0, 0)
        call_in_time(cy, "proposals/decided")


main()
