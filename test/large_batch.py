#!/usr/bin/env python3
"""Decides the largest batches on the built server, times each call, and kills it as it saves."""
import http.client
import threading
import time

from support.archive import invite_specialist, sign_in, start_server, wait_for_log
from support.sheets import FINDS, import_sheet

ONE_OBJECT = 1_000_000


def timed(client, name, **arguments):
    started = time.monotonic()
    reply = client.call(name, **arguments)
    seconds = time.monotonic() - started
    print(f"{name} took {seconds:.2f} s.")
    assert seconds < 10
    return reply


def import_finds(client, rows, verdict):
    import_sheet(client, "find", "\n".join([FINDS, *(f"ML98,1,{row}" for row in rows)]), {verdict: len(rows)})


def lots(name, dates):
    return [f"{name} {n},Pottery,3,{dates},Rim forms" for n in range(10_000)]


def question_about(curator, name):
    [author] = [it for it in timed(curator, "waiting/authors") if it["title"] == name]
    assert len(timed(curator, "waiting/page", author_id=author["id"], wanted=100)["datings"]) == 50
    return timed(curator, "batch/ask", author_id=author["id"])


def decide(curator, asked, is_accepted, note):
    named = {key: asked[key] for key in ["author_id", "fingerprint"]}
    assert timed(curator, "batch/decide", **named, is_accepted=is_accepted, note=note) == asked["datings"]


def outcome(client):
    """Returns the number of waiting datings, and the objects in AD 51-100."""
    [total] = [bar["total"] for bar in client.call("timeline/show", wanted={})["bars"] if bar["period"] == 1]
    return client.call("proposals/waiting_count"), total / ONE_OBJECT


def check_kills(servers, cy, asked):
    """Each try starts from the same data, and kills the server a little later, until the save gets in."""
    none_accepted, all_accepted = (10_003, 7_650), (1, 30_400)
    assert outcome(cy) == none_accepted
    delay = 0.02
    while outcome(cy) == none_accepted:
        killer = threading.Timer(delay, servers[-1].kill)
        killer.start()
        try:
            decide(cy, asked, True, "Rim forms agree")
            was_answered = True
        except (OSError, http.client.HTTPException):
            was_answered = False
        killer.join()
        servers[-1].wait()
        servers.append(start_server())
        wait_for_log("listening")
        assert outcome(cy) in ([all_accepted] if was_answered else [none_accepted, all_accepted])
        delay *= 1.3


def main():
    servers = [start_server()]
    try:
        wait_for_log("listening")
        cy, ann = sign_in()
        bo, di = invite_specialist(cy, "bo"), invite_specialist(cy, "di")
        import_sheet(cy, "box", "Site code,Box,Excavation,Region\nML98,1,Mill Lane,Kent", {"new": 1})
        import_finds(ann, ["Grey ware,Pottery,400,1,200", "Samian,Pottery,100,1,100", "Denarii,Coins,50,-25,25"], "new")
        import_finds(bo, ["Grey ware,Pottery,400,51,100,Rims", "Samian,Pottery,100,1,50,Stamps"], "second_dating")
        import_finds(di, ["Grey ware,Pottery,400,101,150,Fabric"], "second_dating")
        import_finds(ann, lots("Lot", "1,200"), "new")
        import_finds(bo, lots("Lot", "51,100"), "second_dating")

        assert len(timed(cy, "waiting/page", wanted=1)["datings"]) == 50
        asked = question_about(cy, "bo")
        assert (asked["datings"], asked["objects"]) == (10_002, 30_500)
        check_kills(servers, cy, asked)

        # Each dating saves its own copy of the note, so two full imports and the longest note write 80 MB.
        import_finds(ann, lots("Bag", "1,200"), "new")
        for name in ["Lot", "Bag"]:
            import_finds(di, lots(name, "101,150"), "second_dating")
        decide(cy, question_about(cy, "di"), True, "\U0001f3fa" * 1_000)
        servers[-1].kill()
        servers[-1].wait()
        servers.append(start_server())
        wait_for_log("listening")
        assert outcome(cy) == (0, 0)
        timed(cy, "proposals/decided")
    finally:
        servers[-1].terminate()
        servers[-1].wait()


main()
