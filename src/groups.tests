import tasks
import server/scenarios { kill, start }
import ../share/years { between }
import ./boxes
import ./main { play }
import ./support/archives { Archive, mill_lane }
import ./support/records { add_box, group_named, groups_in, jars, report }
import ./support/users { invited }

with scenarios

test "only a specialist reports finds" {
  play(() => {
    (box, (other, _)) = (mill_lane().box, invited("cy", each(:reader, :curator)))
    expect other.send(Server.groups.add(box, jars)) fails e
      and e.message == "Only a specialist can report or date finds."
  })
}

test "each person is offered just what the server lets them do to a group" {
  play(() => {
    Archive { curator, ann, bo, box, .. } = mill_lane()
    id = ann.send(Server.groups.add(box, jars))
    (client, expected) = match each("ann", "bo", "curator", "reader") {
      "ann" => (ann, (true, false, true))
      "bo" => (bo, (false, false, false))
      "curator" => (curator, (false, true, true))
      else => (invited("rae", :reader).0, (false, false, false))
    }

    seen = group_named(client, box, "Jars")
    expect (seen.may_correct, seen.may_amend, seen.may_remove) == expected
    corrects = not (client.send(Server.groups.correct(id, Edit.of(jars, jars))) fails _)
    amends = not (client.send(Server.groups.amend(id, Edit.of(jars.finds, jars.finds))) fails _)
    removes = not (client.send(Server.groups.remove(Seen.of(seen.record))) fails _)
    expect (corrects, amends, removes) == expected
  })
}

test "a dating may reach this year, but not the next" {
  play(() => {
    Archive { ann, box, .. } = mill_lane()
    (cans, too_late) = (report("Cans", 2, 1950, 2027), report("Cans", 2, 1950, 2028))
    expect ann.send(Server.groups.add(box, too_late)) fails e
      and e.message.contains("hasn't come yet")
    id = ann.send(Server.groups.add(box, cans))
    expect ann.send(Server.groups.correct(id, Edit.of(cans, too_late))) fails e
      and e.message.contains("hasn't come yet")
  })
}

test "a call that's written by hand can't save a year zero, a backward range or no objects" {
  play(() => {
    Archive { ann, box, .. } = mill_lane()
    good = `{"box_id":"BOX","report":{"finds":{"description":"Jars","count":7},"dating":{"range":{"earliest":"5 BC","latest":"AD 5"}}}}`
    for (from, to) in [("5 BC", "0"), ("AD 5", "6 BC"), ("7", "0")] {
      expect ann.post("/_calls/groups/add", good.replace(from, to).replace("BOX", box)).status()
        == 400
    }

    expect ann.post("/_calls/groups/add", good.replace("BOX", box)).status() == 200
  })
}

test "a box has one group for each material and description, however it's typed or edited" {
  play(() => {
    Archive { curator, ann, dig, box, .. } = mill_lane()
    (glass_jars, twin) = (report("Jars", 5, 1, 50, :glass), report(" JARS ", 5, 1, 50))
    _ = ann.send(Server.groups.add(box, jars))
    _ = ann.send(Server.groups.add(add_box(curator, dig, "2"), jars))
    id = ann.send(Server.groups.add(box, glass_jars))
    for reply in [
      ann.post_call(Server.groups.add(box, twin)),
      ann.post_call(Server.groups.correct(id, Edit.of(glass_jars, twin))),
      curator.post_call(Server.groups.amend(id, Edit.of(glass_jars.finds, twin.finds))),
    ] {
      expect reply.contains("This box already has that group.")
    }
  })
}

test "two specialists report the same objects at once, and they're counted once" {
  play(() => {
    Archive { ann, bo, box, .. } = mill_lane()
    specialists = [copy ann, bo]
    simulate(only: [], () => {
      replies = tasks.map_index(2, i => specialists[i].post_call(Server.groups.add(box, jars)))
      expect replies.count(reply => reply.contains("already has that group")) == 1
    })

    expect groups_in(ann, box).size == 1
  })
}

test "a report is saved once, even if it's sent again after the server is killed" {
  play(() => {
    Archive { ann, box, .. } = mill_lane()
    same_call = ann.with_header("idempotency-key", "k1")
    id = same_call.send(Server.groups.add(box, jars))
    kill()
    start([])
    expect same_call.send(Server.groups.add(box, jars)) == id
    expect groups_in(ann, box).map(it => it.summary.range) == [between(1, 300)]
  })
}

test "a group is never left without its box" {
  play(() => {
    Archive { curator, ann, box, .. } = mill_lane()
    removal = Server.boxes.remove(Seen.of(curator.send(Server.boxes.one(box))))
    _ = ann.send(Server.groups.add(box, jars))
    expect curator.send(removal) fails e and e.message.contains("still has finds")

    ann.send(Server.groups.remove(Seen.of(group_named(ann, box, "Jars").record)))
    curator.send(removal)
    expect ann.send(Server.groups.add(box, jars)) fails e
      and e.message == "That box isn't in the archive."
  })
}

test "a screen that's behind can't overwrite or remove a group that has been corrected" {
  play(() => {
    Archive { curator, ann, box, .. } = mill_lane()
    id = ann.send(Server.groups.add(box, jars))
    removal = Server.groups.remove(Seen.of(group_named(curator, box, "Jars").record))
    _ = ann.send(Server.groups.correct(id, Edit.of(jars, report("Jars", 61, 1, 300, :glass))))
    recount = Server.groups.amend(id, Edit.of(jars.finds, Finds { ..jars.finds, count: 6 }))
    expect curator.send(recount) fails e and e.code == "changed_elsewhere"
    expect curator.send(removal) fails e and e.code == "changed_elsewhere"
  })
}
