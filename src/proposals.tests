import calls { Edit }
import tasks
import server/scenarios { TestClient }
import ../share/years { DateRange, between }
import ./main { play }
import ./people
import ./support/archives { Archive, archive_with_jars, standings }
import ./support/records {
  all_waiting, decide_oldest, group_named, jars, offer, oldest_basis, report,
}
import ./support/users { invited }

with scenarios

fn charted(client: TestClient, box: Str) -> DateRange {
  group_named(client, box, "Jars").summary.range
}

test "the dates in use are those that a curator accepted last" {
  play(() => {
    archive = archive_with_jars()
    Archive { curator, ann, bo, box, .. } = archive
    _ = offer(bo, box, "Jars", 1, 50)
    _ = offer(ann, box, "Jars", 51, 100)
    expect charted(ann, box) == between(1, 300)
    decide_oldest(curator, true)
    expect charted(ann, box) == between(1, 50) and standings(archive) == [:accepted, :waiting]
    decide_oldest(curator, true)
    _ = offer(bo, box, "Jars", 1, 10)
    decide_oldest(curator, false)
    expect charted(ann, box) == between(51, 100)
    expect standings(archive) == [:replaced, :accepted, :declined]
    expect group_named(ann, box, "Jars").first.dating == jars.dating
  })
}

test "only a specialist offers a second dating, and only a curator decides" {
  play(() => {
    Archive { curator, ann, bo, box, .. } = archive_with_jars()
    (reader, _) = invited("rae", :reader)
    for client in [curator, copy reader] {
      expect offer(client, box, "Jars", 1, 50) fails e and e.kind is :forbidden
    }

    _ = offer(bo, box, "Jars", 1, 50)
    for client in [ann, bo, reader] {
      expect decide_oldest(client, true) fails e and e.message == "Only a curator can do that."
    }
  })
}

test "a specialist who becomes a curator can't accept their own dating" {
  play(() => {
    Archive { curator, box, .. } = archive_with_jars()
    (cy, cy_id) = invited("cy", :specialist)
    _ = offer(cy, box, "Jars", 1, 50)
    curator.send(Server.people.set_role(cy_id, :curator))
    expect decide_oldest(cy, true) fails e and e.message.contains("Another curator")
  })
}

test "a second dating needs new dates, a reason, and no other of its author's waiting" {
  play(() => {
    Archive { ann, bo, box, .. } = archive_with_jars()
    expect offer(ann, box, "Jars", 1, 50) fails e and e.message.contains("correct it yourself")
    expect offer(bo, box, "Jars", 1, 300) fails e
      and e.message == "The chart already uses those dates."
    expect offer(bo, box, "Jars", 1, 50, " ") fails e and e.message.contains("Give your reasons")
    expect offer(bo, box, "Jars", 1, 3000) fails e and e.message.contains("hasn't come yet")
    _ = offer(bo, box, "Jars", 1, 50)
    expect offer(bo, box, "Jars", 1, 60) fails e and e.message.contains("already have")
  })
}

test "a reporter can't get round a second dating by correcting or removing the group" {
  play(() => {
    Archive { curator, ann, bo, box, .. } = archive_with_jars()
    _ = offer(bo, box, "Jars", 1, 50)
    if each(none, some(true), some(false)) is some(is_accepted) {
      decide_oldest(curator, is_accepted)
    }

    seen = group_named(ann, box, "Jars").record
    correction = Server.groups.correct(seen.summary.id, Edit.of(jars, report("Jars", 1, 200, 300)))
    expect ann.send(correction) fails e and e.message.contains("has a second dating")
    expect ann.send(Server.groups.remove(Seen.of(seen))) fails e and e.kind is :forbidden

    curator.send(Server.groups.remove(Seen.of(seen)))
    expect all_waiting(bo).is_empty() and bo.send(Server.proposals.decided()).is_empty()
  })
}

test "only its author withdraws a second dating, and a decision is final" {
  play(() => {
    Archive { curator, ann, bo, box, .. } = archive_with_jars()
    withdrawal = Server.proposals.withdraw(offer(bo, box, "Jars", 1, 50))
    too_late = Server.proposals.decide(oldest_basis(curator), true, "")
    for other in [ann, copy curator] {
      expect other.send(withdrawal) fails e and e.kind is :forbidden
    }

    bo.send(withdrawal)
    expect curator.send(too_late) fails e and e.message.contains("withdrawn")

    id = offer(bo, box, "Jars", 1, 60)
    second_thoughts = Server.proposals.decide(oldest_basis(curator), true, "")
    decide_oldest(curator, false)
    expect curator.send(second_thoughts) fails e and e.message.contains("already been decided")
    expect bo.send(Server.proposals.withdraw(id)) fails e
      and e.message.contains("already been decided")
  })
}

test "a group that has changed since a specialist saw it isn't redated" {
  play(() => {
    Archive { ann, bo, box, .. } = archive_with_jars()
    seen = group_named(bo, box, "Jars").summary
    _ = ann.send(Server.groups.correct(seen.id, Edit.of(jars, report("Lamps", 60, 1, 300))))
    dating = Dating { range: between(1, 50), reason: "Rim form" }
    expect bo.send(Server.proposals.offer(Seen.of(seen), dating)) fails e
      and e.code == "changed_elsewhere"
  })
}

test "two curators accept rival datings at once, and only one goes through" {
  play(() => {
    Archive { curator, ann, bo, box, .. } = archive_with_jars()
    curators = [curator, invited("cy", :curator).0]
    _ = (offer(bo, box, "Jars", 1, 50), offer(ann, box, "Jars", 51, 100))
    rivals = all_waiting(ann)
    simulate(only: [], () => {
      replies = tasks.map_index(2, i => {
        curators[i].post_call(Server.proposals.decide(Seen.of(rivals[i].question), true, ""))
      })

      winner = replies.find_where(reply => reply.status() == 200) else panic("both were refused")
      expect replies[1 - winner].contains("changed_elsewhere")
      expect charted(ann, box) == rivals[winner].offered.dating.range
    })
  })
}

test "an acceptance is saved whole or not at all, even if the server crashes" {
  play(() => {
    archive = archive_with_jars()
    Archive { curator, bo, box, .. } = archive
    _ = offer(bo, box, "Jars", 1, 50)
    acceptance = Server.proposals.decide(oldest_basis(curator), true, "")
    _ = simulate(() => curator.post_call(acceptance))
    is_accepted = standings(archive) == [:accepted]
    expect charted(bo, box) == between(1, if is_accepted { 50 } else { 300 })
  })
}
