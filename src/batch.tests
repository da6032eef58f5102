import tasks
import server/scenarios { kill, start, stored_rows }
import ./main { play }
import ./people
import ./proposals { Standing }
import ./support/archives { standings }
import ./support/backlog { Meanwhile, backlog, bos_chart, first_chart, make_happen }
import ./support/records { all_waiting, ask_about, chart, confirm_batch, decide_all, offer }
import ./support/users { invited }

with scenarios

test "all of one author's datings are accepted, each on record, and a rival's can replace one" {
  play(() => {
    world = backlog()
    seen = ask_about(world.curator, world.bo_id)
    expect (seen.author, seen.datings, seen.objects) == ("bo", 2, 500)
    expect chart(world.ann) == first_chart

    scenarios.wait(1h)
    began = Clock.now()
    expect confirm_batch(world.curator, seen, true, "Rim forms agree") == 2
    expect chart(world.ann) == bos_chart and standings(world) == [:accepted, :waiting, :accepted]
    for shown in world.ann.send(Server.proposals.decided()) {
      decision = shown.decision else panic("it's decided")
      expect (decision.curator, decision.note) == ("cy", "Rim forms agree")
      expect began - 1ms <= decision.at <= Clock.now()
    }

    expect decide_all(world.curator, world.di_id, true) == 1
    expect chart(world.ann) == [(-1, 25), (0, 125), (2, 400)]
    expect standings(world) == [:replaced, :accepted, :accepted]
    expect world.curator.send(Server.batch.ask(world.bo_id)) is none
  })
}

test "declining them all leaves the chart as it was, and takes a note of up to 1,000 characters" {
  play(() => {
    world = backlog()
    fingerprint = ask_about(world.curator, world.bo_id).fingerprint
    too_long = """
      \{"author_id": "{world.bo_id}", "fingerprint": "{fingerprint}", "is_accepted": false, "note": "{"é".repeat(1_001)}"}
      """
    reply =
      world.curator.with_header("idempotency-key", "k1").post("/_calls/batch/decide", too_long)
    expect reply.status() == 400 and reply.contains("1,000 characters")
    expect standings(world) == [:waiting, :waiting, :waiting]

    expect decide_all(world.curator, world.bo_id, false, "é".repeat(1_000)) == 2
    expect chart(world.ann) == first_chart and standings(world) == [:declined, :waiting, :declined]
  })
}

test "only a change to the author's datings or their groups stops a batch, and then none is decided" {
  set_time_limit(2m)
  play(() => {
    (world, event, is_accepted) = (backlog(), each(Meanwhile.all), each(true, false))
    seen = ask_about(world.curator, world.bo_id)
    make_happen(event, world)
    if event.datings is some(datings) {
      before = (stored_rows("groups"), stored_rows("proposals"))
      expect confirm_batch(world.curator, seen, is_accepted) fails e and e.code == "batch_changed"
      expect (stored_rows("groups"), stored_rows("proposals")) == before
      fresh = ask_about(world.curator, world.bo_id)
      expect (fresh.datings, fresh.objects) == (datings, event.objects)
      expect confirm_batch(world.curator, fresh, is_accepted) == datings
    } else {
      expect confirm_batch(world.curator, seen, is_accepted) == 2
    }

    expect all_waiting(world.ann).all(it => it.offered.author == "di")
  })
}

test "a question about one author decides nothing of another's, even a namesake's" {
  play(() => {
    world = backlog()
    (namesake, _) = invited("other-bo", :specialist, shown_as: "bo")
    _ = offer(namesake, world.box, "Denarii", 1, 25)
    seen = ask_about(world.curator, world.bo_id)
    expect (seen.author, seen.datings) == ("bo #1", 2)
    expect confirm_batch(world.curator, Batch { ..seen, author_id: world.di_id }, true) fails e
      and e.code == "batch_changed"
    expect confirm_batch(world.curator, seen, true) == 2
    expect standings(world) == [:accepted, :waiting, :accepted, :waiting]
  })
}

test "only a curator decides a batch, and never their own" {
  play(() => {
    world = backlog()
    seen = ask_about(world.curator, world.bo_id)
    world.curator.send(Server.people.set_role(world.bo_id, :curator))
    for other in [copy world.ann, invited("rae", :reader).0, copy world.bo] {
      expect other.send(Server.batch.ask(world.bo_id)) fails e and e.kind is :forbidden
      expect confirm_batch(other, seen, each(true, false)) fails e and e.kind is :forbidden
    }

    expect standings(world) == [:waiting, :waiting, :waiting]
    expect decide_all(world.bo, world.di_id, false) == 1
      and confirm_batch(world.curator, seen, true) == 2
  })
}

test "a request that's sent again has the same answer, even after a restart" {
  play(() => {
    world = backlog()
    (seen, same_call) =
      (ask_about(world.curator, world.bo_id), world.curator.with_header("idempotency-key", "k1"))
    expect confirm_batch(same_call, seen, true) == 2
    _ = offer(world.bo, world.box, "Denarii", 1, 25)
    kill()
    start([])
    expect confirm_batch(same_call, seen, true) == 2
    expect standings(world) == [:accepted, :waiting, :accepted, :waiting]
  })
}

test "a batch is saved whole or not at all, even if the server crashes" {
  play(() => {
    world = backlog()
    seen = ask_about(world.curator, world.bo_id)
    has_failed = simulate(() => confirm_batch(world.curator, seen, true) fails _)
    outcome = (chart(world.ann), standings(world))
    expect outcome == (bos_chart, [:accepted, :waiting, :accepted])
      or (has_failed and outcome == (first_chart, [:waiting, :waiting, :waiting]))
  })
}

test "a batch races another curator's or a withdrawal, and just one of them is saved" {
  play(() => {
    (world, ed) = (backlog(), invited("ed", :curator).0)
    (bos, dis) = (ask_about(ed, world.bo_id), ask_about(ed, world.di_id))
    (rival, samian_id) =
      (each("decline", "accept Di's", "withdraw"), all_waiting(ed)[1].question.id)
    simulate(only: [], () => {
      replies = tasks.map_index(2, i => match (i, rival) {
        (0, _) =>
          world.curator.post_call(Server.batch.decide(world.bo_id, bos.fingerprint, true, ""))
        (_, "decline") => ed.post_call(Server.batch.decide(world.bo_id, bos.fingerprint, false, ""))
        (_, "withdraw") => world.bo.post_call(Server.proposals.withdraw(samian_id))
        else => ed.post_call(Server.batch.decide(world.di_id, dis.fingerprint, true, ""))
      })

      expect replies.count(it => it.status() < 300) == 1 and replies.all(it => it.status() < 500)
      expected: List<Standing> = match (replies[0].status() < 300, rival) {
        (true, _) => [:accepted, :waiting, :accepted]
        (_, "decline") => [:declined, :waiting, :declined]
        (_, "withdraw") => [:waiting, :waiting]
        else => [:waiting, :accepted, :waiting]
      }

      expect standings(world) == expected
    })
  })
}
