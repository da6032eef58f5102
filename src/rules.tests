// These tests break each rule on purpose. The mutations never do, so nothing else would notice if a
// rule were weakened or removed.
import server/saved_state
import ../share/catalog { ExcavationDetails }
import ./state { Excavation }

const curator = Actor { id: "cy", role: :curator }
const ann = Actor { id: "ann", role: :specialist }
const reader = Actor { id: "rae", role: :reader }

const mill_lane = Excavation {
  details: ExcavationDetails { name: "Mill Lane", code: "ML84", region: "Kent" },
}

fn is_allowed(before: State, actor: Actor, make_edit: fn(edit State)) -> Bool {
  var after = copy before, tx = saved_state.fake_tx(actor.id, Moment.epoch(), actor.role.rank())
  make_edit(edit after)
  saved_state.run_rules(before, after, edit tx)
  tx.broken_rule is none
}

test "only a curator sets someone else's name" {
  actor = each(curator, ann, reader)
  expect is_allowed(State {}, actor, db => db.names.put("ann", "Ann")) == (actor != reader)
}

test "only a curator changes the list of excavations and boxes" {
  actor = each(curator, ann, reader)
  expect is_allowed(State {}, actor, db => db.excavations.put("dig", mill_lane))
    == (actor == curator)
}
