// These tests break each rule on purpose. The mutations never do, so nothing else would notice if a
// rule were weakened or removed.
import server/private_rows { Private }
import server/saved_state
import ../share/catalog { ExcavationDetails }
import ./state { Excavation, StoredBox }

const curator = Actor { id: "cy", role: :curator }
const ann = Actor { id: "ann", role: :specialist }
const reader = Actor { id: "rae", role: :reader }

const mill_lane = Excavation {
  details: ExcavationDetails { name: "Mill Lane", code: "ML84", region: "Kent" },
}

const first_box = StoredBox { excavation_id: "dig", label: "1", contents: "" }

fn with_box() -> State {
  var db = State {}
  db.excavations.put("dig", mill_lane)
  db.boxes.put("box", first_box)
  db
}

fn is_allowed(before: State, actor: Actor, make_edit: fn(edit State)) -> Bool {
  var after = copy before, tx = saved_state.fake_tx(actor.id, Moment.epoch(), actor.role.rank())
  make_edit(edit after)
  saved_state.run_rules(before, after, edit tx)
  tx.broken_rule is none
}

test "only a curator sets someone else's name" {
  actor = each(curator, ann, reader)
  expect is_allowed(State {}, actor, db => db.names.put("ann", "Ann")) == (actor != reader)
}

test "only a curator changes the list of excavations and boxes" {
  actor = each(curator, ann, reader)
  expect is_allowed(State {}, actor, db => db.excavations.put("dig", mill_lane))
    == (actor == curator)
  expect is_allowed(with_box(), actor, db => db.boxes.remove("box")) == (actor == curator)
  expect is_allowed(with_box(), actor, db => db.shelves.put("box", Private("dig", "A1")))
    == (actor == curator)
}

test "every box has its excavation" {
  expect not is_allowed(State {}, curator, db => db.boxes.put("box", first_box))
  expect not is_allowed(with_box(), curator, db => db.excavations.remove("dig"))
}
