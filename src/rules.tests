// These tests break each rule on purpose. The mutations never do, so nothing else would notice if a
// rule were weakened or removed.
import server/private_rows { Private }
import server/saved_state
import ../share/catalog { ExcavationDetails }
import ../share/finds { Dating, Finds }
import ../share/years { between }
import ./state { AcceptedDating, Decision, Excavation, SentInvitation, SignedDating, StoredBox }

const curator = Actor { id: "cy", role: :curator }
const ann = Actor { id: "ann", role: :specialist }
const bo = Actor { id: "bo", role: :specialist }
const reader = Actor { id: "rae", role: :reader }

const mill_lane = Excavation {
  details: ExcavationDetails { name: "Mill Lane", code: "ML84", region: "Kent" },
}

const first_box = StoredBox { excavation_id: "dig", label: "1", contents: "" }

fn with_box() -> State {
  var db = State {}
  db.excavations.put("dig", mill_lane)
  db.boxes.put("box", first_box)
  db
}

fn signed(author_id: Str, earliest: Int, latest: Int) -> SignedDating {
  dating = Dating { range: between(earliest, latest), reason: "Rim form" }
  SignedDating { author_id, at: Moment.epoch(), dating }
}

const anns_jars = Group {
  box_id: "box",
  finds: Finds { description: "Jars", count: 60 },
  first: signed("ann", 1, 300),
}

fn with_group() -> State {
  var db = with_box()
  db.groups.put("jars", anns_jars)
  db
}

fn is_allowed(before: State, actor: Actor, make_edit: fn(edit State)) -> Bool {
  var after = copy before, tx = saved_state.fake_tx(actor.id, Moment.epoch(), actor.role.rank())
  make_edit(edit after)
  saved_state.run_rules(before, after, edit tx)
  tx.broken_rule is none
}

test "only a curator sets someone else's name" {
  actor = each(curator, ann, reader)
  expect is_allowed(State {}, actor, db => db.names.put("ann", "Ann")) == (actor != reader)
}

test "no invitation waits unless its sender is an enabled curator" {
  expect not is_allowed(State {}, curator, db => db.invitations.put("gus", SentInvitation {
    sender_id: "ed",
  }))

  var db = State {}
  for i, sender_id in ["cy", "ed", "di", "cy", "di", "ed"] {
    db.invitations.put("{i}", SentInvitation { sender_id })
  }

  (changed, role, disabled) = (each("cy", "di", "ed"), each(Role.all), each(true, false))
  is_kept = senders_are_curators(db, id => {
    member = Member { id, name: id, role: Role.curator.rank() }
    if id == changed { Member { ..member, role: role.rank(), disabled } } else { member }
  })

  expect is_kept == (role is :curator and not disabled)
}

test "only a curator changes the list of excavations and boxes" {
  actor = each(curator, ann, reader)
  expect is_allowed(State {}, actor, db => db.excavations.put("dig", mill_lane))
    == (actor == curator)
  expect is_allowed(with_box(), actor, db => db.boxes.remove("box")) == (actor == curator)
  expect is_allowed(with_box(), actor, db => db.shelves.put("box", Private("dig", "A1")))
    == (actor == curator)
}

test "every box has its excavation" {
  expect not is_allowed(State {}, curator, db => db.boxes.put("box", first_box))
  expect not is_allowed(with_box(), curator, db => db.excavations.remove("dig"))
}

test "only a specialist reports a group, and only in their own name" {
  actor = each(curator, ann, bo, reader)
  own_jars = Group { ..anns_jars, first: signed(actor.id, 1, 300) }
  expect is_allowed(with_box(), actor, db => db.groups.put("jars", anns_jars)) == (actor == ann)
  expect is_allowed(with_box(), actor, db => db.groups.put("jars", own_jars))
    == (actor.role is :specialist)
}

test "only its reporter changes a first dating, though a curator can remove the group" {
  actor = each(curator, ann, bo, reader)
  redated = Group { ..anns_jars, first: signed(each("ann", actor.id), 1, 50) }
  expect is_allowed(with_group(), actor, db => db.groups.put("jars", redated)) == (actor == ann)
  expect is_allowed(with_group(), actor, db => db.groups.remove("jars"))
    == (actor == ann or actor == curator)
}

test "a count is in the name of whoever last wrote it" {
  (actor, amended_by) = (each(curator, ann), each<Text?>(none, "cy", "di"))
  var before = with_box()
  before.groups.put("jars", Group { ..anns_jars, amended_by: each<Text?>(none, "di") })
  recounted = Group { ..anns_jars, finds: Finds { ..anns_jars.finds, count: 61 }, amended_by }
  expect is_allowed(before, actor, db => db.groups.put("jars", recounted))
    == if actor == curator { amended_by == "cy" } else { amended_by is none }
}

test "a group isn't said to have been amended when it hasn't" {
  stamped = Group { ..anns_jars, amended_by: "cy" }
  expect not is_allowed(with_box(), ann, db => db.groups.put("jars", stamped))
  expect not is_allowed(with_group(), each(ann, curator), db => db.groups.put("jars", stamped))
}

test "every group has its box" {
  expect not is_allowed(State {}, ann, db => db.groups.put("jars", anns_jars))
  expect not is_allowed(with_group(), curator, db => db.boxes.remove("box"))
}

test "a row may keep a name that it shares, but none may take one" {
  var before = with_group()
  twin = Group { ..anns_jars, finds: Finds { description: "JARS\u{200b}", count: 5 } }
  expect not is_allowed(before, ann, db => db.groups.put("twin", twin))
  expect not is_allowed(before, curator, db => db.boxes.put("twin", first_box))
  expect not is_allowed(before, curator, db => db.excavations.put("twin", mill_lane))

  before.groups.put("twin", twin)
  before.groups.put("lamps", Group { ..twin, finds: Finds { description: "Lamps", count: 5 } })
  expect is_allowed(before, ann, db => db.groups.put("twin", anns_jars))
  expect not is_allowed(before, ann, db => db.groups.put("lamps", anns_jars))
}

// ## Second datings

const bos_dating = Proposal { group_id: "jars", offered: signed("bo", 1, 50) }

fn with_proposal() -> State {
  var db = with_group()
  db.proposals.put("second", bos_dating)
  db
}

fn decide(edit db: State, curator_id: Str, is_accepted: Bool, proposal: Proposal = bos_dating) {
  decision = Decision { is_accepted, curator_id, at: Moment.epoch(), note: "" }
  db.proposals.put("second", Proposal { ..proposal, decision })
}

fn use_dates(edit db: State, latest: Int = 50) {
  accepted = AcceptedDating { proposal_id: "second", range: between(1, latest) }
  db.groups.put("jars", Group { ..anns_jars, accepted })
}

test "a second dating changes the chart only when a curator accepts those very dates" {
  (actor, is_accepted, latest) = (each(curator, ann, bo), each(true, false), each(50, 51))
  expect not is_allowed(with_proposal(), actor, db => use_dates(edit db))
  allowed = is_allowed(with_proposal(), actor, db => {
    decide(edit db, actor.id, is_accepted)
    use_dates(edit db, latest)
  })

  expect allowed == (actor == curator and is_accepted and latest == 50)
}

fn accept(edit db: State) {
  decide(edit db, "cy", true)
  use_dates(edit db)
}

test "a dating isn't marked accepted while its group keeps the old dates" {
  expect not is_allowed(with_proposal(), curator, db => decide(edit db, "cy", true))
  expect not is_allowed(with_proposal(), curator, db => {
    decide(edit db, "cy", true)
    db.groups.put("jars", anns_jars)
  })
}

test "two rival datings aren't accepted in one change, since the group can only use one" {
  rival = Proposal { ..bos_dating, offered: signed("di", 1, 60) }
  var before = with_proposal()
  before.proposals.put("third", rival)
  expect is_allowed(before, curator, db => accept(edit db))
  expect not is_allowed(before, curator, db => {
    accept(edit db)
    db.proposals.put("third", Proposal { ..rival, decision: db.proposals.get("second")?.decision })
  })
}

type SideEffect = recount | move | rename | reclassify

fn cause(edit group: Group, side_effect: SideEffect) {
  match side_effect {
    :recount => group.finds.count = 61
    :move => group.box_id = "spare"
    :rename => group.finds.description = "Lamps"
    :reclassify => group.finds.material = :glass
  }

  if side_effect is not :move { group.amended_by = "cy" }
}

test "a decision leaves the group's count, box, description and material alone" {
  (is_accepted, side_effect) = (each(true, false), each(SideEffect.all))
  var before = with_proposal()
  before.boxes.put("spare", StoredBox { ..first_box, label: "2" })
  for has_side_effect in [false, true] {
    allowed = is_allowed(before, curator, db => {
      if is_accepted { accept(edit db) } else { decide(edit db, "cy", false) }
      if has_side_effect {
        _ = db.groups.update("jars", group => cause(edit group, side_effect))
      }
    })

    expect allowed == not has_side_effect
  }
}

test "accepted dates aren't dropped, brought back or lent to another group" {
  var accepted = with_proposal()
  accept(edit accepted)
  expect not is_allowed(accepted, curator, db => db.groups.put("jars", anns_jars))

  var replaced = copy accepted
  later = AcceptedDating { proposal_id: "third", range: between(1, 60) }
  replaced.groups.put("jars", Group { ..anns_jars, accepted: later })
  expect not is_allowed(replaced, curator, db => use_dates(edit db))

  lamps = Group { ..anns_jars, finds: Finds { description: "Lamps", count: 2 } }
  var with_lamps = with_proposal()
  with_lamps.groups.put("lamps", lamps)
  expect not is_allowed(with_lamps, curator, db => {
    accept(edit db)
    db.groups.put("lamps", Group { ..lamps, accepted: db.groups.get("jars")?.accepted })
  })
}

test "a new group has no accepted dating" {
  expect not is_allowed(with_box(), ann, db => use_dates(edit db))
}

test "a group that has a second dating is out of its reporter's hands" {
  redated = Group { ..anns_jars, first: signed("ann", 1, 60) }
  expect not is_allowed(with_proposal(), ann, db => db.groups.put("jars", redated))

  actor = each(ann, curator)
  allowed = is_allowed(with_proposal(), actor, db => {
    db.groups.remove("jars")
    db.proposals.remove("second")
  })

  expect allowed == (actor == curator)
}

test "only its author offers or withdraws a second dating, and nobody rewords it" {
  actor = each(curator, ann, bo, reader)
  reworded = Proposal { ..bos_dating, offered: signed("bo", 1, 60) }
  expect is_allowed(with_group(), actor, db => db.proposals.put("second", bos_dating))
    == (actor == bo)
  expect is_allowed(with_proposal(), actor, db => db.proposals.remove("second")) == (actor == bo)
  expect not is_allowed(with_proposal(), actor, db => db.proposals.put("second", reworded))
  expect not is_allowed(with_proposal(), actor, db => decide(edit db, actor.id, false, reworded))
}

test "only a curator declines a second dating, and only in their own name" {
  (actor, curator_id) = (each(curator, ann, reader), each("cy", "ann", "rae"))
  expect is_allowed(with_proposal(), actor, db => decide(edit db, curator_id, false))
    == (actor == curator and curator_id == "cy")
}

test "a second dating is offered by a specialist, and begins by waiting" {
  actor = each(curator, bo, reader)
  own = Proposal { ..bos_dating, offered: signed(actor.id, 1, 50) }
  expect is_allowed(with_group(), actor, db => db.proposals.put("second", own)) == (actor == bo)
  expect not is_allowed(with_group(), actor, db => decide(edit db, "cy", false, own))
}

test "nobody decides on their own second dating, and a decision is final" {
  promoted = Actor { id: "bo", role: :curator }
  expect not is_allowed(with_proposal(), promoted, db => decide(edit db, "bo", false))

  var declined = with_proposal()
  decide(edit declined, "cy", false)
  expect not is_allowed(declined, curator, db => decide(edit db, "cy", true))
  expect not is_allowed(declined, curator, db => accept(edit db))
  expect not is_allowed(declined, Actor { ..curator, id: "di" }, db => decide(edit db, "di", false))
  expect not is_allowed(declined, each(bo, curator), db => db.proposals.remove("second"))
}

test "every second dating has its group" {
  expect not is_allowed(with_box(), bo, db => db.proposals.put("second", bos_dating))
  expect not is_allowed(with_proposal(), curator, db => db.groups.remove("jars"))
}
