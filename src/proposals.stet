// Second datings. A specialist proposes one, and it waits until a curator accepts or declines it.
import calls { Seen }
import json { Json }
import server/backend { Tx, User }
import ../share/catalog { Note }
import ../share/finds { Dating }
import ./access
import ./account
import ./boxes
import ./excavations
import ./groups { GroupSummary, ShownDating }
import ./state { AcceptedDating, Decision, Group, Proposal, SignedDating, State }

// One that's `replaced` was accepted, and has since given way to another.
pub type Standing = waiting | accepted | replaced | declined

// All that a decision depends on. A proposal is never reworded, so its id stands for all of it.
pub data DecisionBasis { key id: Text, group: GroupSummary }

pub DecisionBasis is Json

pub data ShownDecision { curator: Text, at: Moment, note: Text }

pub data ShownProposal {
  question: DecisionBasis,  // This is for the one dating, and isn't the question about a batch.
  box_id: Text,
  box_name: Text,
  charted: ShownDating,  // This is the dating that the chart uses for the group now.
  offered: ShownDating,
  standing: Standing,
  decision: ShownDecision?,
  may_decide: Bool,
  may_withdraw: Bool,
}

// Lists those that have been decided, oldest first.
export query decided(user: User, db: State) -> List<ShownProposal> {
  db.proposals.all_by(it => it.decided).keys().map(id => shown(db, user, id))
}

export query waiting_count(_: User, db: State) -> Int {
  db.proposals.all_by(it => it.waiting).count()
}

pub fn shown(db: State, user: User, id: Str) -> ShownProposal {
  proposal = access.proposal(db, user, id, :read)
  group = access.group(db, user, proposal.group_id, :read)
  box = access.box(db, group.box_id)
  excavation = excavations.title(db, access.excavation(db, box.excavation_id).details)
  ShownProposal {
    question: DecisionBasis { id, group: GroupSummary(proposal.group_id, group) },
    box_id: group.box_id,
    box_name: boxes.full_name(excavation, box.label),
    charted: ShownDating(db, charted_dating(db, user, group)),
    offered: ShownDating(db, proposal.offered),
    standing: standing(id, proposal, group),
    decision: proposal.decision.map(it => ShownDecision {
      curator: account.name_of(db, it.curator_id),
      at: it.at,
      note: it.note,
    }),
    may_decide: access.proposal_refusal(user, proposal, :decide) is none,
    may_withdraw: access.proposal_refusal(user, proposal, :withdraw) is none,
  }
}

fn charted_dating(db: State, user: User, group: Group) -> SignedDating {
  accepted = group.accepted else return group.first
  access.proposal(db, user, accepted.proposal_id, :read).offered
}

fn standing(id: Str, proposal: Proposal, group: Group) -> Standing {
  decision = proposal.decision else return :waiting
  if not decision.is_accepted { return :declined }
  if group.accepted?.proposal_id == id { :accepted } else { :replaced }
}

pub const reason_needed = "Give your reasons, so that the curator can decide."

export mutation offer(
  user: User,
  edit db: State,
  edit tx: Tx,
  seen: Seen<GroupSummary>,
  dating: Dating,
) -> Text {
  claim if succeeds {
    db.proposals.row(result) is some(saved)
      and saved.group_id == seen.value.id
      and saved.offered.dating == dating
  }

  // An import calls this for many rows in one change, and its proofs go by this.
  claim if succeeds {
    (old db.proposals).row(result) is none
      and db.proposals.differs_only_at(old db.proposals, result)
      and db.proposals.row(result) is some(saved)
      and is_fresh_offer(db, saved, tx.user_id)
  }

  claim tx.user_id == old tx.user_id and tx.role == old tx.role

  group_id = seen.value.id
  group = access.group(db, user, group_id, :redate)
  seen.check_unchanged(GroupSummary(group_id, group))
  if dating.range == group.charted_range() {
    fail calls.invalid("The chart already uses those dates.")
  }

  if dating.reason.is_blank() { fail calls.invalid(reason_needed, field: "reason") }

  id = tx.new_id()
  db.proposals.insert(id, Proposal { group_id, offered: groups.sign(tx, dating, "range.latest") })
  id
}

pub spec fn is_fresh_offer(db: State, proposal: Proposal, author_id: Str) -> Bool {
  proposal.offered.author_id == author_id
    and proposal.decision is none
    and db.groups.has(proposal.group_id)
}

export mutation withdraw(user: User, edit db: State, id: Text) {
  _ = access.proposal(db, user, id, :withdraw)
  db.proposals.remove(id)
}

export mutation decide(
  user: User,
  edit db: State,
  edit tx: Tx,
  seen: Seen<DecisionBasis>,
  is_accepted: Bool,
  note: Note,
) {
  // The saved rules can't see the request, so they'd let Decline be saved as an acceptance.
  claim if succeeds {
    db.proposals.row(seen.value.id)?.decision?.is_accepted == is_accepted
  }

  // A batch calls this for many datings in one change, and its proofs go by this.
  spec decision = Decision { is_accepted, curator_id: user.id, at: (old tx).now, note }
  claim if succeeds {
    is_decided(old db, db, seen.value.id, decision)
      and (old db.proposals).row(seen.value.id)?.group_id == seen.value.group.id
      and db.proposals.differs_only_at(old db.proposals, seen.value.id)
      and db.groups.differs_only_at(old db.groups, seen.value.group.id)
  }

  claim if succeeds { keeps_group_names(old db, db) }
  claim tx.user_id == old tx.user_id and tx.role == old tx.role and tx.now == old tx.now

  id = seen.value.id
  var proposal = access.proposal(db, user, id, :decide)
  var group = access.group(db, user, proposal.group_id, :read)
  seen.check_unchanged(DecisionBasis { id, group: GroupSummary(proposal.group_id, group) })
  if is_accepted {
    group.accepted = AcceptedDating { proposal_id: id, range: proposal.offered.dating.range }
    db.groups.put(proposal.group_id, group)
  }

  proposal.decision = Decision { is_accepted, curator_id: user.id, at: tx.now, note }
  db.proposals.put(id, proposal)
}

// Whether someone else's waiting dating has gained just that decision, and its group has taken its
// dates if it was accepted, and is otherwise as it was.
pub spec fn is_decided(before: State, after: State, id: Str, decision: Decision) -> Bool {
  was = before.proposals.row(id) else return false
  group = before.groups.row(was.group_id) else return false
  accepted = AcceptedDating { proposal_id: id, range: was.offered.dating.range }
  was.decision is none
    and was.offered.author_id != decision.curator_id
    and after.proposals.row(id) == Proposal { ..was, decision }
    and after.groups.row(was.group_id)
      == if decision.is_accepted { Group { ..group, accepted } } else { group }
}

pub spec fn keeps_group_names(before: State, after: State) -> Bool {
  every key: (Text, Text, Text) {
    after.groups.rows_with(it => it.name, key).size()
      == before.groups.rows_with(it => it.name, key).size()
  }
}
