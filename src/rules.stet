// The tests that every change to the saved data has to pass, whichever mutation made it. Each
// compares the State before the change with the State after it. state.stet names and applies them.
import server/members { Member }
import ../share/spelling { name_key }
import ./roles { Role }
import ./state { AcceptedDating, Group, Proposal, State }

// The person who is making the change.
pub data Actor { id: Text, role: Role }

pub fn names_are_protected(before: State, after: State, actor: Actor) -> Bool {
  actor.role is :curator or after.names.all_changes(before.names, (id, _, _) => id == actor.id)
}

// The State doesn't show whose account has changed, so this looks at each sender, once.
pub fn senders_are_curators(after: State, account_of: fn(Str) -> Member?) -> Bool {
  var next = after.invitations.all_by(it => it.sender).limit(1).values()
  while next.pop() is some(invitation) {
    sender = account_of(invitation.sender_id) else return false
    if sender.disabled or roles.with_rank(sender.role) is not :curator { return false }
    next = after.invitations.all_by(it => it.sender).after(invitation.sender_id).limit(1).values()
  }

  true
}

pub fn catalog_is_protected(before: State, after: State, actor: Actor) -> Bool {
  is_curator = actor.role is :curator
  after.excavations.all_changes(before.excavations, (_, _, _) => is_curator)
    and after.boxes.all_changes(before.boxes, (_, _, _) => is_curator)
    and after.shelves.all_changes(before.shelves, (_, _, _) => is_curator)
}

// A row may keep a key that it shares, but one that takes a key has to have it to itself.
pub fn makes_no_new_clash(before: State, after: State) -> Bool {
  State { excavations, boxes, groups, .. } = after
  excavations.all_new_values(
    before.excavations,
    excavation => name_key(excavation.details.code),
    key => excavations.count_by(it => it.code, key) <= 1,
  )
    and boxes.all_new_values(
      before.boxes,
      box => box.label_key(),
      key => boxes.count_by(it => it.label, key) <= 1,
    )
    and groups.all_new_values(
      before.groups,
      group => group.name_key(),
      key => groups.count_by(it => it.name, key) <= 1,
    )
}

pub fn reports_are_protected(before: State, after: State, actor: Actor) -> Bool {
  after.groups.all_changes(before.groups, (_, old_group, new_group) => match actor.role {
    :reader => false
    :specialist => is_own_or_absent(old_group, actor) and is_own_or_absent(new_group, actor)
    :curator => new_group is none or new_group?.first == old_group?.first
  })
}

fn is_own_or_absent(group: Group?, actor: Actor) -> Bool {
  group is none or group?.first.author_id == actor.id
}

// A group's finds are shown under its reporter's name, unless `amended_by` names a curator.
pub fn finds_are_signed(before: State, after: State, actor: Actor) -> Bool {
  after.groups.all_changes(before.groups, (_, old_group, new_group) => {
    group = new_group else return true
    if group.finds == old_group?.finds { return group.amended_by == old_group?.amended_by }
    if actor.role is :curator { group.amended_by == actor.id } else { group.amended_by is none }
  })
}

pub fn charted_dates_are_protected(before: State, after: State, actor: Actor) -> Bool {
  after.groups.all_changes(before.groups, (id, old_group, new_group) => {
    // Otherwise a reporter could get round the curator by rewriting or removing the group.
    has_second_dating = before.proposals.count_by(it => it.group, id) > 0
    if old_group is not none and has_second_dating and actor.role is not :curator { return false }

    group = new_group else return true
    group.accepted == old_group?.accepted
      or (actor.role is :curator and is_acceptance(before, after, id, group))
  })
}

// Whether the group's dates are those of one of its own second datings, which this change accepts.
fn is_acceptance(before: State, after: State, id: Str, group: Group) -> Bool {
  accepted = group.accepted else return false
  proposal = before.proposals.get(accepted.proposal_id) else return false
  proposal.group_id == id
    and proposal.offered.dating.range == accepted.range
    and proposal.decision is none
    and after.proposals.get(accepted.proposal_id)?.decision?.is_accepted == true
}

// The rule above starts from a group whose dates change, and this one from a dating that's decided.
pub fn decisions_are_carried_out(before: State, after: State) -> Bool {
  after.proposals.all_changes(before.proposals, (id, old_row, new_row) => {
    if old_row?.decision is not none { return true }
    proposal = new_row else return true
    decision = proposal.decision else return true
    var expected = before.groups.get(proposal.group_id) else return false
    if decision.is_accepted {
      expected.accepted = AcceptedDating { proposal_id: id, range: proposal.offered.dating.range }
    }

    after.groups.get(proposal.group_id) == expected
  })
}

pub fn proposals_are_protected(before: State, after: State, actor: Actor) -> Bool {
  after.proposals.all_changes(before.proposals, (_, old_row, new_row) => match (old_row, new_row) {
    (none, none) => true
    (none, some(added)) => actor.role is :specialist and is_own_and_waiting(added, actor)
    (some(removed), none) =>
      is_own_and_waiting(removed, actor) or not after.groups.has(removed.group_id)
    (some(was), some(now)) => was == now or is_decision(was, now, actor)
  })
}

fn is_own_and_waiting(proposal: Proposal, actor: Actor) -> Bool {
  proposal.offered.author_id == actor.id and proposal.decision is none
}

fn is_decision(was: Proposal, now: Proposal, actor: Actor) -> Bool {
  actor.role is :curator
    and was.offered.author_id != actor.id
    and now.decision?.curator_id == actor.id
    and was == Proposal { ..now, decision: none }
}

// ## References
// Each can be broken from either end, by saving a row or by removing the one that it refers to.

pub fn boxes_have_excavations(before: State, after: State) -> Bool {
  State { excavations, boxes, .. } = after
  boxes.all_new_values(before.boxes, box => box.excavation_id, id => excavations.has(id))
    and excavations.all_changes(before.excavations, (id, _, _) => {
      excavations.has(id) or boxes.count_by(it => it.excavation, id) == 0
    })
}

pub fn groups_have_boxes(before: State, after: State) -> Bool {
  State { boxes, groups, .. } = after
  groups.all_new_values(before.groups, group => group.box_id, id => boxes.has(id))
    and boxes.all_changes(before.boxes, (id, _, _) => {
      boxes.has(id) or groups.count_by(it => it.box, id) == 0
    })
}

pub fn proposals_have_groups(before: State, after: State) -> Bool {
  State { groups, proposals, .. } = after
  proposals.all_new_values(before.proposals, proposal => proposal.group_id, id => groups.has(id))
    and groups.all_changes(before.groups, (id, _, _) => {
      groups.has(id) or proposals.count_by(it => it.group, id) == 0
    })
}
