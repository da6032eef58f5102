// Who may do what. Queries and mutations ask these functions, and don't test the user themselves.
// The page is sent the same answers, so it offers only what the server would allow.
import calls
import server/backend { User }
import server/private_rows
import ../share/catalog { Phrase }
import ./roles { Role }
import ./state { Excavation, Group, Proposal, State, StoredBox }

const only_curators = "Only a curator can do that."
const only_specialists = "Only a specialist can report or date finds."

pub type Duty = curate | examine

// A curator isn't a senior specialist. Keeping the duties apart means that it takes two accounts
// to replace a dating.
table duty_refusal(role: Role, duty: Duty) -> Str? {
  :curator    | :curate  => none
  _           | :curate  => only_curators
  :specialist | :examine => none
  _           | :examine => only_specialists
}

pub fn may(user: User, duty: Duty) -> Bool {
  duty_refusal(roles.with_rank(user.role), duty) is none
}

pub fn permit(user: User, duty: Duty) {
  if duty_refusal(roles.with_rank(user.role), duty) is some(reason) { fail calls.forbidden(reason) }
}

// ## Rows
// Everyone with an account may read every row but a shelf.

pub fn excavation(db: State, id: Str) -> Excavation {
  db.excavations.get(id) else fail calls.not_found("That excavation isn't in the archive.")
}

pub fn box(db: State, id: Str) -> StoredBox {
  db.boxes.get(id) else fail calls.not_found("That box isn't in the archive.")
}

// Returns where a box is kept, or a blank to someone who doesn't handle boxes.
pub fn shelf(db: State, user: User, box_id: Str) -> Phrase {
  claim if user.role == Role.reader.rank() { result == "" }

  if not (may(user, :curate) or may(user, :examine)) { return "" }
  stored = db.shelves.get(box_id) else panic("a box is saved with its shelf")
  stored.read(private_rows.read_as(stored.owner)) else panic("a row's owner can read it")
}

// ## Groups

pub type GroupAction = read | correct | amend | remove | redate

const out_of_reporters_hands =
  "That group has a second dating, so only a curator can change it now."

// The first row that matches wins.
table group_rules(action: GroupAction, role: Role, is_reporter: Bool, is_redated: Bool) -> Str? {
  :read             | _                   | _     | _     => none
  :amend or :remove | :curator            | _     | _     => none
  :amend            | _                   | _     | _     => only_curators
  _                 | :reader or :curator | _     | _     => only_specialists
  :redate           | _                   | true  | false => "You can still correct it yourself."
  :redate           | _                   | _     | _     => none
  _                 | _                   | false | _     => "Someone else reported that group."
  _                 | _                   | true  | true  => out_of_reporters_hands
  _                 | _                   | true  | false => none
}

// Returns why `user` may not do `action` to a group, or none if they may.
pub fn group_refusal(db: State, user: User, id: Str, saved: Group, action: GroupAction) -> Str? {
  role = roles.with_rank(user.role)
  if action is :redate and role is :specialist and has_one_waiting(db, user, id) {
    return "You already have a dating waiting for that group. Withdraw it to offer another."
  }

  group_rules(
    action,
    role,
    is_reporter: saved.first.author_id == user.id,
    is_redated: db.proposals.count_by(it => it.group, id) > 0,
  )
}

fn has_one_waiting(db: State, user: User, group_id: Str) -> Bool {
  offered = db.proposals.all_with_key(it => it.group, group_id).values()
  offered.any(it => it.decision is none and it.offered.author_id == user.id)
}

pub fn group(db: State, user: User, id: Str, action: GroupAction) -> Group {
  saved = db.groups.get(id) else fail calls.not_found("That group has been removed.")
  if group_refusal(db, user, id, saved, action) is some(reason) { fail calls.forbidden(reason) }
  saved
}

// ## Second datings

pub type ProposalAction = read | decide | withdraw

table proposal_rules(
  action: ProposalAction,
  role: Role,
  is_author: Bool,
  is_decided: Bool,
) -> Str? {
  :read     | _        | _     | _    => none
  _         | _        | _     | true => "That dating has already been decided."
  :decide   | :curator | false | _    => none
  :decide   | :curator | true  | _    => "Another curator has to decide on your own dating."
  :decide   | _        | _     | _    => only_curators
  :withdraw | _        | true  | _    => none
  :withdraw | _        | false | _    => "Only its author can withdraw a dating."
}

pub fn proposal_refusal(user: User, saved: Proposal, action: ProposalAction) -> Str? {
  // The saved rules would hold even if every decision were refused. This says when one isn't.
  claim if action is :decide and user.role == Role.curator.rank() {
    (result is none) == (saved.decision is none and saved.offered.author_id != user.id)
  }

  proposal_rules(
    action,
    roles.with_rank(user.role),
    is_author: saved.offered.author_id == user.id,
    is_decided: saved.decision is not none,
  )
}

pub fn proposal(db: State, user: User, id: Str, action: ProposalAction) -> Proposal {
  saved = db.proposals.get(id)
    else fail calls.not_found("That dating has been withdrawn, or its group has been removed.")
  if proposal_refusal(user, saved, action) is some(reason) { fail calls.forbidden(reason) }
  saved
}

// Returns why `user` may not decide on an author's waiting datings together, or none if they may.
pub fn batch_refusal(user: User, author_id: Str) -> Str? {
  role = roles.with_rank(user.role)
  proposal_rules(:decide, role, is_author: author_id == user.id, is_decided: false)
}

pub fn permit_batch(user: User, author_id: Str) {
  if batch_refusal(user, author_id) is some(reason) { fail calls.forbidden(reason) }
}
