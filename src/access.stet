// Who may do what. Queries and mutations ask these functions, and don't test the user themselves.
// The page is sent the same answers, so it offers only what the server would allow.
import calls
import server/backend { User }
import server/private_rows
import ../share/catalog { Phrase }
import ./roles { Role }
import ./state { Excavation, Group, State, StoredBox }

pub type Duty = curate | examine

// A curator isn't a senior specialist. Keeping the duties apart means that it takes two people to
// replace a dating.
table duty_refusal(role: Role, duty: Duty) -> Str? {
  :curator    | :curate  => none
  _           | :curate  => "Only a curator can do that."
  :specialist | :examine => none
  _           | :examine => "Only a specialist can report or date finds."
}

pub fn may(user: User, duty: Duty) -> Bool {
  duty_refusal(roles.with_rank(user.role), duty) is none
}

pub fn permit(user: User, duty: Duty) {
  if duty_refusal(roles.with_rank(user.role), duty) is some(reason) { fail calls.forbidden(reason) }
}

// ## Rows
// Everyone with an account may read every row but a shelf.

pub fn excavation(db: State, id: Str) -> Excavation {
  db.excavations.get(id) else fail calls.not_found("That excavation isn't in the archive.")
}

pub fn box(db: State, id: Str) -> StoredBox {
  db.boxes.get(id) else fail calls.not_found("That box isn't in the archive.")
}

// Returns where a box is kept, or a blank to someone who doesn't handle boxes.
pub fn shelf(db: State, user: User, box_id: Str) -> Phrase {
  claim if user.role == Role.reader.rank() { result == "" }

  if not (may(user, :curate) or may(user, :examine)) { return "" }
  stored = db.shelves.get(box_id) else return ""
  stored.read(private_rows.read_as(stored.owner)) else ""
}

// ## Groups

pub type GroupAction = correct | amend | remove

// The first row that matches wins.
table group_rules(action: GroupAction, role: Role, is_reporter: Bool) -> Str? {
  :amend or :remove | :curator    | _     => none
  :amend            | _           | _     => "Only a curator can do that."
  _                 | :specialist | true  => none
  _                 | :specialist | false => "Someone else reported that group."
  _                 | _           | _     => "Only a specialist can report or date finds."
}

// Returns why `user` may not do `action` to a group, or none if they may.
pub fn group_refusal(user: User, saved: Group, action: GroupAction) -> Str? {
  group_rules(action, roles.with_rank(user.role), is_reporter: saved.first.author_id == user.id)
}

pub fn group(db: State, user: User, id: Str, action: GroupAction) -> Group {
  saved = db.groups.get(id) else fail calls.not_found("That group has been removed.")
  if group_refusal(user, saved, action) is some(reason) { fail calls.forbidden(reason) }
  saved
}
