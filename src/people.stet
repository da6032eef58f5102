// What curators do to other people's accounts, including each other's. Nobody can change their own,
// so a curator is always left.
//
// Nothing here sets a password or an address, since whoever can do that can sign in as anyone, and
// read what's private to them. People choose their own passwords, by a link that's mailed to them.
import fields
import settings
import server/backend { After, Staff, Tx }
import server/config
import server/members
import server/password_reset
import ./account
import ../share/catalog { Name }
import ./account_mail
import ./roles
import ./roles { Role }
import ./state { database, SentInvitation, State }

// If the role went to whoever joined first, a stranger could take over a new server. If no curator
// can sign in, a new ADMIN_EMAIL adds another, who can then disable the old ones.
pub fn add_first_curator() {
  name = Name.of("{settings.text("ADMIN_NAME") else "Curator"}")
    else fail config.invalid("ADMIN_NAME", "set it to a name of up to 100 characters")

  members.add_admin_from_env_with(
    "ADMIN_EMAIL",
    "ADMIN_PASSWORD",
    database,
    Role.curator.rank(),
    (draft, curator) => { draft.state.names.insert(curator.id, name) },
  )
}

pub data Person {
  key id: Text,
  name: Text,
  email: Text,
  role: Role,
  is_invited: Bool,
  invited_by: Text?,
  is_disabled: Bool,
  may_change: Bool,
}

pub Person is fields.Fields

export query list(staff: Staff) -> List<Person> {
  db = database.state()
  database.members().list().items.map(member => Person {
    id: member.id,
    name: account.name_of(db, member.id),
    email: member.name,
    role: roles.with_rank(member.role),
    is_invited: member.invited,
    invited_by: db.invitations.get(member.id).map(it => account.name_of(db, it.sender_id)),
    is_disabled: member.disabled,
    may_change: member.id != staff.id,
  })
}

// Adds a member, and mails them a link. Until they've used it, inviting them again sends a new one.
// Checking the mail settings needs a port, which a transaction can't use. So this returns `After`,
// and Invitation's `save` is the transaction.
export mutation invite(_: Staff, name: Name, email: Text, role: Role) -> After<Invitation, ()> {
  account_mail.check_can_send()
  After(Invitation { name, email, role })
}

data Invitation { name: Name, email: Text, role: Role }

Invitation is backend.Change {
  fn save(self, staff: Staff, edit db: State, edit tx: Tx) {
    member = password_reset.invite(edit tx, @email, members.as_staff(staff), database)
    members.set_role(edit tx, member.id, @role.rank(), members.as_staff(staff), database)
    db.names.put(member.id, @name)
    db.invitations.put(member.id, SentInvitation { sender_id: tx.user_id })
  }
}

export mutation withdraw(staff: Staff, edit db: State, edit tx: Tx, id: Text) {
  remove_invited(staff, edit db, edit tx, id)
}

// Removes someone who hasn't accepted, which ends their link and frees their address.
fn remove_invited(staff: Staff, edit db: State, edit tx: Tx, id: Str) {
  members.withdraw_invitation(edit tx, id, members.as_staff(staff), database)
  db.names.remove(id)
  db.invitations.remove(id)
}

// Otherwise a curator who is turned out could come back under another address.
fn withdraw_all_from(staff: Staff, edit db: State, edit tx: Tx, sender_id: Str) {
  for id in db.invitations.all_with_key(it => it.sender, sender_id).keys() {
    remove_invited(staff, edit db, edit tx, id)
  }
}

// Whoever changes a waiting invitation's role becomes its sender, so the role can't outlast them.
export mutation set_role(staff: Staff, edit db: State, edit tx: Tx, id: Text, role: Role) {
  was = tx.members.get(id)
  members.set_role(edit tx, id, role.rank(), members.as_staff(staff), database)
  if was is some(member) and member.invited and member.role != role.rank() {
    db.invitations.put(id, SentInvitation { sender_id: tx.user_id })
  }

  if role is not :curator { withdraw_all_from(staff, edit db, edit tx, id) }
}

// For someone who has left. They're signed out and can't sign in, and their rows stay.
export mutation set_disabled(
  staff: Staff,
  edit db: State,
  edit tx: Tx,
  id: Text,
  is_disabled: Bool,
) {
  if is_disabled {
    members.disable(edit tx, id, members.as_staff(staff), database)
    withdraw_all_from(staff, edit db, edit tx, id)
  } else {
    members.enable(edit tx, id, members.as_staff(staff), database)
  }
}
