// Signing in, and a user's own account.
import calls
import server/backend { Password, Session, User }
import ../share/catalog { Name }
import ./access
import ./roles { Role }
import ./state { database, State }

// The person who is signed in, and which of the page's controls they can use.
pub data Me { name: Text, role: Role, may_curate: Bool, may_examine: Bool }

pub fn name_of(db: State, user_id: Str) -> Text { db.names.get(user_id) else "" }

export query me(user: User, db: State) -> Me {
  Me {
    name: name_of(db, user.id),
    role: roles.with_rank(user.role),
    may_curate: access.may(user, :curate),
    may_examine: access.may(user, :examine),
  }
}

// The page never calls this. It's here to tell a request that's made by hand why it's refused, and
// keeps its parameters since one that had other fields would be refused as unreadable instead.
export mutation join(
  edit _session: Session,
  name: Name,
  email: Text,
  password: Password,
  code: Text?,
) by anyone {
  safe to repeat

  _ = (name, email, password, code)
  fail calls.forbidden("You need an invitation to join.")
}

export mutation sign_in(edit session: Session, email: Text, password: Password) by anyone {
  safe to repeat

  backend.sign_in(edit session, email, password, database)
}

export mutation change_password(
  edit session: Session,
  user: User,
  old_password: Password,
  new_password: Password,
) {
  backend.change_password(edit session, user, old_password, new_password, database, (_, _) => {})
}
