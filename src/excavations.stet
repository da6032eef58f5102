// The excavations whose finds the archive holds.
import calls
import unicode
import server/backend { Tx, User }
import ../share/catalog { ExcavationDetails }
import ./access
import ./state { Excavation, State }

export mutation add(user: User, edit db: State, edit tx: Tx, details: ExcavationDetails) -> Text {
  access.permit(user, :curate)
  id = tx.new_id()
  check_code_is_free(db, id, details.code)
  db.excavations.insert(id, Excavation { details })
  id
}

fn check_code_is_free(db: State, id: Str, code: Str) {
  (holder_id, holder) = db.excavations.find(it => it.code, unicode.name_key(code)) else return
  if holder_id != id {
    fail calls.invalid("{holder.details.name} already has that site code.", field: "code")
  }
}
