// What the server saves. Rows are held in memory, and each change is synced to a log on disk before
// the reply is sent.
import unicode
import server/members
import server/private_rows { Private }
import server/saved_state
import server/store
import ../share/catalog { Code, ExcavationDetails, Name, Phrase }
import ./roles { Role }
import ./rules

pub data Excavation { details: ExcavationDetails }
pub data ExcavationIndexes { code: store.Index<Text> }

pub ExcavationIndexes is store.Indexes<Text, Excavation> {
  fn add_keys(edit self, _id: Text, excavation: Excavation) {
    @code.add_unique(unicode.name_key(excavation.details.code))
  }
}

pub data StoredBox { excavation_id: Text, label: Code, contents: Phrase }
pub data BoxIndexes { excavation: store.Index<Text>, label: store.Index<(Text, Text)> }

pub BoxIndexes is store.Indexes<Text, StoredBox> {
  fn add_keys(edit self, _id: Text, box: StoredBox) {
    @excavation.add(box.excavation_id)
    @label.add_unique((box.excavation_id, unicode.name_key(box.label)))
  }
}

// Each table's key is its row's id, unless it says otherwise.
pub type State {
  // By user id. These are shown to others, and email addresses aren't.
  pub names: store.Table<Text, Name> = store.Table(),
  pub excavations: store.Table<Text, Excavation, store.InMemory, ExcavationIndexes> = store.Table(),
  pub boxes: store.Table<Text, StoredBox, store.InMemory, BoxIndexes> = store.Table(),
  // By box id. These would tell a thief where the coins are, so only `access.shelf` can read them.
  pub shelves: store.Table<Text, Private<Phrase>> = store.Table(),
}

pub State is store.Tables

pub const database = saved_state.Database<State>.new()

// Users sign in with an email address that they've shown is theirs. Their session is in a cookie.
pub const store_options: saved_state.Options = saved_state.Options {
  members: members.Options {
    token_transport: :cookie,
    names: :confirmed_emails,
    top_role: Role.curator.rank(),  // This lets one curator remove another who has left.
  },
}

pub State is saved_state.Stored {
  keeps_members = true
  keeps_jobs = true
  staff_role = Role.curator.rank()  // Only curators can call an export that takes `Staff`.

  // This runs after every change, and nothing is saved if a rule is broken. Each `proved require`
  // has the prover show that no mutation ever breaks that rule.
  fn rules(before: State, after: State, edit tx: saved_state.Tx) {
    // A new table won't compile until it's listed here, as a reminder to give it a rule.
    State { names: _, excavations: _, boxes: _, shelves: _ } = after
    actor = rules.Actor { id: tx.user_id, role: roles.with_rank(tx.role) }

    tx.guard_rule(
      "only a curator sets someone else's name",
      rules.names_are_protected(before, after, actor),
    )

    kept_catalog = tx.keeps_rule(
      "only a curator changes the list of excavations and boxes",
      rules.catalog_is_protected(before, after, actor),
    )
    proved require kept_catalog
  }

  // These are also tested on the rows that a new release starts with.
  fn invariants(before: State, after: State, edit checks: saved_state.Checks) {
    kept_boxes =
      checks.keeps_rule("every box has its excavation", rules.boxes_have_excavations(before, after))
    proved require kept_boxes
  }
}
