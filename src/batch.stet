// Deciding on all of one author's waiting datings together.
import calls { Seen }
import codec
import json
import sha256
import server/backend { Tx, User }
import ../share/catalog { Note }
import ./access
import ./groups { GroupSummary }
import ./proposals { Question }
import ./state { State }
import ./waiting

// What a curator is asked. The page sends the fingerprint back, in place of thousands of datings.
pub data Batch { author_id: Text, author: Text, datings: Int, objects: Int, fingerprint: Text }

// Returns none if the author has nothing waiting.
export query ask(user: User, db: State, author_id: Text) -> Batch? {
  access.permit_batch(user, author_id)
  author = waiting.authors(user, db).first_where(it => it.id == author_id) else return none
  questions = questions_for(db, author_id)
  Batch {
    author_id,
    author: author.title,
    datings: questions.size,
    objects: questions.sum(it => it.group.finds.count),
    fingerprint: fingerprint_of(questions),
  }
}

// `fingerprint` is that of the batch that the curator was asked about. Returns how many it decided.
export mutation decide(
  user: User,
  edit db: State,
  edit tx: Tx,
  author_id: Text,
  fingerprint: Text,
  is_accepted: Bool,
  note: Note,
) -> Int {
  access.permit_batch(user, author_id)
  questions = questions_for(db, author_id)
  if fingerprint_of(questions) != fingerprint {
    fail calls.invalid("Those datings or their groups have changed, so none was decided.")
      .with_code("batch_changed")
  }

  // Each is saved by the mutation that its own button would call, so it meets the same checks.
  for question in questions {
    proposals.decide(user, edit db, edit tx, Seen.of(question), is_accepted, note)
  }

  questions.size
}

// These have all that the decisions depend on and nothing else, so no other change stops them.
fn questions_for(db: State, author_id: Str) -> List<Question> {
  waiting.ids_by(db, author_id).map(id => {
    proposal = db.proposals.get(id) else panic("it was just listed")
    group = db.groups.get(proposal.group_id) else panic("every second dating has its group")
    Question { id, group: GroupSummary(proposal.group_id, group) }
  })
}

fn fingerprint_of(questions: List<Question>) -> Text {
  codec.hex(sha256.sha256(json.encode(questions)))
}
