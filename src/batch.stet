// Deciding on all of one author's waiting datings together.
import calls { Seen }
import codec
import json
import sha256
import server/backend { Tx, User }
import ../share/catalog { Note }
import ./access
import ./groups { GroupSummary }
import ./proposals { DecisionBasis }
import ./state { Decision, State }
import ./waiting

// What a curator is asked. The page sends the fingerprint back, in place of thousands of datings.
pub data Batch { author_id: Text, author: Text, datings: Int, objects: Int, fingerprint: Text }

// Returns none if the author has nothing waiting.
export query ask(user: User, db: State, author_id: Text) -> Batch? {
  access.permit_batch(user, author_id)
  author = waiting.authors(user, db).first_where(it => it.id == author_id) else return none
  bases = bases_for(db, author_id)
  Batch {
    author_id,
    author: author.title,
    datings: bases.size,
    objects: bases.sum(it => it.group.finds.count),
    fingerprint: fingerprint_of(bases),
  }
}

// `fingerprint` is that of the batch that the curator was asked about. Returns how many it decided.
export mutation decide(
  user: User,
  edit db: State,
  edit tx: Tx,
  author_id: Text,
  fingerprint: Text,
  is_accepted: Bool,
  note: Note,
) -> Int {
  // Every dating that the author had waiting is decided as the curator said, and no other changes.
  spec decision = Decision { is_accepted, curator_id: user.id, at: (old tx).now, note }
  claim if succeeds {
    every id: Text {
      if waiting.is_waiting_by(old db, id, author_id) {
        proposals.is_decided(old db, db, id, decision)
      } else {
        db.proposals.row(id) == (old db.proposals).row(id)
      }
    }
  }

  claim if succeeds { changes_only_dates(old db, db, decision) }

  access.permit_batch(user, author_id)
  bases = bases_for(db, author_id)
  if fingerprint_of(bases) != fingerprint {
    fail calls.invalid("Those datings or their groups have changed, so none was decided.")
      .with_code("batch_changed")
  }

  save(user, edit db, edit tx, bases, is_accepted, note)
  bases.size
}

// Each is saved by the mutation that its own button would call, so it meets the same checks.
fn save(
  user: User,
  edit db: State,
  edit tx: Tx,
  bases: [DecisionBasis],
  is_accepted: Bool,
  note: Note,
) {
  spec decision = Decision { is_accepted, curator_id: user.id, at: (old tx).now, note }
  claim if succeeds { decides_just(old db, db, bases, decision) }
  claim if succeeds { changes_only_dates(old db, db, decision) }
  claim if succeeds { proposals.keeps_group_names(old db, db) }
  claim if succeeds { tx.user_id == old tx.user_id and tx.role == old tx.role }

  var group_ids = Set<Text>()
  for done, basis in bases {
    invariant tx.user_id == old tx.user_id and tx.role == old tx.role and tx.now == old tx.now
    invariant every earlier in bases[..done] {
      (old db.proposals).row(earlier.id)?.group_id == earlier.group.id
        and group_ids.has(earlier.group.id)
    }

    invariant every id: Text {
      group_ids.has(id) or db.groups.row(id) == (old db.groups).row(id)
    }

    invariant decides_just(old db, db, bases[..done], decision)
    invariant changes_only_dates(old db, db, decision)
    invariant proposals.keeps_group_names(old db, db)

    if group_ids.has(basis.group.id) { panic("an author has one dating waiting for a group") }
    group_ids.add(basis.group.id)
    proposals.decide(user, edit db, edit tx, Seen.of(basis), is_accepted, note)
  }
}

// These have all that the decisions depend on and nothing else, so no other change stops them.
fn bases_for(db: State, author_id: Str) -> List<DecisionBasis> {
  claim every id: Text {
    waiting.is_waiting_by(db, id, author_id) == any it in result { it.id == id }
  }

  waiting.ids_by(db, author_id).map(id => {
    proposal = db.proposals.get(id) else panic("it was just listed")
    group = db.groups.get(proposal.group_id) else panic("every second dating has its group")
    DecisionBasis { id, group: GroupSummary(proposal.group_id, group) }
  })
}

fn fingerprint_of(bases: List<DecisionBasis>) -> Text {
  codec.hex(sha256.sha256(json.encode(bases)))
}

// ## For proofs

spec fn decides_just(
  before: State,
  after: State,
  bases: [DecisionBasis],
  decision: Decision,
) -> Bool {
  (every basis in bases { proposals.is_decided(before, after, basis.id, decision) })
    and every id: Text {
      after.proposals.row(id) == before.proposals.row(id) or any it in bases { it.id == id }
    }
}

// Whether each group is as it was, or has just taken the dates of its dating that was accepted.
spec fn changes_only_dates(before: State, after: State, decision: Decision) -> Bool {
  every id: Text {
    after.groups.row(id) == before.groups.row(id)
      or (decision.is_accepted
        and after.groups.row(id)?.accepted is some(accepted)
        and before.proposals.row(accepted.proposal_id)?.group_id == id
        and proposals.is_decided(before, after, accepted.proposal_id, decision))
  }
}
