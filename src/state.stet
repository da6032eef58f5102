// What the server saves. Rows are held in memory, and each change is synced to a log on disk before
// the reply is sent.
import system
import server/members
import server/private_rows { Private }
import server/saved_state
import server/store
import ../share/catalog { Code, ExcavationDetails, Name, Note, Phrase }
import ../share/finds { Dating, Finds }
import ../share/spelling { name_key }
import ../share/years { DateRange }
import ./roles { Role }
import ./rules

// The keys of codes, labels and groups aren't unique in their indexes, since rows that were saved
// when more spellings counted as different may share one. A rule stops any new clash.

pub data Excavation { details: ExcavationDetails }
pub data ExcavationIndexes { code: store.Index<Text>, name: store.Index<Text> }

pub ExcavationIndexes is store.Indexes<Text, Excavation> {
  fn add_keys(edit self, _id: Text, excavation: Excavation) {
    @code.add(name_key(excavation.details.code))
    @name.add(name_key(excavation.details.name))
  }
}

pub data StoredBox { excavation_id: Text, label: Code, contents: Phrase }
pub fn StoredBox.label_key(self) -> (Text, Text) { (@excavation_id, name_key(@label)) }

pub data BoxIndexes { excavation: store.Index<Text>, label: store.Index<(Text, Text)> }

pub BoxIndexes is store.Indexes<Text, StoredBox> {
  fn add_keys(edit self, _id: Text, box: StoredBox) {
    @excavation.add(box.excavation_id)
    @label.add(box.label_key())
  }
}

pub data SignedDating { author_id: Text, at: Moment, dating: Dating }

// The second dating that a curator accepted most recently for a group.
pub data AcceptedDating { proposal_id: Text, range: DateRange }

pub data Group {
  box_id: Text,
  finds: Finds,
  first: SignedDating,  // Its author is the specialist who reported the group.
  accepted: AcceptedDating? = none,
  amended_by: Text? = none,  // This is the curator's id, if `finds` was last written by one.
}

pub fn Group.charted_range(self) -> DateRange {
  claim if @accepted is some(second) { result == second.range }
  claim if @accepted is none { result == @first.dating.range }

  @accepted?.range else @first.dating.range
}

// Two groups clash if they have the same one of these.
pub fn Group.name_key(self) -> (Text, Text, Text) {
  (@box_id, @finds.material.name, name_key(@finds.description))
}

pub data GroupIndexes { box: store.Index<Text>, name: store.Index<(Text, Text, Text)> }

pub GroupIndexes is store.Indexes<Text, Group> {
  fn add_keys(edit self, _id: Text, group: Group) {
    @box.add(group.box_id)
    @name.add(group.name_key())
  }
}

pub data Decision { is_accepted: Bool, curator_id: Text, at: Moment, note: Note }

// A second dating. It's waiting until it has a decision.
pub data Proposal { group_id: Text, offered: SignedDating, decision: Decision? = none }

pub data ProposalIndexes {
  group: store.Index<Text>,
  waiting: store.Index<Moment>,
  decided: store.Index<Moment>,
}

pub ProposalIndexes is store.Indexes<Text, Proposal> {
  fn add_keys(edit self, _id: Text, proposal: Proposal) {
    @group.add(proposal.group_id)
    match proposal.decision {
      some(decision) => @decided.add(decision.at)
      none => @waiting.add(proposal.offered.at)
    }
  }
}

// The curator who was the last to send a waiting invitation, or to change its role.
pub data SentInvitation { sender_id: Text }
pub data InvitationIndexes { sender: store.Index<Text> }

pub InvitationIndexes is store.Indexes<Text, SentInvitation> {
  fn add_keys(edit self, _id: Text, invitation: SentInvitation) {
    @sender.add(invitation.sender_id)
  }
}

// Each table's key is its row's id, unless it says otherwise.
pub type State {
  // By user id. These are shown to others, and email addresses aren't.
  pub names: store.Table<Text, Name> = store.Table(),
  // By the invited user's id. One that was sent before senders were recorded has no row.
  pub invitations: store.Table<Text, SentInvitation, store.InMemory, InvitationIndexes> =
    store.Table(),
  pub excavations: store.Table<Text, Excavation, store.InMemory, ExcavationIndexes> = store.Table(),
  pub boxes: store.Table<Text, StoredBox, store.InMemory, BoxIndexes> = store.Table(),
  // By box id. These would tell a thief where the coins are, so only `access.shelf` can read them.
  pub shelves: store.Table<Text, Private<Phrase>> = store.Table(),
  pub groups: store.Table<Text, Group, store.InMemory, GroupIndexes> = store.Table(),
  pub proposals: store.Table<Text, Proposal, store.InMemory, ProposalIndexes> = store.Table(),
}

pub State is store.Tables

pub const database = saved_state.Database<State>.new()

// Users sign in with an email address that they've shown is theirs. Their session is in a cookie.
pub const store_options: saved_state.Options = saved_state.Options {
  members: members.Options {
    token_transport: :cookie,
    names: :confirmed_emails,
    top_role: Role.curator.rank(),  // This lets one curator remove another who has left.
  },
  // One author's datings are decided in one change however many they are, and each saves the note.
  max_change_bytes: system.no_limit,
}

pub State is saved_state.Stored {
  keeps_members = true
  keeps_jobs = true
  staff_role = Role.curator.rank()  // Only curators can call an export that takes `Staff`.

  // This runs after every change, and nothing is saved if a rule is broken. Each `proved require`
  // has the prover show that no mutation ever breaks that rule.
  fn rules(before: State, after: State, edit tx: saved_state.Tx) {
    // A new table won't compile until it's listed here, as a reminder to give it a rule.
    State {
      names: _,
      invitations: _,
      excavations: _,
      boxes: _,
      shelves: _,
      groups: _,
      proposals: _,
    } = after

    actor = rules.Actor { id: tx.user_id, role: roles.with_rank(tx.role) }

    tx.guard_rule(
      "only a curator sets someone else's name",
      rules.names_are_protected(before, after, actor),
    )

    tx.guard_rule(
      "an invitation waits only while its sender is an enabled curator",
      rules.senders_are_curators(after, id => tx.members.get(id)),
    )

    kept_catalog = tx.keeps_rule(
      "only a curator changes the list of excavations and boxes",
      rules.catalog_is_protected(before, after, actor),
    )
    proved require kept_catalog

    kept_names = tx.keeps_rule(
      "no change makes a new clash of site codes, box labels or groups",
      rules.makes_no_new_clash(before, after),
    )
    proved require kept_names

    kept_reports = tx.keeps_rule(
      "a group is only changed by its reporter or a curator",
      rules.reports_are_protected(before, after, actor),
    )
    proved require kept_reports

    kept_signatures = tx.keeps_rule(
      "a group's finds are in the name of whoever last wrote them",
      rules.finds_are_signed(before, after, actor),
    )
    proved require kept_signatures

    kept_dates = tx.keeps_rule(
      "a second dating changes the chart only when a curator accepts it",
      rules.charted_dates_are_protected(before, after, actor),
    )
    proved require kept_dates

    kept_decisions = tx.keeps_rule(
      "accepting a dating gives its group those dates, and a decision does nothing else to it",
      rules.decisions_are_carried_out(before, after),
    )
    proved require kept_decisions

    kept_proposals = tx.keeps_rule(
      "a second dating is never reworded, and someone else decides on it once",
      rules.proposals_are_protected(before, after, actor),
    )
    proved require kept_proposals
  }

  // These are also tested on the rows that a new release starts with.
  fn invariants(before: State, after: State, edit checks: saved_state.Checks) {
    kept_boxes =
      checks.keeps_rule("every box has its excavation", rules.boxes_have_excavations(before, after))
    proved require kept_boxes

    kept_groups =
      checks.keeps_rule("every group has its box", rules.groups_have_boxes(before, after))
    proved require kept_groups

    kept_proposals = checks.keeps_rule(
      "every second dating has its group",
      rules.proposals_have_groups(before, after),
    )
    proved require kept_proposals
  }
}
