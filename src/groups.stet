// The groups of finds that specialists report from a box.
import calls { Edit, Seen }
import time
import server/backend { Tx, User }
import ../share/finds { Dating, Finds, Report }
import ../share/years { DateRange, Year }
import ./access
import ./account
import ./names { check_is_not_blank }
import ./state { Group, SignedDating, State }

// A group as someone saw it when they chose to act on it. `range` is the one in the chart.
pub data GroupSummary { key id: Text, finds: Finds, range: DateRange }

// All that's lost if a group is removed. A second dating is never reworded, and stays once it's
// decided, so those that are waiting go by their ids and the rest by their number.
pub data GroupRecord { summary: GroupSummary, first: Dating, waiting_ids: List<Text>, decided: Int }

pub data ShownDating { author: Text, at: Moment, dating: Dating }

pub data ShownGroup {
  summary: GroupSummary,
  record: GroupRecord,
  first: ShownDating,
  amended_by: Text?,
  may_correct: Bool,
  may_amend: Bool,
  may_remove: Bool,
  may_redate: Bool,
}

pub fn GroupSummary.new(id: Str, group: Group) -> GroupSummary {
  GroupSummary { id, finds: group.finds, range: group.charted_range() }
}

fn GroupRecord.new(db: State, id: Str, group: Group) -> GroupRecord {
  seconds = db.proposals.all_with_key(it => it.group, id).to_list()
  waiting_ids = seconds.filter(row => row.1.decision is none).map(row => copy row.0)
  GroupRecord {
    summary: GroupSummary(id, group),
    first: group.first.dating,
    decided: seconds.size - waiting_ids.size,
    waiting_ids,
  }
}

pub fn ShownDating.new(db: State, signed: SignedDating) -> ShownDating {
  ShownDating {
    author: account.name_of(db, signed.author_id),
    at: signed.at,
    dating: signed.dating,
  }
}

pub fn shown(db: State, user: User, id: Str) -> ShownGroup {
  group = access.group(db, user, id, :read)
  ShownGroup {
    summary: GroupSummary(id, group),
    record: GroupRecord(db, id, group),
    first: ShownDating(db, group.first),
    amended_by: group.amended_by.map(curator_id => account.name_of(db, curator_id)),
    may_correct: access.group_refusal(db, user, id, group, :correct) is none,
    may_amend: access.group_refusal(db, user, id, group, :amend) is none,
    may_remove: access.group_refusal(db, user, id, group, :remove) is none,
    may_redate: access.group_refusal(db, user, id, group, :redate) is none,
  }
}

// These are where the report form shows a year that hasn't come yet, and a blank description.
const latest_year_field = "dating.range.latest"
const description_field = "finds.description"

export mutation add(user: User, edit db: State, edit tx: Tx, box_id: Text, report: Report) -> Text {
  claim if succeeds {
    db.groups.row(result) is some(saved)
      and saved.box_id == box_id
      and saved.finds == report.finds
      and saved.first.dating == report.dating
  }

  // An import calls this for many rows in one change, and its proofs go by this.
  claim if succeeds {
    (old db.groups).row(result) is none
      and db.groups.differs_only_at(old db.groups, result)
      and db.groups.row(result) is some(saved)
      and is_fresh_report(db, saved, tx.user_id)
      and (old db.groups).rows_with(it => it.name, saved.name_key()).size() == 0
  }

  claim if succeeds {
    every key: (Text, Text, Text) { adds_no_clash(old db, db, key) }
  }

  claim tx.user_id == old tx.user_id and tx.role == old tx.role

  access.permit(user, :examine)
  _ = access.box(db, box_id)
  id = tx.new_id()
  group = Group { box_id, finds: report.finds, first: sign(tx, report.dating, latest_year_field) }
  check_description(db, id, group, description_field)
  db.groups.insert(id, group)
  id
}

// Lets a specialist put right their own report.
export mutation correct(
  user: User,
  edit db: State,
  edit tx: Tx,
  id: Text,
  change: Edit<Report>,
) -> Report {
  var group = access.group(db, user, id, :correct)
  Report { finds, dating } = change.over(Report { finds: group.finds, dating: group.first.dating })
  if dating != group.first.dating { group.first = sign(tx, dating, latest_year_field) }
  if finds != group.finds { group = Group { ..group, finds, amended_by: none } }
  check_description(db, id, group, description_field)
  db.groups.put(id, group)
  Report { finds, dating }
}

// Lets a curator put right what a group is and how many it has, but not its dates.
export mutation amend(user: User, edit db: State, id: Text, change: Edit<Finds>) -> Finds {
  saved = access.group(db, user, id, :amend)
  finds = change.over(saved.finds)
  if finds == saved.finds { return finds }
  group = Group { ..saved, finds, amended_by: user.id }
  check_description(db, id, group, "description")
  db.groups.put(id, group)
  finds
}

export mutation remove(user: User, edit db: State, seen: Seen<GroupRecord>) {
  id = seen.value.summary.id
  seen.check_unchanged(GroupRecord(db, id, access.group(db, user, id, :remove)))
  db.groups.remove(id)
  remove_proposals(edit db, id)
}

fn remove_proposals(edit db: State, group_id: Str) {
  for id in db.proposals.all_with_key(it => it.group, group_id).keys() {
    invariant every key: Text {
      identical(db.proposals.row(key), (old db.proposals).row(key))
        or (db.proposals.row(key) is none and (old db.proposals).row(key)?.group_id == group_id)
    }

    db.proposals.remove(id)
  }

  // The prover can't tell that the loop reached them all, so that's checked here.
  if db.proposals.count_by(it => it.group, group_id) > 0 { panic("a dating was left behind") }
}

pub const year_to_come = "That year hasn't come yet. Did you mean BC?"

pub fn is_to_come(year: Year, now: Moment) -> Bool { year.number > time.date(now).year }

// Puts a dating in the caller's name. `latest_field` is where the form shows a refusal.
pub fn sign(tx: Tx, dating: Dating, latest_field: Str) -> SignedDating {
  if is_to_come(dating.range.latest, tx.now) {
    fail calls.invalid(year_to_come, field: latest_field)
  }

  SignedDating { author_id: tx.user_id, at: tx.now, dating }
}

fn check_description(db: State, id: Str, group: Group, field: Str) {
  saved = db.groups.get(id)
  check_is_not_blank(group.finds.description, saved?.finds.description, field)

  // Two specialists who examine the same box might otherwise have the same objects counted twice.
  key = group.name_key()
  if saved?.name_key() != key and db.groups.count_by(it => it.name, key) > 0 {
    fail calls.invalid(
      "This box already has that group. To date it differently, offer a second dating. If these are other objects, describe them differently."
    )
  }
}

// ## For proofs

pub spec fn is_fresh_report(db: State, group: Group, reporter_id: Str) -> Bool {
  group.first.author_id == reporter_id
    and group.accepted is none
    and group.amended_by is none
    and db.boxes.has(group.box_id)
}

// Whether a name has as many groups as it had, or had none and now has one.
pub spec fn adds_no_clash(before: State, after: State, key: (Text, Text, Text)) -> Bool {
  was = before.groups.rows_with(it => it.name, key).size()
  now = after.groups.rows_with(it => it.name, key).size()
  now == was or (was == 0 and now <= 1)
}
