// Plays generated work on the real server and on a plain model that's written from NOTES.md, and
// compares them after each step. The model calls none of the server's code.
import calls { Edit, Seen }
import random
import server/scenarios { TestClient, kill, start }
import ../share/finds { Dating, Finds, Material, Report }
import ../share/years { DateRange, Span, between }
import ./batch { Batch }
import ./excavations
import ./groups { GroupRecord, GroupSummary }
import ./main { play }
import ./people
import ./proposals { DecisionBasis, Standing }
import ./roles { Role }
import ./selection { Selection }
import ./timeline { Chosen, ShownBar, Totals, VagueBox }
import ./waiting
import ./support/records { add_box, add_excavation, groups_in, offered_in }
import ./support/users { invited, signed_in }

with scenarios

data Person { client: TestClient, id: Text, role: Role }
data Crate { id: Text, dig: Text, region: Text }

// `offered_at` is the number of its step.
data Second {
  id: Text,
  author: Text,
  range: DateRange,
  offered_at: Int,
  standing: Standing = :waiting,
}

data Lot {
  id: Text,
  crate: Crate,
  reporter: Text,
  finds: Finds,
  first: DateRange,
  seconds: List<Second> = [],
}

// A question that a curator has open, and the waiting datings and their groups when it was shown.
data Asked { batch: Batch, about: List<(Text, GroupSummary)> }

data Model { people: List<Person>, crates: List<Crate>, lots: List<Lot> = [], asked: Asked? = none }

// Each length divides a million, so every figure can be compared exactly.
const ranges = [
  between(-1, 1),
  between(-25, 25),
  between(1, 100),
  between(-50, 75),
  between(31, 230),
  between(-100, 150),
  between(-200, 200),
  between(301, 350),
]

fn pick<T: Copy + Owned>(edit dice: random.Rng, choices: [T]) -> T {
  copy choices[dice.below(choices.size)]
}

fn Lot.range(self) -> DateRange {
  @seconds.first_where(it => it.standing is :accepted)?.range else @first
}

fn Lot.summary(self) -> GroupSummary { GroupSummary { id: @id, finds: @finds, range: @range() } }

fn Lot.record(self) -> GroupRecord {
  GroupRecord {
    summary: @summary(),
    first: Dating { range: @first },
    waiting_ids: @seconds.filter(it => it.standing is :waiting).map(it => it.id),
    decided: @seconds.count(it => it.standing is not :waiting),
  }
}

fn Lot.report(self) -> Report { Report { finds: @finds, dating: Dating { range: @first } } }

fn Lot.is_in_hands_of(self, person: Person) -> Bool {
  person.role is :specialist and person.id == @reporter and @seconds.is_empty()
}

// ## The work

type Step =
  | report
  | correct
  | amend
  | remove
  | offer
  | withdraw
  | decide
  | ask
  | confirm
  | change_role
  | crash

// The steps that build up a history come more often than those that tear it down.
const steps: List<Step> =
  Step.all + [:report, :report, :offer, :offer, :offer, :offer, :offer, :decide, :decide]

// Has everyone who may not do something try it, and then returns someone who may.
fn turn_away(
  edit dice: random.Rng,
  people: [Person],
  may: fn(Person) -> Bool,
  send: fn(TestClient) fails calls.CallError,
) -> Person? {
  for person in people {
    if not may(person) { expect send(person.client) fails e and e.kind is :forbidden }
  }

  allowed = people.filter(person => may(person))
  if allowed.is_empty() { none } else { pick(edit dice, allowed) }
}

fn Model.take_step(edit self, edit dice: random.Rng, number: Int) {
  step = pick(edit dice, steps)
  range = pick(edit dice, ranges)
  finds = Finds {
    description: "Lot {number}",
    material: pick(edit dice, [Material.pottery, :coins]),
    count: pick(edit dice, [1, 7, 60, 100_000]),
  }

  if step is :crash {
    kill()
    start([])
  } else if step is :change_role {
    // The first curator stays one, and so do the first two specialists.
    edit person = @people[3]
    person.role = pick(edit dice, Role.all)
    @people[0].client.send(Server.people.set_role(person.id, person.role))
  } else if step is :ask | :confirm {
    if @asked.take() is some(open) { @confirm(edit dice, open) }
    if step is :ask { @ask(edit dice) }
  } else if step is :report or @lots.is_empty() {
    crate = pick(edit dice, @crates)
    call = Server.groups.add(crate.id, Report { finds, dating: Dating { range } })
    person = turn_away(
      edit dice,
      @people,
      it => it.role is :specialist,
      it => { _ = it.send(call) },
    ) else return
    @lots.push(Lot {
      id: person.client.send(call),
      crate,
      reporter: person.id,
      finds,
      first: range,
    })
  } else {
    at = dice.below(@lots.size)
    match step {
      :correct => @lots[at].correct(edit dice, @people, finds, range)
      :amend => @lots[at].amend(edit dice, @people, finds)
      :remove => if @lots[at].remove(edit dice, @people) { _ = @lots.remove(at) }
      :offer => @lots[at].offer(edit dice, @people, range, number)
      :withdraw => @lots[at].withdraw(edit dice, @people)
      else => @lots[at].decide(edit dice, @people)
    }
  }
}

fn Lot.correct(edit self, edit dice: random.Rng, people: [Person], finds: Finds, range: DateRange) {
  call = Server.groups.correct(@id, Edit.of(@report(), Report { finds, dating: Dating { range } }))
  person =
    turn_away(edit dice, people, it => @is_in_hands_of(it), it => { _ = it.send(call) }) else return
  _ = person.client.send(call)
  @finds = finds
  @first = range
}

fn Lot.amend(edit self, edit dice: random.Rng, people: [Person], finds: Finds) {
  call = Server.groups.amend(@id, Edit.of(@finds, finds))
  person =
    turn_away(edit dice, people, it => it.role is :curator, it => { _ = it.send(call) }) else return
  _ = person.client.send(call)
  @finds = finds
}

fn Lot.remove(self, edit dice: random.Rng, people: [Person]) -> Bool {
  call = Server.groups.remove(Seen.of(@record()))
  person = turn_away(
    edit dice,
    people,
    it => it.role is :curator or @is_in_hands_of(it),
    it => it.send(call),
  ) else return false
  person.client.send(call)
  true
}

fn Lot.may_be_redated_by(self, person: Person) -> Bool {
  has_one_waiting = @seconds.any(it => it.author == person.id and it.standing is :waiting)
  person.role is :specialist and not @is_in_hands_of(person) and not has_one_waiting
}

fn Lot.offer(edit self, edit dice: random.Rng, people: [Person], range: DateRange, number: Int) {
  call = Server.proposals.offer(Seen.of(@summary()), Dating { range, reason: "Rim form" })
  person = turn_away(edit dice, people, it => @may_be_redated_by(it), it => { _ = it.send(call) })
    else return
  if range == @range() {
    expect person.client.send(call) fails e and e.kind is :invalid
  } else {
    @seconds.push(Second {
      id: person.client.send(call),
      author: person.id,
      range,
      offered_at: number,
    })
  }
}

fn Lot.withdraw(edit self, edit dice: random.Rng, people: [Person]) {
  if @seconds.is_empty() { return }
  second = pick(edit dice, @seconds)
  call = Server.proposals.withdraw(second.id)
  person = turn_away(
    edit dice,
    people,
    it => second.standing is :waiting and it.id == second.author,
    it => it.send(call),
  ) else return
  person.client.send(call)
  @seconds.retain(it => it.id != second.id)
}

fn Lot.decide(edit self, edit dice: random.Rng, people: [Person]) {
  if @seconds.is_empty() { return }
  (second, is_accepted) = (pick(edit dice, @seconds), pick(edit dice, [true, true, false]))
  call = Server.proposals.decide(
    Seen.of(DecisionBasis { id: second.id, group: @summary() }),
    is_accepted,
    "",
  )
  person = turn_away(
    edit dice,
    people,
    it => second.standing is :waiting and it.role is :curator and it.id != second.author,
    it => it.send(call),
  ) else return
  person.client.send(call)
  @settle(second.id, is_accepted)
}

fn Lot.settle(edit self, id: Str, is_accepted: Bool) {
  for edit it in @seconds {
    if is_accepted and it.standing is :accepted { it.standing = :replaced }
    if it.id == id {
      it.standing = if is_accepted { :accepted } else { :declined }
    }
  }
}

fn Model.waiting_by(self, author: Str) -> List<(Text, GroupSummary)> {
  @lots.flat_map(lot => {
    own = lot.seconds.filter(it => it.author == author and it.standing is :waiting)
    own.map(it => (it.id, lot.summary()))
  })
}

fn Person.may_decide_for(self, author: Str) -> Bool { @role is :curator and @id != author }

fn Model.ask(edit self, edit dice: random.Rng) {
  author = pick(edit dice, @people[1..]).id
  (call, about) = (Server.batch.ask(author), @waiting_by(author))
  person = turn_away(
    edit dice,
    @people,
    it => it.may_decide_for(author),
    it => { _ = it.send(call) },
  ) else return
  shown = person.client.send(call)
  expect (shown is none) == about.is_empty()
  batch = shown else return
  expect (batch.datings, batch.objects) == (about.size, about.sum(it => it.1.finds.count))
  @asked = Asked { batch, about }
}

fn Model.confirm(edit self, edit dice: random.Rng, open: Asked) {
  (author, is_accepted) = (open.batch.author_id, pick(edit dice, [true, true, false]))
  call = Server.batch.decide(author, open.batch.fingerprint, is_accepted, "")
  person = turn_away(
    edit dice,
    @people,
    it => it.may_decide_for(author),
    it => { _ = it.send(call) },
  ) else return
  if @waiting_by(author) != open.about {
    expect person.client.send(call) fails e and e.code == "batch_changed"
    return
  }

  expect person.client.send(call) == open.about.size
  for (id, group) in open.about {
    for edit lot in @lots {
      if lot.id == group.id { lot.settle(id, is_accepted) }
    }
  }
}

// ## What everyone should then see

fn Model.check_waiting(self, viewer: Person) {
  all = @lots
    .flat_map(lot => lot.seconds.filter(it => it.standing is :waiting))
    .sorted_by(it => it.offered_at)
  expect viewer.client.send(Server.waiting.page(none, 1)).datings.map(it => it.question.id)
    == all.map(it => it.id)
  listed = viewer.client.send(Server.waiting.authors())
  expect listed.size == @people.count(person => all.any(it => it.author == person.id))
  for author in listed {
    own = all.filter(it => it.author == author.id).map(it => it.id)
    expect (author.datings, author.may_decide) == (own.size, viewer.may_decide_for(author.id))
    expect viewer.client.send(Server.waiting.page(author.id, 1)).datings.map(it => it.question.id)
      == own
  }
}

fn Model.check_records(self, viewer: Person) {
  for crate in @crates {
    lots = @lots.filter(lot => lot.crate == crate)
    shown = groups_in(viewer.client, crate.id)
    expect shown.map(it => (it.summary, it.first.dating.range, it.may_correct, it.may_redate))
      == lots.map(
        it => (it.summary(), it.first, it.is_in_hands_of(viewer), it.may_be_redated_by(viewer))
      )

    offered = offered_in(viewer.client, crate.id)
    expect offered.map(it => (it.question.id, it.offered.dating.range, it.standing))
      == lots.flat_map(lot => lot.seconds.map(it => (it.id, it.range, it.standing)))
  }

  for row in viewer.client.send(Server.excavations.list()) {
    expect row.objects == @lots.filter(it => it.crate.dig == row.id).sum(it => it.finds.count)
  }

  expect viewer.client.send(Server.proposals.waiting_count())
    == @lots.sum(lot => lot.seconds.count(it => it.standing is :waiting))
}

// The half century of each year in which its objects may have been made.
fn Lot.periods_by_year(self) -> List<Int> {
  var periods = List<Int>()
  for year in @range().earliest.number..=@range().latest.number {
    if year > 0 { periods.push((year - 1) / 50) }
    if year < 0 { periods.push(-1 - (-year - 1) / 50) }
  }

  periods
}

// In millionths of an object.
fn Lot.share(self, period: Int) -> Int {
  periods = @periods_by_year()
  periods.count(it => it == period) * @finds.count * 1_000_000 / periods.size
}

fn Lot.share_of(self, bars: [ShownBar]) -> Int { bars.sum(bar => @share(bar.period)) }

// Each year after the earliest counts toward the limit.
fn Lot.is_vague(self, wanted: Selection) -> Bool {
  @periods_by_year()[1..].size > wanted.tight_years
}

fn plain_bars(lots: [Lot], wanted: Selection) -> List<ShownBar> {
  reached = lots.flat_map(lot => lot.periods_by_year())
  var bars = List<ShownBar>()
  for period in (reached.min() else 0)..=(reached.max() else -1) {
    total = lots.sum(lot => lot.share(period))
    vague = lots.filter(lot => lot.is_vague(wanted)).sum(lot => lot.share(period))
    bars.push(ShownBar { period, tight: total - vague, vague, total })
  }

  bars
}

// The picked bars that the chart has, or else the earliest run of the tallest.
fn plain_choice(bars: [ShownBar], picked: Span?) -> List<ShownBar> {
  kept = bars.filter(bar => picked is some(span) and span.first <= bar.period <= span.last)
  if not kept.is_empty() { return kept }
  var peak = List<ShownBar>()
  for bar in bars {
    if bars.all(it => it.total <= bar.total) {
      peak.push(bar)
    } else if not peak.is_empty() {
      break
    }
  }

  peak
}

fn Model.check_timeline(self, viewer: Person, wanted: Selection, picked: Span?) {
  crates = @crates.filter(it => {
    ["", it.region].has(wanted.region) and ["", it.dig].has(wanted.excavation_id)
  })

  lots = @lots.filter(
    it => crates.has(it.crate) and (wanted.material else it.finds.material) == it.finds.material
  )
  shown = viewer.client.send(Server.timeline.show(wanted, picked))
  expect shown.totals == Totals {
    objects: lots.sum(it => it.finds.count),
    tight_objects: lots.filter(it => not it.is_vague(wanted)).sum(it => it.finds.count),
    groups: lots.size,
    boxes: crates.size,
    examined_boxes: crates.count(crate => @lots.any(it => it.crate == crate)),
  }

  bars = plain_bars(lots, wanted)
  expect shown.bars == bars
  chosen = plain_choice(bars, picked)
  expect shown.chosen == chosen.first().map(first => Chosen {
    span: Span { first: first.period, last: chosen[chosen.size - 1].period },
    vague: chosen.sum(bar => bar.vague),
    total: chosen.sum(bar => bar.total),
  })

  causes = lots.filter(it => it.is_vague(wanted) and it.share_of(chosen) > 0)
  expect shown.vague_boxes.sum(box => box.vague) == chosen.sum(bar => bar.vague)
  expect shown.vague_boxes.size == crates.count(crate => causes.any(it => it.crate == crate))
  expect shown.vague_boxes == shown.vague_boxes.sorted_by(box => -box.vague)
  for box in shown.vague_boxes {
    check_row(box, causes.filter(it => it.crate.id == box.id), chosen)
  }
}

fn check_row(box: VagueBox, causes: [Lot], chosen: [ShownBar]) {
  named = causes.first_where(it => box.main_cause.starts_with("{it.finds.description} ("))
  expect named?.share_of(chosen) == causes.map(it => it.share_of(chosen)).max()
  expect box.vague == causes.sum(it => it.share_of(chosen))
  expect box.has_waiting == causes.any(lot => lot.seconds.any(it => it.standing is :waiting))
}

fn new_model() -> Model {
  curator = signed_in("curator")
  var people: List<Person> = [Person { client: curator, id: "", role: :curator }]
  var crates = List<Crate>()
  for name in ["ann", "bo", "cy"] {
    (client, id) = invited(name, :specialist)
    people.push(Person { client, id, role: :specialist })
  }

  for i, region in ["Kent", "Kent", "Essex"] {
    dig = add_excavation(curator, "Dig {i}", "D{i}", region)
    for label in ["1", "2"][..if i == 0 { 2 } else { 1 }] {
      crates.push(Crate { id: add_box(curator, dig, label), dig, region })
    }
  }

  Model { people, crates }
}

test "the server agrees with a plain model of the archive" (seed: u32) {
  set_time_limit(5m)
  play(() => {
    var model = new_model(), dice = random.new(seed)
    for number in 0..60 {
      model.take_step(edit dice, number)
      viewer = pick(edit dice, model.people)
      model.check_records(viewer)
      model.check_waiting(viewer)
      model.check_timeline(viewer, Selection {}, none)
      wanted = Selection {
        region: pick(edit dice, ["", "", "Kent", "Essex"]),
        excavation_id: pick(edit dice, ["", "", model.crates[0].dig]),
        material: pick(edit dice, [none, some(Material.pottery), some(Material.coins)]),
        tight_years: pick(edit dice, [48, 49, 50, 98, 99, 100, 200]),
      }

      first = dice.below(14) - 6
      last = first + pick(edit dice, [0, 0, 1, 3, 12])
      model.check_timeline(viewer, wanted, Span { first, last })
    }
  })
}
