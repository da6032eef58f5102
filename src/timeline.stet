// The chart, its peaks, and the boxes that make a chosen half century vague.
import fields
import server/backend { User }
import ../share/amounts { Amount, one_object }
import ../share/years { DateRange, Period, years_of }
import ./peaks
import ./selection {
  SelectedBox, SelectedGroup, Selection, all_evidence, selected_boxes, wanted_evidence,
  wanted_groups, wanted_in_box,
}
import ./spread { Bar, Evidence, parts_per_object }
import ./state { State }

pub data ShownBar { key period: Period, tight: Amount, vague: Amount, total: Amount }
pub data Peak { range: DateRange, height: Amount }

// `vague` is what the box adds to the vague part of the chosen bar, and `main_cause` describes the
// group that adds the most of that.
pub data VagueBox { key id: Text, name: Text, vague: Amount, main_cause: Text, has_waiting: Bool }

pub VagueBox is fields.Fields

pub data Totals { objects: Int, tight_objects: Int, groups: Int, boxes: Int, examined_boxes: Int }

// `chosen` is only none if there are no bars. `is_tie` says that the first two peaks are level.
pub data Timeline {
  totals: Totals,
  bars: List<ShownBar>,
  peaks: List<Peak>,
  is_tie: Bool,
  chosen: ShownBar?,
  vague_boxes: List<VagueBox>,
}

const most_peaks = 4

// If `period` is none, or isn't in the chart, the busiest half century is chosen.
export query show(_: User, db: State, wanted: Selection, period: Period?) -> Timeline {
  timeline_of(db, wanted, period)
}

fn timeline_of(db: State, wanted: Selection, period: Period?) -> Timeline {
  spec saved = wanted_evidence(db, wanted)
  spec limit = wanted.tight_years

  // Each bar is what the saved groups put into its half century, and none of theirs is missing.
  claim every bar in result.bars { bar.shows(saved, limit) }
  claim every i in 0..result.bars.size { result.bars[i].period == result.bars[0].period + i }
  claim every group in saved {
    result.bars.first() is some(first)
      and first.period <= group.range.earliest.period()
      and group.range.latest.period() < first.period + result.bars.size
  }

  claim result.totals.groups == saved.size
  claim result.totals.objects == saved.sum(group => group.count)
  claim result.totals.tight_objects
    == saved.sum(group => if group.range.years() - 1 <= limit { group.count } else { 0 })

  // The chosen bar is the one that was asked for, or else the busiest, give or take rounding.
  claim (result.chosen is none) == saved.is_empty()
  claim if result.chosen is some(bar) {
    result.bars.has(bar)
      and if result.bars.any(it => period == it.period) {
        period == bar.period
      } else {
        result.peaks.first()?.range.earliest.period() == bar.period
          and result.peaks.first()?.height == bar.total
          and result.bars.all(it => 1_000 * (it.total - bar.total) < 1_000 + 4 * saved.size)
      }
  }

  // Whichever bar is chosen, the first peak begins at the busiest.
  claim (result.peaks.first() is none) == saved.is_empty()
  claim if result.peaks.first() is some(top) {
    result.bars.any(it => it.period == top.range.earliest.period() and it.total == top.height)
      and result.bars.all(it => 1_000 * (it.total - top.height) < 1_000 + 4 * saved.size)
  }

  // The boxes that are listed are those that blur it.
  claim if result.chosen is some(bar) { is_ranking(result.vague_boxes, db, wanted, bar.period) }

  // Until something is picked, no vague find that may be from the first peak's years goes unlisted.
  claim if period is none and result.peaks.first() is some(top) {
    every group in wanted_groups(db, wanted) {
      if blurs(group.evidence.range, top.range, limit) {
        result.vague_boxes.any(box => db.groups.row(group.id)?.box_id == box.id)
      }
    }
  }

  boxes = selected_boxes(db, wanted)
  evidence = all_evidence(boxes)
  proof spread.order_is_ignored(evidence, saved, limit)
  bars = spread.chart(evidence, wanted.tight_years)

  // Each group's share of a bar may be out by up to a part, in either direction.
  slack = 2 * evidence.size
  highest = peaks.highest(bars, slack, most: most_peaks)
  chosen = bars.first_where(bar => period == bar.period)
    else bars.first_where(bar => highest.first()?.first == bar.period)

  Timeline {
    totals: totals(boxes, evidence, wanted.tight_years),
    bars: bars.map(shown),
    peaks: highest.map(peak => Peak {
      range: years_of(peak.first, peak.last),
      height: amount(peak.height),
    }),
    is_tie: highest is [first, second, ..] and (first.height - second.height).abs() <= slack,
    chosen: chosen.map(bar => shown(bar)),
    vague_boxes: chosen.map(bar => vaguest(db, wanted, boxes, bar.period)) else [],
  }
}

spec fn blurs(dating: DateRange, peak: DateRange, tight_years: Int) -> Bool {
  dating.years() - 1 > tight_years
    and dating.earliest.number <= peak.latest.number
    and peak.earliest.number <= dating.latest.number
}

// Whether an amount is a number of parts, to the nearest millionth of an object.
spec fn is_rounded(shown: Int, parts: Int) -> Bool { -500 <= parts - 1_000 * shown < 500 }

spec fn ShownBar.shows(self, groups: [Evidence], tight_years: Int) -> Bool {
  total = groups.sum(group => group.share(@period))
  vague = groups.sum(group => group.vague_share(@period, tight_years))
  is_rounded(@total, total) and is_rounded(@vague, vague) and is_rounded(@tight, total - vague)
}

fn amount(parts: i128) -> Amount {
  claim if parts >= 0 { is_rounded(result, parts) }

  step = parts_per_object / one_object
  Int((parts + step / 2) / step)
}

fn shown(bar: Bar) -> ShownBar {
  ShownBar {
    period: bar.period,
    tight: amount(bar.tight),
    vague: amount(bar.vague),
    total: amount(bar.total()),
  }
}

fn totals(boxes: [SelectedBox], evidence: [Evidence], tight_years: Int) -> Totals {
  claim result.tight_objects
    == evidence.sum(group => if group.range.years() - 1 <= tight_years { group.count } else { 0 })

  tight = evidence.filter(group => not group.range.is_vague(tight_years))
  Totals {
    objects: evidence.sum(group => group.count),
    tight_objects: tight.sum(group => group.count),
    groups: evidence.size,
    boxes: boxes.size,
    examined_boxes: boxes.count(box => box.is_examined),
  }
}

// ## The boxes that blur a bar

fn vaguest(db: State, wanted: Selection, boxes: [SelectedBox], period: Period) -> List<VagueBox> {
  proved require selection.are_as_saved(boxes, db, wanted)
  claim is_ranking(result, db, wanted, period)

  limit = wanted.tight_years
  var found = List<VagueBox>()
  for done, box in boxes {
    invariant every it in found { boxes[..done].any(earlier => earlier.id == it.id) }
    invariant found.all_distinct(it => it.id)
    invariant every it in found {
      it.explains(db, wanted_in_box(db, wanted, it.id), period, limit)
    }

    invariant every earlier in boxes[..done] {
      if earlier.groups.any(group => group.evidence.vague_share(period, limit) > 0) {
        found.any(it => it.id == earlier.id)
      }
    }

    row = vagueness(db, box, period, limit) else continue
    proof order_is_ignored(row, db, box.groups, wanted_in_box(db, wanted, box.id), period, limit)
    found.push(row)
  }

  proof selection.each_is_in_its_box(boxes, db, wanted)
  prove every group in wanted_groups(db, wanted) {
    if group.evidence.vague_share(period, limit) > 0 {
      found.any(box => db.groups.row(group.id)?.box_id == box.id)
    }
  }

  found.sort_by(it => -it.vague)
  found
}

// Every box that blurs the bar is listed once, the vaguest first, and no other is.
spec fn is_ranking(listed: [VagueBox], db: State, wanted: Selection, period: Period) -> Bool {
  limit = wanted.tight_years
  is_complete = every group in wanted_groups(db, wanted) {
    if group.evidence.vague_share(period, limit) > 0 {
      listed.any(box => db.groups.row(group.id)?.box_id == box.id)
    }
  }

  is_complete
    and listed.all_distinct(box => box.id)
    and listed.all(box => box.explains(db, wanted_in_box(db, wanted, box.id), period, limit))
    and every i in 1..listed.size { listed[i - 1].vague >= listed[i].vague }
}

// Whether a box's row says what these groups add to the vague part of a bar.
spec fn VagueBox.explains(
  self,
  db: State,
  groups: [SelectedGroup],
  period: Period,
  tight_years: Int,
) -> Bool {
  adds_up = is_rounded(@vague, groups.sum(group => group.evidence.vague_share(period, tight_years)))
  names_largest = any cause in groups {
    most = cause.evidence.vague_share(period, tight_years)
    most > 0
      and @main_cause == describe(cause)
      and every other in groups { other.evidence.vague_share(period, tight_years) <= most }
  }

  is_waiting = any group in groups {
    group.evidence.vague_share(period, tight_years) > 0 and is_awaiting_decision(db, group.id)
  }

  adds_up and names_largest and @has_waiting == is_waiting
}

proof fn order_is_ignored(
  row: VagueBox,
  db: State,
  a: [SelectedGroup],
  b: [SelectedGroup],
  period: Period,
  tight_years: Int,
) {
  require is_permutation(a, b), row.explains(db, a, period, tight_years)
  claim row.explains(db, b, period, tight_years)
}

spec fn is_awaiting_decision(db: State, group_id: Str) -> Bool {
  any id: Text {
    db.proposals.row(id) is some(it) and it.group_id == group_id and it.decision is none
  }
}

// Returns none for a box that adds nothing vague to the period.
fn vagueness(db: State, box: SelectedBox, period: Period, tight_years: Int) -> VagueBox? {
  claim (result is not none)
    == box.groups.any(group => group.evidence.vague_share(period, tight_years) > 0)
  claim if result is some(it) {
    it.id == box.id and it.explains(db, box.groups, period, tight_years)
  }

  causes = box.groups.filter(
    group => group.evidence.range.is_vague(tight_years) and group.evidence.share(period) > 0
  )
  worst = try causes.max_by(group => group.evidence.share(period))
  VagueBox {
    id: box.id,
    name: box.name,
    vague: amount(causes.sum(group => i128(group.evidence.share(period)))),
    main_cause: describe(worst),
    has_waiting: causes.any(group => has_waiting_dating(db, group.id)),
  }
}

fn describe(group: SelectedGroup) -> Text {
  Evidence { count, range } = group.evidence
  "{group.description} ({count.with_commas()}), {range.label()}"
}

fn has_waiting_dating(db: State, group_id: Str) -> Bool {
  claim result == is_awaiting_decision(db, group_id)

  db.proposals.all_with_key(it => it.group, group_id).values().any(it => it.decision is none)
}
