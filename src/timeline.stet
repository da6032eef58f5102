// The chart, its peaks, and the boxes that make the chosen half centuries vague.
import fields
import server/backend { User }
import ../share/amounts { Amount, one_object }
import ../share/years { DateRange, Period, Span, years_of }
import ./peaks
import ./selection {
  SelectedBox, SelectedGroup, Selection, all_evidence, selected_boxes, wanted_evidence,
  wanted_groups, wanted_in_box,
}
import ./spread { Bar, Evidence, parts_per_object }
import ./state { State }

pub data ShownBar { key period: Period, tight: Amount, vague: Amount, total: Amount }
pub data Peak { range: DateRange, height: Amount }

// The chosen half centuries, and what their bars add up to.
pub data Chosen { span: Span, vague: Amount, total: Amount }

// `vague` is what the box adds to the vague part of the chosen bars, and `main_cause` describes the
// group that adds the most of that.
pub data VagueBox { key id: Text, name: Text, vague: Amount, main_cause: Text, has_waiting: Bool }

pub VagueBox is fields.Fields

pub data Totals { objects: Int, tight_objects: Int, groups: Int, boxes: Int, examined_boxes: Int }

// `chosen` is only none if there are no bars. `is_tie` says that the first two peaks are level.
pub data Timeline {
  totals: Totals,
  bars: List<ShownBar>,
  peaks: List<Peak>,
  is_tie: Bool,
  chosen: Chosen?,
  vague_boxes: List<VagueBox>,
}

const most_peaks = 4

// Chooses those of the `picked` half centuries that are in the chart, or else the first peak.
export query show(_: User, db: State, wanted: Selection, picked: Span?) -> Timeline {
  timeline_of(db, wanted, picked)
}

fn timeline_of(db: State, wanted: Selection, picked: Span?) -> Timeline {
  spec saved = wanted_evidence(db, wanted)
  spec limit = wanted.tight_years

  // Each bar is what the saved groups put into its half century, and none of theirs is missing.
  claim every bar in result.bars { bar.shows(saved, limit) }
  claim every i in 0..result.bars.size { result.bars[i].period == result.bars[0].period + i }
  claim every group in saved {
    result.bars.first() is some(first)
      and first.period <= group.range.earliest.period()
      and group.range.latest.period() < first.period + result.bars.size
  }

  claim result.totals.groups == saved.size
  claim result.totals.objects == saved.sum(group => group.count)
  claim result.totals.tight_objects
    == saved.sum(group => if group.range.years() - 1 <= limit { group.count } else { 0 })

  // The chosen bars are those that were picked, or the whole first peak if the chart has none.
  claim (result.chosen is none) == saved.is_empty()
  claim if result.chosen is some(chosen) {
    result.bars.any(it => it.period == chosen.span.first)
      and result.bars.any(it => it.period == chosen.span.last)
      and if picked is some(span) and result.bars.any(it => span.first <= it.period <= span.last) {
        every it in result.bars {
          (chosen.span.first <= it.period <= chosen.span.last)
            == (span.first <= it.period <= span.last)
        }
      } else {
        result.peaks.first()?.range.span() == chosen.span
      }
  }

  claim if result.chosen is some(chosen) { chosen.shows(saved, limit) }

  // Whichever bars are chosen, the first peak begins at the busiest.
  claim (result.peaks.first() is none) == saved.is_empty()
  claim if result.peaks.first() is some(top) {
    result.bars.any(it => it.period == top.range.earliest.period() and it.total == top.height)
      and result.bars.all(it => 1_000 * (it.total - top.height) < 1_000 + 4 * saved.size)
  }

  // The boxes that are listed are those that blur the chosen bars, and make up all that's vague.
  claim if result.chosen is some(it) { is_ranking(result.vague_boxes, db, wanted, it.span) }
  claim if result.chosen is some(it) { is_whole(result.vague_boxes, db, wanted, it.span) }

  // Until something is picked, no vague find that may be from the first peak's years goes unlisted.
  claim if picked is none and result.peaks.first() is some(top) {
    every group in wanted_groups(db, wanted) {
      if blurs(group.evidence.range, top.range, limit) {
        result.vague_boxes.any(box => db.groups.row(group.id)?.box_id == box.id)
      }
    }
  }

  boxes = selected_boxes(db, wanted)
  evidence = all_evidence(boxes)
  proof spread.order_is_ignored(evidence, saved, limit)
  bars = spread.chart(evidence, wanted.tight_years)

  // Each group's share of a bar may be out by up to a part, in either direction.
  slack = 2 * evidence.size
  highest = peaks.highest(bars, slack, most: most_peaks)
  chosen = charted_part(picked, bars)
    else highest.first().map(peak => Span { first: peak.first, last: peak.last })

  Timeline {
    totals: totals(boxes, evidence, wanted.tight_years),
    bars: bars.map(shown),
    peaks: highest.map(peak => Peak {
      range: years_of(peak.first, peak.last),
      height: amount(peak.height),
    }),
    is_tie: highest is [first, second, ..] and (first.height - second.height).abs() <= slack,
    chosen: chosen.map(span => added_up(evidence, span, wanted.tight_years)),
    vague_boxes: chosen.map(span => vaguest(db, wanted, boxes, span)) else [],
  }
}

fn charted_part(picked: Span?, bars: [Bar]) -> Span? {
  claim (result is not none) == (picked is some(span) and bars.any(it => span.has(it.period)))
  claim if result is some(kept) and picked is some(span) {
    bars.any(it => it.period == kept.first)
      and bars.any(it => it.period == kept.last)
      and bars.all(it => kept.has(it.period) == span.has(it.period))
  }

  span = try picked
  periods = bars.map(bar => bar.period).filter(period => span.has(period))
  Span { first: try periods.min(), last: try periods.max() }
}

spec fn blurs(dating: DateRange, peak: DateRange, tight_years: Int) -> Bool {
  dating.years() - 1 > tight_years
    and dating.earliest.number <= peak.latest.number
    and peak.earliest.number <= dating.latest.number
}

// Whether an amount is a number of parts, to the nearest millionth of an object.
spec fn is_rounded(shown: Int, parts: Int) -> Bool { -500 <= parts - 1_000 * shown < 500 }

spec fn ShownBar.shows(self, groups: [Evidence], tight_years: Int) -> Bool {
  total = groups.sum(group => group.share(@period))
  vague = groups.sum(group => group.vague_share(@period, tight_years))
  is_rounded(@total, total) and is_rounded(@vague, vague) and is_rounded(@tight, total - vague)
}

spec fn Chosen.shows(self, groups: [Evidence], tight_years: Int) -> Bool {
  is_rounded(@total, groups.sum(group => group.share_in(@span)))
    and is_rounded(@vague, groups.sum(group => group.vague_share_in(@span, tight_years)))
}

fn amount(parts: i128) -> Amount {
  claim if parts >= 0 { is_rounded(result, parts) }

  step = parts_per_object / one_object
  Int((parts + step / 2) / step)
}

fn shown(bar: Bar) -> ShownBar {
  ShownBar {
    period: bar.period,
    tight: amount(bar.tight),
    vague: amount(bar.vague),
    total: amount(bar.total()),
  }
}

fn added_up(evidence: [Evidence], span: Span, tight_years: Int) -> Chosen {
  claim result.span == span and result.shows(evidence, tight_years)

  vague = evidence.filter(group => group.range.is_vague(tight_years))
  Chosen {
    span,
    vague: amount(vague.sum(group => i128(group.share_in(span)))),
    total: amount(evidence.sum(group => i128(group.share_in(span)))),
  }
}

fn totals(boxes: [SelectedBox], evidence: [Evidence], tight_years: Int) -> Totals {
  claim result.tight_objects
    == evidence.sum(group => if group.range.years() - 1 <= tight_years { group.count } else { 0 })

  tight = evidence.filter(group => not group.range.is_vague(tight_years))
  Totals {
    objects: evidence.sum(group => group.count),
    tight_objects: tight.sum(group => group.count),
    groups: evidence.size,
    boxes: boxes.size,
    examined_boxes: boxes.count(box => box.is_examined),
  }
}

// ## The boxes that blur the chosen half centuries

fn vaguest(db: State, wanted: Selection, boxes: [SelectedBox], span: Span) -> List<VagueBox> {
  proved require selection.are_as_saved(boxes, db, wanted)
  claim is_ranking(result, db, wanted, span)
  claim is_whole(result, db, wanted, span)

  limit = wanted.tight_years
  var found = List<VagueBox>()
  for done, box in boxes {
    invariant every it in found { boxes[..done].any(earlier => earlier.id == it.id) }
    invariant found.all_distinct(it => it.id)
    invariant every it in found {
      it.explains(db, wanted_in_box(db, wanted, it.id), span, limit)
    }

    invariant found.sum(it => vague_parts(wanted_in_box(db, wanted, it.id), span, limit))
      == vague_parts(selection.all_groups(boxes[..done]), span, limit)

    invariant every earlier in boxes[..done] {
      if earlier.groups.any(group => group.evidence.vague_share_in(span, limit) > 0) {
        found.any(it => it.id == earlier.id)
      }
    }

    row = vagueness(db, box, span, limit) else continue
    proof order_is_ignored(row, db, box.groups, wanted_in_box(db, wanted, box.id), span, limit)
    found.push(row)
  }

  proof selection.each_is_in_its_box(boxes, db, wanted)
  prove every group in wanted_groups(db, wanted) {
    if group.evidence.vague_share_in(span, limit) > 0 {
      found.any(box => db.groups.row(group.id)?.box_id == box.id)
    }
  }

  found.sort_by(it => -it.vague)
  found
}

// Every box that blurs the span is listed once, the vaguest first, and no other is.
spec fn is_ranking(listed: [VagueBox], db: State, wanted: Selection, span: Span) -> Bool {
  limit = wanted.tight_years
  is_complete = every group in wanted_groups(db, wanted) {
    if group.evidence.vague_share_in(span, limit) > 0 {
      listed.any(box => db.groups.row(group.id)?.box_id == box.id)
    }
  }

  is_complete
    and listed.all_distinct(box => box.id)
    and listed.all(box => box.explains(db, wanted_in_box(db, wanted, box.id), span, limit))
    and every i in 1..listed.size { listed[i - 1].vague >= listed[i].vague }
}

// Whether these boxes' vague parts add up to those of the whole selection, before any rounding.
spec fn is_whole(listed: [VagueBox], db: State, wanted: Selection, span: Span) -> Bool {
  listed.sum(box => vague_parts(wanted_in_box(db, wanted, box.id), span, wanted.tight_years))
    == wanted_evidence(db, wanted).sum(group => group.vague_share_in(span, wanted.tight_years))
}

spec fn vague_parts(groups: [SelectedGroup], span: Span, tight_years: Int) -> Int {
  groups.sum(group => group.evidence.vague_share_in(span, tight_years))
}

// Whether a box's row says what these groups add to the vague part of a span.
spec fn VagueBox.explains(
  self,
  db: State,
  groups: [SelectedGroup],
  span: Span,
  tight_years: Int,
) -> Bool {
  adds_up = is_rounded(@vague, vague_parts(groups, span, tight_years))
  names_largest = any cause in groups {
    most = cause.evidence.vague_share_in(span, tight_years)
    most > 0
      and @main_cause == describe(cause)
      and every other in groups { other.evidence.vague_share_in(span, tight_years) <= most }
  }

  is_waiting = any group in groups {
    group.evidence.vague_share_in(span, tight_years) > 0 and is_awaiting_decision(db, group.id)
  }

  adds_up and names_largest and @has_waiting == is_waiting
}

proof fn order_is_ignored(
  row: VagueBox,
  db: State,
  a: [SelectedGroup],
  b: [SelectedGroup],
  span: Span,
  tight_years: Int,
) {
  require is_permutation(a, b), row.explains(db, a, span, tight_years)
  claim row.explains(db, b, span, tight_years)
}

spec fn is_awaiting_decision(db: State, group_id: Str) -> Bool {
  any id: Text {
    db.proposals.row(id) is some(it) and it.group_id == group_id and it.decision is none
  }
}

// Returns none for a box that adds nothing vague to the span.
fn vagueness(db: State, box: SelectedBox, span: Span, tight_years: Int) -> VagueBox? {
  claim (result is not none)
    == box.groups.any(group => group.evidence.vague_share_in(span, tight_years) > 0)
  claim if result is some(it) {
    it.id == box.id and it.explains(db, box.groups, span, tight_years)
  }

  causes = box.groups.filter(
    group => group.evidence.range.is_vague(tight_years) and group.evidence.share_in(span) > 0
  )
  worst = try causes.max_by(group => group.evidence.share_in(span))
  VagueBox {
    id: box.id,
    name: box.name,
    vague: amount(causes.sum(group => i128(group.evidence.share_in(span)))),
    main_cause: describe(worst),
    has_waiting: causes.any(group => has_waiting_dating(db, group.id)),
  }
}

fn describe(group: SelectedGroup) -> Text {
  Evidence { count, range } = group.evidence
  "{group.description} ({count.with_commas()}), {range.label()}"
}

fn has_waiting_dating(db: State, group_id: Str) -> Bool {
  claim result == is_awaiting_decision(db, group_id)

  db.proposals.all_with_key(it => it.group, group_id).values().any(it => it.decision is none)
}
