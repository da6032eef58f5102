// The chart, its peaks, and the boxes that make a chosen half century vague.
import fields
import server/backend { User }
import ../share/amounts { Amount, one_object }
import ../share/years { DateRange, Period, years_of }
import ./peaks
import ./selection { SelectedBox, Selection, all_evidence, selected_boxes, wanted_evidence }
import ./spread { Bar, Evidence, parts_per_object }
import ./state { State }

pub data ShownBar { key period: Period, tight: Amount, vague: Amount, total: Amount }
pub data Peak { range: DateRange, height: Amount }

// `vague` is what the box adds to the vague part of the chosen bar, and `main_cause` describes the
// group that adds the most of that.
pub data VagueBox { key id: Text, name: Text, vague: Amount, main_cause: Text, has_waiting: Bool }

pub VagueBox is fields.Fields

pub data Totals { objects: Int, tight_objects: Int, groups: Int, boxes: Int, examined_boxes: Int }

// `chosen` is only none if there are no bars.
pub data Timeline {
  totals: Totals,
  bars: List<ShownBar>,
  peaks: List<Peak>,
  chosen: ShownBar?,
  vague_boxes: List<VagueBox>,
}

const most_peaks = 4

// If `period` is none, or isn't in the chart, the busiest half century is chosen.
export query show(_: User, db: State, wanted: Selection, period: Period?) -> Timeline {
  timeline_of(db, wanted, period)
}

fn timeline_of(db: State, wanted: Selection, period: Period?) -> Timeline {
  spec saved = wanted_evidence(db, wanted)
  spec limit = wanted.tight_years

  // Each bar is what the saved groups put into its half century, and none of theirs is missing.
  claim every bar in result.bars { bar.shows(saved, limit) }
  claim every i in 0..result.bars.size { result.bars[i].period == result.bars[0].period + i }
  claim every group in saved {
    result.bars.first() is some(first)
      and first.period <= group.range.earliest.period()
      and group.range.latest.period() < first.period + result.bars.size
  }

  claim result.totals.groups == saved.size
  claim result.totals.objects == saved.sum(group => group.count)
  claim result.totals.tight_objects
    == saved.sum(group => if group.range.years() <= limit { group.count } else { 0 })

  boxes = selected_boxes(db, wanted)
  evidence = all_evidence(boxes)
  proof spread.order_is_ignored(evidence, saved, limit)
  bars = spread.chart(evidence, wanted.tight_years)

  // Each group's share of a bar may be out by up to a part, in either direction.
  highest = peaks.highest(bars, slack: 2 * evidence.size, most: most_peaks)
  chosen = bars.first_where(bar => period == bar.period)
    else bars.first_where(bar => highest.first()?.first == bar.period)

  Timeline {
    totals: totals(boxes, evidence, wanted.tight_years),
    bars: bars.map(shown),
    peaks: highest.map(peak => Peak {
      range: years_of(peak.first, peak.last),
      height: amount(peak.height),
    }),
    chosen: chosen.map(bar => shown(bar)),
    vague_boxes: chosen.map(bar => vaguest(db, boxes, bar.period, wanted.tight_years)) else [],
  }
}

// Whether an amount is a number of parts, to the nearest millionth of an object.
spec fn is_rounded(shown: Int, parts: Int) -> Bool { -500 <= parts - 1_000 * shown < 500 }

spec fn ShownBar.shows(self, groups: [Evidence], tight_years: Int) -> Bool {
  total = groups.sum(group => group.share(@period))
  vague = groups.sum(group => group.vague_share(@period, tight_years))
  is_rounded(@total, total) and is_rounded(@vague, vague) and is_rounded(@tight, total - vague)
}

fn amount(parts: Int) -> Amount {
  claim if parts >= 0 { is_rounded(result, parts) }

  step = parts_per_object / one_object
  (parts + step / 2) / step
}

fn shown(bar: Bar) -> ShownBar {
  ShownBar {
    period: bar.period,
    tight: amount(bar.tight),
    vague: amount(bar.vague),
    total: amount(bar.total()),
  }
}

fn totals(boxes: [SelectedBox], evidence: [Evidence], tight_years: Int) -> Totals {
  claim result.tight_objects
    == evidence.sum(group => if group.range.years() <= tight_years { group.count } else { 0 })

  tight = evidence.filter(group => not group.range.is_vague(tight_years))
  Totals {
    objects: evidence.sum(group => group.count),
    tight_objects: tight.sum(group => group.count),
    groups: evidence.size,
    boxes: boxes.size,
    examined_boxes: boxes.count(box => box.is_examined),
  }
}

fn vaguest(db: State, boxes: [SelectedBox], period: Period, tight_years: Int) -> List<VagueBox> {
  boxes.filter_map(box => vagueness(db, box, period, tight_years)).sorted_by(box => -box.vague)
}

// Returns none for a box that adds nothing vague to the period.
fn vagueness(db: State, box: SelectedBox, period: Period, tight_years: Int) -> VagueBox? {
  causes = box.groups.filter(
    group => group.evidence.range.is_vague(tight_years) and group.evidence.share(period) > 0
  )
  worst = try causes.max_by(group => group.evidence.share(period))
  Evidence { count, range } = worst.evidence
  VagueBox {
    id: box.id,
    name: box.name,
    vague: amount(causes.sum(group => group.evidence.share(period))),
    main_cause: "{worst.description} ({count.with_commas()}), {range.label()}",
    has_waiting: causes.any(group => has_waiting_dating(db, group.id)),
  }
}

fn has_waiting_dating(db: State, group_id: Str) -> Bool {
  db.proposals.all_with_key(it => it.group, group_id).values().any(it => it.decision is none)
}
