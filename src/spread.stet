// Spreads groups of finds over time, which archaeologists call aoristic analysis.
//
// Objects are counted in whole parts, and not in floating point, so that rounding can move a part
// to the next half century but can never make or lose one.
import ../share/finds { Count }
import ../share/years { DateRange, Period, Span, period_years }

pub const parts_per_object = 1_000_000_000

// What the chart needs to know of a group of finds.
pub data Evidence { count: Count, range: DateRange }

// How many of its parts fall before a period begins.
fn Evidence.parts_before(self, period: Int) -> Int {
  require -200 <= period <= 200
  claim never panics

  years_gone = period * period_years - @range.start()
  if years_gone <= 0 { return 0 }
  parts = @count * parts_per_object
  if years_gone >= @range.years() { parts } else { parts * years_gone / @range.years() }
}

// How many of its parts fall in a period.
pub fn Evidence.share(self, period: Period) -> Int {
  // The share is in proportion to the years that the range has in the period, to within one part.
  spec exact = @count * parts_per_object * years_in_common(@range, period)
  claim (result - 1) * @range.years() < exact < (result + 1) * @range.years()

  // Nothing is charted outside a group's dates, and no period inside them is left empty.
  claim result >= 0
  claim (result > 0) == (@range.earliest.period() <= period <= @range.latest.period())

  @parts_before(period + 1) - @parts_before(period)
}

// How many of its parts fall in a run of periods.
pub fn Evidence.share_in(self, span: Span) -> Int {
  claim result == @shares_up_to(span.first, span.last)
  claim result >= 0
  claim (result > 0)
    == (@range.earliest.period() <= span.last and span.first <= @range.latest.period())

  @parts_before(span.last + 1) - @parts_before(span.first)
}

// What it puts into each of those periods' bars, added up.
spec fn Evidence.shares_up_to(self, first: Period, last: Period) -> Int {
  decreases last - first
  claim if first <= last { result == @parts_before(last + 1) - @parts_before(first) }

  @share(last) + if last <= first { 0 } else { @shares_up_to(first, last - 1) }
}

// This goes by the years as they're written, so that it doesn't share the code's positions.
spec fn years_in_common(range: DateRange, period: Int) -> Int {
  first = if period < 0 { 50 * period } else { 50 * period + 1 }
  max(0, min(range.latest.number, first + 49) - max(range.earliest.number, first) + 1)
}

// The parts that fall in one period. An Int would hold only nine billion objects.
pub data Bar { period: Period, tight: i128, vague: i128 }

pub fn Bar.total(self) -> i128 { @tight + @vague }

// Whether a bar is these groups' shares of its period, with the vague ones' kept apart.
pub spec fn Bar.adds_up(self, groups: [Evidence], tight_years: Int) -> Bool {
  @tight + @vague == groups.sum(group => group.share(@period))
    and @vague == groups.sum(group => group.vague_share(@period, tight_years))
}

pub spec fn Evidence.vague_share(self, period: Period, tight_years: Int) -> Int {
  if @range.years() - 1 > tight_years { @share(period) } else { 0 }
}

pub spec fn Evidence.vague_share_in(self, span: Span, tight_years: Int) -> Int {
  if @range.years() - 1 > tight_years { @share_in(span) } else { 0 }
}

pub fn bar(groups: [Evidence], period: Period, tight_years: Int) -> Bar {
  claim result.period == period
  claim result.adds_up(groups, tight_years)
  claim result.tight >= 0 and result.vague >= 0
  claim never panics

  var tight: i128 = 0, vague: i128 = 0
  for group in groups {
    if group.range.is_vague(tight_years) {
      vague += group.share(period)
    } else {
      tight += group.share(period)
    }
  }

  Bar { period, tight, vague }
}

// Returns a bar for each period, from the first that any group reaches to the last.
pub fn chart(groups: [Evidence], tight_years: Int) -> List<Bar> {
  // However many groups are reported, there's still a chart.
  claim never panics

  // The chart holds exactly the objects that were counted.
  claim result.sum(it => it.tight + it.vague) == groups.sum(group => group.count * parts_per_object)
  claim every it in result {
    it.adds_up(groups, tight_years) and it.tight >= 0 and it.vague >= 0
  }

  claim result.is_empty() == groups.is_empty()
  claim if result.first() is some(start) { start.tight + start.vague > 0 }
  claim every i in 0..result.size { result[i].period == result[0].period + i }
  claim every group in groups {
    result.first() is some(start)
      and start.period <= group.range.earliest.period()
      and group.range.latest.period() < start.period + result.size
  }

  first = groups.map(group => group.range.earliest.period()).min() else return []
  last = groups.map(group => group.range.latest.period()).max() else return []
  var bars = List<Bar>()
  for period in first..last + 1 {
    invariant bars.sum(it => it.tight + it.vague) == groups.sum(group => group.parts_before(period))

    proof shares_add_up(groups, period)
    bars.push(bar(groups, period, tight_years))
  }

  bars
}

proof fn shares_add_up(groups: [Evidence], period: Period) {
  claim groups.sum(group => group.parts_before(period)) + groups.sum(group => group.share(period))
    == groups.sum(group => group.parts_before(period + 1))

  if groups.size > 0 { shares_add_up(groups[..groups.size - 1], period) }
}

pub proof fn order_is_ignored(a: [Evidence], b: [Evidence], tight_years: Int) {
  require is_permutation(a, b)
  claim every it: Bar { it.adds_up(a, tight_years) == it.adds_up(b, tight_years) }
}
