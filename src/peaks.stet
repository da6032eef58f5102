// Finds the peaks of a chart.
import ../share/years { Period }
import ./spread { Bar }

// A run of bars that are all the same height, which is in parts.
pub data Plateau { first: Period, last: Period, height: i128 }

// Returns up to `most` of the plateaus that stand above their neighbors, highest first, and
// earliest first in a tie. Heights that differ by no more than `slack` count as the same.
pub fn highest(bars: [Bar], slack: Int, most: Int) -> List<Plateau> {
  require slack >= 0

  // Each peak begins and ends at a bar, and has the height of the first.
  claim every peak in result { lies_on_bars(peak, bars) }

  // A chart that begins with something has a peak, and no bar stands clearly above the first.
  claim if most > 0 and bars.first() is some(start) and start.tight + start.vague > 0 {
    result.first() is some(top) and bars.all(bar => bar.tight + bar.vague <= top.height + 2 * slack)
  }

  var remaining = summits(plateaus(bars, slack)), found = List<Plateau>()
  spec all = remaining
  while found.size < most {
    invariant every peak in remaining { lies_on_bars(peak, bars) }
    invariant if found.is_empty() { identical(remaining, all) }
    invariant if found.first() is some(first) {
      all.all(peak => peak.height <= first.height + slack)
    }

    top = remaining.map(peak => peak.height).max() else break
    at = remaining.find_where(peak => top - peak.height <= slack) else break
    found.push(remaining.remove(at))
  }

  found
}

spec fn lies_on_bars(run: Plateau, bars: [Bar]) -> Bool {
  bars.any(bar => bar.period == run.first and bar.tight + bar.vague == run.height)
    and bars.any(bar => bar.period == run.last)
}

spec fn is_stepped(runs: [Plateau]) -> Bool {
  every i in 1..runs.size { runs[i - 1].height != runs[i].height }
}

fn plateaus(bars: [Bar], slack: Int) -> List<Plateau> {
  require slack >= 0
  claim every run in result { lies_on_bars(run, bars) }
  claim every bar in bars {
    result.any(run => bar.tight + bar.vague <= run.height + slack)
  }

  claim if bars.first() is some(start) { result.first()?.height == start.tight + start.vague }
  claim is_stepped(result)

  var runs = List<Plateau>()
  for bar in bars {
    if runs.last() is some(run) and (run.height - bar.total()).abs() <= slack {
      runs[runs.size - 1].last = bar.period
    } else {
      runs.push(Plateau { first: bar.period, last: bar.period, height: bar.total() })
    }
  }

  runs
}

fn summits(runs: [Plateau]) -> List<Plateau> {
  proved require is_stepped(runs)
  claim every peak in result { runs.has(peak) }
  claim every run in runs {
    run.height <= 0 or result.any(peak => run.height <= peak.height)
  }

  var found = List<Plateau>()
  for i, run in runs {
    // Each run so far is matched by a summit, unless the chart is still climbing past it.
    invariant every earlier in runs[..i] {
      earlier.height <= 0
        or found.any(peak => earlier.height <= peak.height)
        or (i < runs.size
          and runs[i - 1].height < runs[i].height
          and earlier.height < runs[i].height)
    }

    neighbors = max(runs.get(i - 1)?.height else 0, runs.get(i + 1)?.height else 0)
    if run.height > neighbors { found.push(run) }
  }

  found
}
