// Finds the peaks of a chart.
import ../share/years { Period }
import ./spread { Bar }

// A run of bars that are all the same height, which is in parts.
pub data Plateau { first: Period, last: Period, height: Int }

// Returns up to `most` of the plateaus that stand above their neighbors, highest first, and
// earliest first in a tie. Heights that differ by no more than `slack` count as the same.
pub fn highest(bars: [Bar], slack: Int, most: Int) -> List<Plateau> {
  var remaining = summits(plateaus(bars, slack)), found = List<Plateau>()
  while found.size < most {
    top = remaining.map(peak => peak.height).max() else break
    at = remaining.find_where(peak => top - peak.height <= slack) else break
    found.push(remaining.remove(at))
  }

  found
}

fn plateaus(bars: [Bar], slack: Int) -> List<Plateau> {
  var runs = List<Plateau>()
  for bar in bars {
    if runs.last() is some(run) and (run.height - bar.total()).abs() <= slack {
      runs[runs.size - 1].last = bar.period
    } else {
      runs.push(Plateau { first: bar.period, last: bar.period, height: bar.total() })
    }
  }

  runs
}

fn summits(runs: [Plateau]) -> List<Plateau> {
  var found = List<Plateau>()
  for i, run in runs {
    neighbors = max(runs.get(i - 1)?.height else 0, runs.get(i + 1)?.height else 0)
    if run.height > neighbors { found.push(run) }
  }

  found
}
