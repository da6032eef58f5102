fn peaks_of(heights: [Int], slack: Int = 0, most: Int = 3) -> List<(Int, Int)> {
  bars = List.filled_by(heights.size, i => Bar { period: i, tight: 0, vague: heights[i] })
  highest(bars, slack, most).map(peak => (Int(peak.first), Int(peak.last)))
}

expect peaks_of([]) == []
expect peaks_of([5]) == [(0, 0)]

test "a shoulder isn't a peak, but a flat top is" {
  expect peaks_of([4, 4, 9, 9, 7, 7, 1, 3]) == [(2, 3), (7, 7)]
}

test "only the highest are given, and the earlier wins a tie" {
  expect peaks_of([1, 0, 5, 0, 8, 0, 5]) == [(4, 4), (2, 2), (6, 6)]
}

test "a part that rounding has moved doesn't make a peak, or break a tie" {
  expect peaks_of([333, 333, 334, 0, 334], slack: 1) == [(0, 2), (4, 4)]
}

type Height = Int where 0 <= it <= 4
type Heights = List<Height> where it.size <= 20

test "the peaks are the flat runs that have lower ground on both sides" (heights: Heights) {
  var expected = List<(Int, Int)>()
  for height in reverse 1..=4 {
    for first in 0..heights.size {
      for last in first..heights.size {
        sides = [heights.get(first - 1) else 0, heights.get(last + 1) else 0]
        if heights[first..last + 1].all(it => it == height) and sides.all(it => it < height) {
          expected.push((first, last))
        }
      }
    }
  }

  expect peaks_of(heights.map(it => Int(it)), most: 4) == expected[..min(4, expected.size)]
}
