import ../share/years { between }

fn finds(count: Count, earliest: Int, latest: Int) -> Evidence {
  Evidence { count, range: between(earliest, latest) }
}

fn objects(period: Period, tight: Int, vague: Int) -> Bar {
  Bar { period, tight: tight * parts_per_object, vague: vague * parts_per_object }
}

expect chart([], 100) == []

test "a range that crosses from BC to AD skips the year zero" {
  expect chart([finds(2, -1, 1)], 100) == [objects(-1, 1, 0), objects(0, 1, 0)]
  expect chart([finds(80, -20, 60)], 100)
    == [objects(-1, 20, 0), objects(0, 50, 0), objects(1, 10, 0)]
}

test "a range is tight up to the limit, and vague beyond it" {
  expect chart([finds(10, 1, 100), finds(101, 1, 101), finds(102, 1, 102)], 100)
    == [objects(0, 55, 50), objects(1, 55, 50), objects(2, 1, 2)]
}

test "a gap between groups has empty bars" {
  expect chart([finds(3, 120, 120), finds(1, 50, 50)], 100)
    == [objects(0, 1, 0), objects(1, 0, 0), objects(2, 3, 0)]
}

test "thirds still add up to one object" {
  expect chart([finds(1, 1, 150)], 100).map(it => it.vague)
    == [333_333_333, 333_333_333, 333_333_334]
}

test "the largest group can have the longest range" {
  bars = chart([finds(100_000, -10_000, 9_999)], 100)
  expect bars.size == 400 and bars.sum(it => it.total()) == 100_000 * parts_per_object
}

test "each bar matches a walk through the calendar, one year at a time" (group: Evidence) {
  var years_by_period = Map<Int, Int>()
  for year in group.range.earliest.number..=group.range.latest.number {
    if year == 0 { continue }
    period = if year > 0 { (year - 1) / 50 } else { -1 - (-year - 1) / 50 }
    years_by_period.get_or_insert(period, 0) += 1
  }

  bars = chart([group], 100)
  all_years = years_by_period.values().sum()
  expect bars.map(it => Int(it.period)) == years_by_period.keys()
  for i, year_count in years_by_period.values() {
    expect 0 <= bars[i].total() - group.count * parts_per_object * year_count / all_years <= 1
  }
}
