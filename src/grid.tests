import ./samples { at }

type Hour = Int where 0 <= it <= 8

test "the limit is the lowest restriction in force" (periods: List<(Hour, Hour, Power)>) {
  schedule = Schedule(periods.map(((from, until, max_kw)) => {
    Restriction { from: at(from * 1h), until: at(until * 1h), max_kw }
  }))

  for hour in -1..=9 {
    in_force = periods.filter(((from, until, _)) => from <= hour < until)
    expect schedule.limit_at(at(hour * 1h)) == in_force.map(period => period.2).min()
  }
}

test "a span's changes include its end, and not its start" {
  schedule = Schedule([Restriction { from: at(1h), until: at(2h), max_kw: 4 }])
  expect schedule.limits.changes_in(at(1h), at(2h)) == [at(2h)]
  expect schedule.limits.changes_in(at(0h), at(3h)) == [at(1h), at(2h)]
}
