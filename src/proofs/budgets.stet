// Why going from one ceiling to the next gives the same shares as rising a watt at a time.
part of budgets

spec fn is_rising(numbers: [Int]) -> Bool {
  every j in 0..numbers.size {
    every i in 0..j { numbers[i] < numbers[j] }
  }
}

spec fn Branch.lists(self, cars: [Car]) -> Bool {
  is_rising(@cars) and every car: Int {
    @cars.has(car) == (0 <= car < cars.size and is_under(cars[car].connector, @row))
  }
}

spec fn watts_of(limits: [Power], car: Int) -> Int { limits.get(car)?.units else 0 }

// What some cars would take together if their shares rose to `level`.
spec fn carried(cars: [Int], limits: [Power], level: Int) -> Int {
  cars.sum(car => min(watts_of(limits, car), level))
}

spec fn is_full_at(level: Int, max_kw: Power, cars: [Int], limits: [Power]) -> Bool {
  carried(cars, limits, level) <= max_kw.units < carried(cars, limits, level + 1)
}

proof fn steps_add_up(cars: [Int], limits: [Power], level: Int, steps: Int) {
  spec rising = cars.count(car => watts_of(limits, car) > level)

  require steps >= 0

  claim carried(cars, limits, level + 1) == carried(cars, limits, level) + rising
  claim carried(cars, limits, level + steps) <= carried(cars, limits, level) + steps * rising

  if cars.size > 0 { steps_add_up(cars[..cars.size - 1], limits, level, steps) }
}

spec fn are_limits(limits: [Power], rule: Division, steps: Int) -> Bool {
  limits.size == rule.cars.size
    and every i, car in rule.cars { limits[i].units == rule.limit(car, steps) }
}

spec fn are_ceilings_below(ceilings: [Ceiling], rule: Division, steps: Int) -> Bool {
  opaque
  (every j in 0..ceilings.size {
    every i in 0..j { ceilings[i].kw <= ceilings[j].kw }
  })
    and (every ceiling in ceilings {
      ceiling.kw.units < steps
        and rule.rows.has(ceiling.row)
        and rule.runs_out(ceiling.row, ceiling.kw.units)
    })
    and every row in rule.rows {
      every level in 0..steps {
        if rule.runs_out(row, level) {
          any ceiling in ceilings { ceiling.row == row and ceiling.kw.units == level }
        }
      }
    }
}

// Any row that isn't listed has room for all that its cars can still get.
spec fn are_crowded(crowded: [Branch], rule: Division, steps: Int) -> Bool {
  opaque
  (every branch in crowded { rule.rows.has(branch.row) and branch.lists(rule.cars) })
    and every row in rule.rows {
      rule.load(row, steps, 10_000_000) <= row.max_kw.units
        or any branch in crowded { branch.row == row }
    }
}

spec fn Branch.level(self) -> Int { @full_at?.units else -1 }

spec fn know_their_levels(crowded: [Branch], rule: Division, steps: Int) -> Bool {
  every branch in crowded {
    branch.full_at is not none
      and rule.load(branch.row, steps, branch.level())
        <= branch.row.max_kw.units
        < rule.load(branch.row, steps, branch.level() + 1)
  }
}

proof fn carries_the_load(branch: Branch, limits: [Power], rule: Division, steps: Int, level: Int) {
  require branch.lists(rule.cars) and are_limits(limits, rule, steps)
  claim carried(branch.cars, limits, level) == rule.load(branch.row, steps, level)

  spec all = range_list(0, rule.cars.size)
  spec under = all.filter(car => branch.cars.has(car))
  prove is_rising(under)
  prove every car in branch.cars { under.has(car) } by { prove all[car] == car }
  same_members_sorted(branch.cars, under, (a, b) => a < b)
  prove branch.cars == under
}

proof fn crowds_are_kept(
  before: [Branch],
  crowded: [Branch],
  limits: [Power],
  rule: Division,
  steps: Int,
) {
  require are_crowded(before, rule, steps) and are_limits(limits, rule, steps)
  require every branch in crowded {
    branch.full_at is some(level)
      and is_full_at(level.units, branch.row.max_kw, branch.cars, limits)
      and any was in before { was.row == branch.row and was.cars == branch.cars }
  }

  require every was in before {
    carried(was.cars, limits, 10_000_000) <= was.row.max_kw.units
      or any branch in crowded { branch.row == was.row }
  }

  claim are_crowded(crowded, rule, steps) and know_their_levels(crowded, rule, steps)

  prove every was in before {
    carried(was.cars, limits, 10_000_000) == rule.load(was.row, steps, 10_000_000)
  } by {
    carries_the_load(was, limits, rule, steps, 10_000_000)
  }
}

proof fn none_is_left(ceilings: [Ceiling], rule: Division, steps: Int) {
  require steps >= 0 and are_ceilings_below(ceilings, rule, steps)
  require every row in rule.rows { rule.load(row, steps, 10_000_000) <= row.max_kw.units }
  claim rule.has_ceilings(ceilings)

  prove every row in rule.rows {
    every level: Int {
      if level >= steps { not rule.runs_out(row, level) }
    }
  } by {
    division.room_stays(rule, row, steps, level, level + 1)
  }
}

// No row runs out before the lowest level that was worked out, and just those with it do then.
spec fn are_next(crowded: [Branch], rule: Division, steps: Int, level: Int) -> Bool {
  steps <= level
    and (every car in rule.cars { rule.limit(car, level) == rule.limit(car, steps) })
    and (every row in rule.rows {
      every passed in steps..level { not rule.runs_out(row, passed) }
    })
    and (every branch in crowded {
      (branch.level() == level) == rule.runs_out(branch.row, level)
    })
    and every row in rule.rows {
      if rule.runs_out(row, level) {
        any branch in crowded { branch.row == row }
      }
    }
}

proof fn lowest_runs_out(crowded: [Branch], rule: Division, steps: Int, level: Int) {
  require steps >= 0
    and are_crowded(crowded, rule, steps)
    and know_their_levels(crowded, rule, steps)
  require every branch in crowded { level <= branch.level() }
  require any branch in crowded { branch.level() == level }
  claim are_next(crowded, rule, steps, level) and are_crowded(crowded, rule, level + 1)

  prove every branch in crowded { steps <= branch.level() } by {
    division.steps_fit(rule, branch.row, steps)
  }

  prove every row in rule.rows {
    if rule.load(row, steps, 10_000_000) <= row.max_kw.units {
      rule.load(row, steps, level) <= row.max_kw.units
        and not rule.runs_out(row, level)
        and rule.load(row, level + 1, 10_000_000) <= row.max_kw.units
    }
  } by {
    division.room_stays(rule, row, steps, level, level + 1)
    division.room_stays(rule, row, steps, level + 1, 10_000_000)
  }

  division.room_lasts(rule, steps, level)
}

spec fn are_stopped(before: [Power], after: [Power], crowded: [Branch], level: Power) -> Bool {
  after.size == before.size and every car, was in before {
    is_stopped = any branch in crowded { branch.full_at == level and branch.cars.has(car) }
    after[car] == if is_stopped { min(was, level) } else { was }
  }
}

spec fn are_added(before: [Ceiling], after: [Ceiling], crowded: [Branch], level: Power) -> Bool {
  before.size <= after.size
    and (every i, ceiling in before { after[i] == ceiling })
    and (every i in before.size..after.size {
      after[i].kw == level
        and any branch in crowded { branch.full_at == level and branch.row == after[i].row }
    })
    and every branch in crowded {
      if branch.full_at == level {
        any ceiling in after { ceiling.row == branch.row and ceiling.kw == level }
      }
    }
}

proof fn limits_follow(
  before: [Power],
  after: [Power],
  crowded: [Branch],
  rule: Division,
  steps: Int,
  level: Power,
) {
  require steps >= 0
    and are_crowded(crowded, rule, steps)
    and are_next(crowded, rule, steps, level.units)
  require are_limits(before, rule, steps) and are_stopped(before, after, crowded, level)
  claim are_limits(after, rule, level.units + 1)
}

proof fn ceilings_follow(
  before: [Ceiling],
  after: [Ceiling],
  crowded: [Branch],
  rule: Division,
  steps: Int,
  level: Power,
) {
  require steps >= 0
    and are_crowded(crowded, rule, steps)
    and are_next(crowded, rule, steps, level.units)
  require are_ceilings_below(before, rule, steps) and are_added(before, after, crowded, level)
  claim are_ceilings_below(after, rule, level.units + 1)
}
