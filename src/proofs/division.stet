// What follows from the rule for dividing budgets.
part of division

// A car's limit is its own, or else the lowest level so far at which a row over it ran out.
pub proof fn limit_is_lowest(division: Division, car: Car, steps: Int) {
  spec limit = division.limit(car, steps)
  claim 0 <= limit <= car.max_kw.units
  claim every row in division.rows {
    every level in 0..steps {
      if is_under(car.connector, row) and division.runs_out(row, level) { limit <= level }
    }
  }

  claim limit == car.max_kw.units
    or (limit < steps and any row in division.rows {
      is_under(car.connector, row) and division.runs_out(row, limit)
    })

  decreases max(steps, 0)

  if steps > 0 { limit_is_lowest(division, car, steps - 1) }
}

// No step overloads a row.
pub proof fn steps_fit(division: Division, row: Budget, steps: Int) {
  require division.rows.has(row) and steps >= 0
  claim division.load(row, steps, steps) <= row.max_kw.units
  decreases steps

  if steps > 0 {
    steps_fit(division, row, steps - 1)
    if division.runs_out(row, steps - 1) {
      prove division.load(row, steps, steps) <= division.load(row, steps - 1, steps - 1)
    }
  }
}

pub proof fn load_grows(division: Division, row: Budget, steps: Int, low: Int, high: Int) {
  require low <= high
  claim division.load(row, steps, low) <= division.load(row, steps, high)
}

// If every row has room for the cars to rise to `level`, none runs out on the way.
pub proof fn room_lasts(division: Division, steps: Int, level: Int) {
  require 0 <= steps <= level
  require every row in division.rows { division.load(row, steps, level) <= row.max_kw.units }
  claim every car in division.cars { division.limit(car, level) == division.limit(car, steps) }
  claim every row in division.rows {
    every passed in steps..level { not division.runs_out(row, passed) }
  }

  decreases level - steps

  if level > steps { room_lasts(division, steps, level - 1) }
}

// Limits only fall, so a row that has room for all that its cars can still get always will.
pub proof fn room_stays(division: Division, row: Budget, steps: Int, later: Int, level: Int) {
  require steps <= later and division.load(row, steps, 10_000_000) <= row.max_kw.units
  claim division.load(row, later, level) <= row.max_kw.units

  prove every car in division.cars {
    division.limit(car, later) <= division.limit(car, steps) <= 10_000_000
  } by {
    limit_is_lowest(division, car, steps)
    limit_is_lowest(division, car, later)
  }
}

// A row runs out only if its cars could take more than it allows.
pub proof fn only_crowds_run_out(division: Division, row: Budget, level: Int) {
  require division.runs_out(row, level)
  claim division.wanted(row) > row.max_kw.units

  prove every car in division.cars { division.limit(car, level) <= car.max_kw.units } by {
    limit_is_lowest(division, car, level)
  }
}

// The shares under a row never add up to more than it allows.
pub proof fn shares_fit(division: Division, row: Budget) {
  require division.rows.has(row)
  claim division.cars.sum(car => if is_under(car.connector, row) { division.share(car) } else { 0 })
    <= row.max_kw.units

  spec top = 10_000_000
  steps_fit(division, row, top)
  prove every car in division.cars {
    division.share(car) == min(division.limit(car, top), top)
  } by {
    limit_is_lowest(division, car, top)
    limit_is_lowest(division, car, car.max_kw.units)
  }
}

// The order of the cars and of the rows doesn't matter.
pub proof fn order_is_ignored(a: Division, b: Division, ceilings: [Ceiling]) {
  require is_permutation(a.cars, b.cars) and is_permutation(a.rows, b.rows)
  require a.has_ceilings(ceilings)
  claim b.has_ceilings(ceilings)

  prove every row: Budget {
    every level: Int { a.runs_out(row, level) == b.runs_out(row, level) }
  } by {
    same_steps(a, b, level)
  }
}

proof fn same_steps(a: Division, b: Division, steps: Int) {
  require is_permutation(a.cars, b.cars) and is_permutation(a.rows, b.rows)
  claim every car in a.cars { a.limit(car, steps) == b.limit(car, steps) }
  claim every row: Budget { a.runs_out(row, steps) == b.runs_out(row, steps) }
  decreases max(steps, 0)

  if steps > 0 { same_steps(a, b, steps - 1) }
  prove every car in a.cars { a.limit(car, steps) == b.limit(car, steps) }
  prove every row: Budget {
    a.load(row, steps, steps + 1) == b.load(row, steps, steps + 1)
  } by {
    permutation_sum(a.cars, b.cars, car => if is_under(car.connector, row) {
      min(b.limit(car, steps), steps + 1)
    } else {
      0
    })
  }
}

pub proof fn nobody_runs_out(division: Division) {
  require division.cars.size == 0 or division.rows.size == 0
  claim division.has_ceilings([])
}
