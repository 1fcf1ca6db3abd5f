// The rule for dividing budgets at one moment, a watt at a time. Only claims use this. It's kept
// apart from the working in budgets.stet, so that one slip can't change both.
part proofs/division

import ./budgets { Budget, Car, Ceiling }

// The cars that take or ask for power at some moment, and the rows that apply then.
pub spec data Division { cars: List<Car>, rows: List<Budget> }

pub spec fn is_under(connector: Str, row: Budget) -> Bool {
  row.connectors.size == 0 or any name in row.connectors { name == connector }
}

// Shares rise together from 0. This is the most that a car can still get after that many steps: its
// own limit, unless a row over it has run out of room and stopped it.
pub spec fn Division.limit(self, car: Car, steps: Int) -> Int {
  decreases (max(steps, 0), 0)

  if steps <= 0 { return car.max_kw.units }

  before = @limit(car, steps - 1)
  is_stopped = any row in @rows { is_under(car.connector, row) and @runs_out(row, steps - 1) }
  if is_stopped { min(before, steps - 1) } else { before }
}

// Once the shares have risen to `level` watts, the row has no room for the next step.
pub spec fn Division.runs_out(self, row: Budget, level: Int) -> Bool {
  decreases (max(level, 0), 2)

  level >= 0 and @load(row, level, level + 1) > row.max_kw.units
}

// What a row would carry if the cars that are still rising after `steps` steps rose to `level`.
pub spec fn Division.load(self, row: Budget, steps: Int, level: Int) -> Int {
  decreases (max(steps, 0), 1)

  @cars.sum(car => if is_under(car.connector, row) { min(@limit(car, steps), level) } else { 0 })
}

// In watts. A share that's below the car's own limit is held.
pub spec fn Division.share(self, car: Car) -> Int { @limit(car, car.max_kw.units) }

// What the cars under a row could take together.
pub spec fn Division.wanted(self, row: Budget) -> Int {
  @cars.sum(car => if is_under(car.connector, row) { car.max_kw.units } else { 0 })
}

// The list has each row that runs out of room, with the level at which it does, lowest first.
pub spec fn Division.has_ceilings(self, ceilings: [Ceiling]) -> Bool {
  opaque
  @are_ceilings(ceilings) and every row in @rows { @is_listed(row, ceilings) }
}

// The same, but it may leave out the rows that aren't over this connector.
pub spec fn Division.has_ceilings_over(self, connector: Str, ceilings: [Ceiling]) -> Bool {
  opaque
  @are_ceilings(ceilings) and every row in @rows {
    if is_under(connector, row) { @is_listed(row, ceilings) }
  }
}

// Each is a row that runs out of room at that level, and the lowest come first.
spec fn Division.are_ceilings(self, ceilings: [Ceiling]) -> Bool {
  (every j in 0..ceilings.size {
    every i in 0..j { ceilings[i].kw <= ceilings[j].kw }
  })
    and every ceiling in ceilings {
      @rows.has(ceiling.row) and @runs_out(ceiling.row, ceiling.kw.units)
    }
}

// The row is listed at any level at which it runs out of room.
spec fn Division.is_listed(self, row: Budget, ceilings: [Ceiling]) -> Bool {
  every level: Int {
    if @runs_out(row, level) {
      any ceiling in ceilings { ceiling.row == row and ceiling.kw.units == level }
    }
  }
}

// An `instant` is a moment in microseconds.
pub spec fn rows_at(rows: [Budget], instant: Int) -> [Budget] {
  rows.filter(row => is_within(instant, row.from, row.until))
}

// A period ends just before its `until`, and an end without a time is open.
pub spec fn is_within(instant: Int, from: Moment?, until: Moment?) -> Bool {
  (if from is some(first) { first.micros() <= instant })
    and if until is some(end) { instant < end.micros() }
}
