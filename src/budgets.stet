// Supplies that several connectors share, and how they're divided at one moment.
part proofs/budgets

import ./division { Division, is_under }
import ./faults { Supplier }
import ./units { Kilowatts, Power }

// One row of a budget. From `from` until just before `until`, its connectors may together deliver
// at most `max_kw`. An end without a time is open.
pub data Budget {
  name: Text,
  connectors: List<Text> = [],  // Empty for all of the site's.
  from: Moment? = none,
  until: Moment? = none,
  max_kw: Power,
  party: Supplier,
}

pub fn Budget.is_over(self, connector: Str) -> Bool {
  claim result == is_under(connector, self)

  @connectors.is_empty() or @connectors.any(name => name == connector)
}

// A car that's taking or asking for power, and the most that its limits allow it.
pub data Car { connector: Str, max_kw: Power }

// A row that had no room for another step once the shares had risen to `kw`.
pub data Ceiling { row: read Budget, kw: Power }

// Shares rise together, and the first rows to run out of room stop the cars under them. A car's
// share is its own limit, or the lowest ceiling over it if that's less.
pub fn divide(cars: [Car], rows: [read Budget]) -> List<Ceiling> {
  spec rule = Division { cars, rows }
  claim rule.has_ceilings(result)

  var limits = cars.map(car => car.max_kw), ceilings = List<Ceiling>()
  var crowded = branches(cars, rows)
  spec var steps = 0
  loop {
    // The limits are those that the rule gives after this many steps of a watt.
    invariant 0 <= steps <= 10_000_001 and are_limits(limits, rule, steps)

    // The ceilings are those of the rows that ran out of room in those steps.
    invariant are_ceilings_below(ceilings, rule, steps)

    // Only the crowded rows can still run out of room.
    invariant are_crowded(crowded, rule, steps)

    // Cars that have stopped leave more room for the others, so a row with room for all stays so.
    spec before = crowded
    keep_crowded(edit crowded, limits)
    proof crowds_are_kept(before, crowded, limits, rule, steps)

    level = crowded.filter_map(branch => branch.full_at).min() else {
      proof none_is_left(ceilings, rule, steps)
      return ceilings
    }

    proof lowest_runs_out(crowded, rule, steps, level.units)
    spec (old_limits, old_ceilings) = (limits, ceilings)
    stop_cars(edit limits, crowded, level)
    for branch in crowded {
      if branch.full_at == level { ceilings.push(Ceiling { row: branch.row, kw: level }) }
    }

    proof limits_follow(old_limits, limits, crowded, rule, steps, level)
    proof ceilings_follow(old_ceilings, ceilings, crowded, rule, steps, level)
    spec steps = level.units + 1
  }
}

// A row, the positions of the cars under it, and where it would run out of room if no other did.
data Branch { row: read Budget, cars: List<Int>, full_at: Power? = none }

// A plaza has many cars and many rows, so this looks the cars up and doesn't try every pair.
fn branches(cars: [Car], rows: [read Budget]) -> List<Branch> {
  claim result.size == rows.size
  claim every i, branch in result { branch.row == rows[i] and branch.lists(cars) }

  everyone = List.filled_by(cars.size, car => car)
  by_connector = everyone.group_by(car => cars[car].connector)
  prove every connector, found in by_connector {
    every car: Int {
      found.has(car) == (0 <= car < cars.size and cars[car].connector == connector)
    }
  }

  rows.map(row => {
    under = if row.connectors.is_empty() { everyone } else { look_up(row.connectors, by_connector) }
    Branch { row, cars: under }
  })
}

// The cars on any of the connectors, once each, even if a connector is listed twice.
fn look_up(connectors: [Text], by_connector: Map<Str, List<Int>>) -> List<Int> {
  claim is_rising(result)
  claim every car: Int {
    result.has(car) == any connector in connectors {
      by_connector.get(connector) is some(found) and found.has(car)
    }
  }

  var cars = List<Int>()
  for index, connector in connectors {
    invariant every car: Int {
      cars.has(car) == any i in 0..index {
        by_connector.get(connectors[i]) is some(found) and found.has(car)
      }
    }

    if by_connector.get(connector) is some(found) { cars.extend(found) }
  }

  cars.sort()
  cars.dedup()
  cars
}

// Works out where each row would run out of room, and drops those that wouldn't.
fn keep_crowded(edit crowded: List<Branch>, limits: [Power]) {
  claim every branch in crowded {
    branch.full_at is some(level)
      and is_full_at(level.units, branch.row.max_kw, branch.cars, limits)
      and any was in old crowded { was.row == branch.row and was.cars == branch.cars }
  }

  claim every was in old crowded {
    carried(was.cars, limits, 10_000_000) <= was.row.max_kw.units
      or any branch in crowded { branch.row == was.row }
  }

  for edit branch in crowded {
    branch.full_at = full_at(branch.row.max_kw, branch.cars, limits)
  }

  crowded.retain(branch => branch.full_at is not none)
}

// How far the cars' shares rise before there's no room for a step. Returns none if all of them
// reach their limits.
fn full_at(max_kw: Power, cars: [Int], limits: [Power]) -> Power? {
  claim if result is some(level) {
    is_full_at(level.units, max_kw, cars, limits)
  } else {
    carried(cars, limits, 10_000_000) <= max_kw.units
  }

  if cars.sum(car => limits[car].units) <= max_kw.units { return none }

  var level = 0
  loop {
    invariant level >= 0 and carried(cars, limits, level) <= max_kw.units

    rising = cars.count(car => limits[car].units > level)
    room = max_kw.units - cars.sum(car => min(limits[car].units, level))
    proof steps_add_up(cars, limits, level, 1)
    if room < rising { return Kilowatts.units(level) }

    // There's room for this many steps even if no car stops on the way.
    proof steps_add_up(cars, limits, level, room / rising)
    level += room / rising
  }
}

// The rows that are full at this level stop their cars.
fn stop_cars(edit limits: List<Power>, crowded: [Branch], level: Power) {
  claim are_stopped(old limits, limits, crowded, level)

  for branch in crowded {
    if branch.full_at == level { lower(edit limits, branch.cars, level) }
  }
}

fn lower(edit limits: List<Power>, cars: [Int], level: Power) {
  claim limits.size == (old limits).size
  claim every car, was in old limits {
    limits[car] == if cars.has(car) { min(was, level) } else { was }
  }

  for car in cars { limits[car] = min(limits[car], level) }
}

// The lowest ceiling over a connector. It holds the share of any car there that could take more.
pub fn lowest_over(ceilings: [Ceiling], connector: Str) -> Power? {
  claim result == ceilings.first_where(ceiling => is_under(connector, ceiling.row))?.kw

  ceilings.first_where(ceiling => ceiling.row.is_over(connector))?.kw
}
