// Supplies that several connectors share, and how they're divided at one moment.
import ./faults { Supplier }
import ./units { Kilowatts, Power }

// One row of a budget. From `from` until just before `until`, its connectors may together deliver
// at most `max_kw`. An end without a time is open.
pub data Budget {
  name: Text,
  connectors: List<Text> = [],  // Empty for all of the site's.
  from: Moment? = none,
  until: Moment? = none,
  max_kw: Power,
  party: Supplier,
}

pub fn Budget.is_over(self, connector: Str) -> Bool {
  @connectors.is_empty() or @connectors.any(name => name == connector)
}

// A car that's taking or asking for power, and the most that its limits allow it.
pub data Car { connector: Str, max_kw: Power }

// A row that had no room for another step once the shares had risen to `kw`.
pub data Ceiling { row: read Budget, kw: Power }

// Shares rise together, and the first rows to run out of room stop the cars under them. A car's
// share is its own limit, or the lowest ceiling over it if that's less.
pub fn divide(cars: [Car], rows: [read Budget]) -> List<Ceiling> {
  var limits = cars.map(car => car.max_kw), ceilings = List<Ceiling>()
  var crowded = branches(cars, rows)
  loop {
    // Cars that have stopped leave more room for the others, so a row with room for all stays so.
    for edit branch in crowded {
      branch.full_at = full_at(branch.row.max_kw, branch.cars, limits)
    }

    crowded.retain(branch => branch.full_at is not none)

    level = crowded.filter_map(branch => branch.full_at).min() else return ceilings
    for branch in crowded {
      if branch.full_at != level { continue }
      for car in branch.cars { limits[car] = min(limits[car], level) }
      ceilings.push(Ceiling { row: branch.row, kw: level })
    }
  }
}

// A row, the positions of the cars under it, and where it would run out of room if no other did.
data Branch { row: read Budget, cars: List<Int>, full_at: Power? = none }

// A plaza has many cars and many rows, so this looks the cars up and doesn't try every pair.
fn branches(cars: [Car], rows: [read Budget]) -> List<Branch> {
  everyone = List.filled_by(cars.size, car => car)
  by_connector = everyone.group_by(car => cars[car].connector)
  rows.map(row => {
    if row.connectors.is_empty() { return Branch { row, cars: everyone } }

    var under = List<Int>()
    for connector in row.connectors {
      if by_connector.get(connector) is some(found) { under.extend(found) }
    }

    under.sort()
    under.dedup()
    Branch { row, cars: under }
  })
}

// How far the cars' shares rise before there's no room for a step. Returns none if all of them
// reach their limits.
fn full_at(max_kw: Power, cars: [Int], limits: [Power]) -> Power? {
  if cars.sum(car => limits[car].units) <= max_kw.units { return none }

  var level = 0
  loop {
    rising = cars.count(car => limits[car].units > level)
    room = max_kw.units - cars.sum(car => min(limits[car].units, level))
    if room < rising { return Kilowatts.units(level) }

    // There's room for this many steps even if no car stops on the way.
    level += room / rising
  }
}

// The lowest ceiling over a connector. It holds the share of any car there that could take more.
pub fn lowest_over(ceilings: [Ceiling], connector: Str) -> Power? {
  ceilings.first_where(ceiling => ceiling.row.is_over(connector))?.kw
}
