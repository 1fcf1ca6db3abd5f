// Supplies that several connectors share, and how they're divided at one moment.
import ./faults { Supplier }
import ./units { Kilowatts, Power }

// One row of a budget. From `from` until just before `until`, its connectors may together deliver
// at most `max_kw`. An end without a time is open.
pub data Budget {
  name: Text,
  connectors: List<Text> = [],  // Empty for all of the site's.
  from: Moment? = none,
  until: Moment? = none,
  max_kw: Power,
  party: Supplier,
}

pub fn Budget.is_over(self, connector: Str) -> Bool {
  @connectors.is_empty() or @connectors.any(name => name == connector)
}

// A car that's taking or asking for power, and the most that its limits allow it.
pub data Car { connector: Str, max_kw: Power }

// A row that had no room for another step once the shares had risen to `kw`.
pub data Ceiling { row: read Budget, kw: Power }

// Shares rise together, and the first rows to run out of room stop the cars under them. A car's
// share is its own limit, or the lowest ceiling over it if that's less.
pub fn divide(take cars: List<Car>, rows: [read Budget]) -> List<Ceiling> {
  var ceilings = List<Ceiling>()
  var ahead = rows.filter_map(row => ceiling_of(row, cars))
  while ahead.map(ceiling => ceiling.kw).min() is some(level) {
    reached = ahead.filter(ceiling => ceiling.kw == level)
    for edit car in cars {
      if reached.any(ceiling => ceiling.row.is_over(car.connector)) {
        car.max_kw = min(car.max_kw, level)
      }
    }

    ceilings.extend(reached)

    // The cars that have stopped leave more room for the others.
    ahead = ahead.filter_map(ceiling => ceiling_of(ceiling.row, cars))
  }

  ceilings
}

// Where the row would run out of room if no other did. Returns none if it has room for all.
fn ceiling_of(row: Budget, cars: [Car]) -> Ceiling? {
  wanted = cars.sum(car => if row.is_over(car.connector) { car.max_kw.units } else { 0 })
  if wanted <= row.max_kw.units { return none }

  limits = cars.filter(car => row.is_over(car.connector)).map(car => car.max_kw.units)
  var level = 0
  loop {
    rising = limits.count(limit => limit > level)
    room = row.max_kw.units - limits.sum(limit => min(limit, level))
    if room < rising { return Ceiling { row, kw: Kilowatts.units(level) } }

    // There's room for this many steps even if no car stops on the way.
    level += room / rising
  }
}

// The lowest ceiling over a connector. It holds the share of any car there that could take more.
pub fn lowest_over(ceilings: [Ceiling], connector: Str) -> Power? {
  ceilings.first_where(ceiling => ceiling.row.is_over(connector))?.kw
}
