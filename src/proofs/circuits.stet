// Why dividing a circuit by itself gives its cars the shares that dividing the whole site would.
part of circuits

spec fn splits_no_row(labels: Labels, rows: [Budget]) -> Bool {
  every row in rows {
    every connector: Text {
      if is_under(connector, row) { labels.get(connector) == circuit_of(row, labels) }
    }
  }
}

spec fn is_merged(connectors: [Text], numbers: Map<Str, Int>, groups: Groups) -> Bool {
  every connector in connectors {
    numbers.get(connector) is some(number)
      and numbers.get(connectors[0]) is some(first)
      and 0 <= number < groups.labels.size
      and 0 <= first < groups.labels.size
      and groups.labels[number] == groups.labels[first]
  }
}

spec fn rows_in(circuit: Int?, rows: [Budget], labels: Labels) -> [Budget] {
  rows.filter(row => circuit_of(row, labels) == circuit)
}

spec fn wants_in(circuit: Int?, wants: [Want], labels: Labels) -> [Want] {
  wants.filter(want => labels.get(want.car.connector) == circuit)
}

spec fn part_of(whole: Division, circuit: Int?, labels: Labels) -> Division {
  Division {
    cars: whole.cars.filter(car => labels.get(car.connector) == circuit),
    rows: rows_in(circuit, whole.rows, labels),
  }
}

spec fn is_supply_of(
  found: Supply,
  circuit: Int?,
  labels: Labels,
  wants: [Want],
  rows: [Budget],
) -> Bool {
  opaque
  every instant: Int {
    division_at(wants_in(circuit, wants, labels), rows_in(circuit, rows, labels), instant)
      .has_ceilings(found.ceilings_in_force(instant))
  }
}

// No row is over both a circuit's cars and others, so the others change none of its steps.
proof fn steps_alike(whole: Division, circuit: Int?, labels: Labels, steps: Int) {
  require splits_no_row(labels, whole.rows)

  spec own = part_of(whole, circuit, labels)
  claim every car in own.cars { own.limit(car, steps) == whole.limit(car, steps) }
  claim every row in own.rows { own.runs_out(row, steps) == whole.runs_out(row, steps) }

  decreases max(steps, 0)

  if steps > 0 { steps_alike(whole, circuit, labels, steps - 1) }
  prove every car in own.cars { own.limit(car, steps) == whole.limit(car, steps) }
  prove every row in own.rows {
    own.load(row, steps, steps + 1) == whole.load(row, steps, steps + 1)
  }
}

proof fn part_at(wants: [Want], rows: [Budget], circuit: Int?, labels: Labels, instant: Int) {
  claim identical(
    division_at(wants_in(circuit, wants, labels), rows_in(circuit, rows, labels), instant),
    part_of(division_at(wants, rows, instant), circuit, labels),
  )

  cars_in_part(wants, circuit, labels, instant)
  rows_in_part(rows, circuit, labels, instant)
}

proof fn cars_in_part(wants: [Want], circuit: Int?, labels: Labels, instant: Int) {
  claim identical(
    cars_at(wants_in(circuit, wants, labels), instant),
    cars_at(wants, instant).filter(car => labels.get(car.connector) == circuit),
  )

  if wants.size > 0 {
    cars_in_part(wants[..wants.size - 1], circuit, labels, instant)
  }
}

proof fn rows_in_part(rows: [Budget], circuit: Int?, labels: Labels, instant: Int) {
  claim identical(
    rows_at(rows_in(circuit, rows, labels), instant),
    rows_in(circuit, rows_at(rows, instant), labels),
  )

  if rows.size > 0 {
    rows_in_part(rows[..rows.size - 1], circuit, labels, instant)
  }
}

proof fn ceilings_are_enough(
  whole: Division,
  connector: Text,
  labels: Labels,
  ceilings: [budgets.Ceiling],
) {
  spec own = part_of(whole, labels.get(connector), labels)

  require splits_no_row(labels, whole.rows) and own.has_ceilings(ceilings)

  claim whole.has_ceilings_over(connector, ceilings)

  prove every level: Int {
    every row in own.rows { own.runs_out(row, level) == whole.runs_out(row, level) }
  } by {
    steps_alike(whole, labels.get(connector), labels, level)
  }
}

proof fn circuit_is_enough(
  found: Supply,
  connector: Text,
  labels: Labels,
  wants: [Want],
  rows: [Budget],
  site: Site,
) {
  require splits_no_row(labels, rows)
  require is_supply_of(found, labels.get(connector), labels, wants, rows)
  require every instant: Int {
    identical(division_at(wants, rows, instant), site.division(instant))
  }

  claim found.divides(site, connector)

  prove every instant: Int {
    site.division(instant).has_ceilings_over(connector, found.ceilings_in_force(instant))
  } by {
    part_at(wants, rows, labels.get(connector), labels, instant)
    ceilings_are_enough(site.division(instant), connector, labels, found.ceilings_in_force(instant))
  }
}
