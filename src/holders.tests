// These follow cars that share power from the records to their faults.
import ./attempts { Attempt, Connector, Reading }
import ./budgets { Budget, Car }
import ./criteria { Criteria }
import ./faults { Problem, Supplier }
import ./grid { Restriction, Schedule }
import ./network { Network }
import ./samples { at, charge, dud, known_codes }
import ./units { KilowattHours, Kilowatts, Power }

// The faults of attempt "a", which shares its site with one that wants 100 kW for the first hour.
fn faults_of(attempt: Attempt, rows: [Budget], limits: [Restriction] = []) -> Text {
  neighbour = Attempt { ..charge("b", on: "2"), ended: at(1h), card: "bram" }
  var records = Network { attempts: [attempt, neighbour], error_codes: known_codes }
  records.budgets["Utrecht"] = rows
  records.restrictions["Utrecht"] = Schedule(limits)
  tried = records.visits(Criteria {})
      .flat_map(visit => visit.tries)
      .first_where(tried => tried.attempt.id == "a")
    else panic("every attempt is in a visit")
  tried.faults.map(fault => "{fault.problem}: {fault.cause.words()}").join("; ")
}

fn row(
  name: Str,
  max_kw: Power,
  from: Duration = 0m,
  until: Duration = 1h,
  party: Supplier = :site,
) -> Budget {
  Budget { name, from: at(from), until: at(until), max_kw, party }
}

fn asking(kw: Power, length: Duration = 30m) -> Attempt {
  Attempt {
    ..charge("a"),
    ended: at(length),
    readings: [Reading { at: at(0m), kw, requested_kw: 100 }],
  }
}

const low = "less power than the car asked for"

test "a share explains speeds down to the required part of it, and comes before codes" {
  expect faults_of(Attempt { ..asking(40), error_codes: ["hot"] }, [row("Pole", 100)])
    == "slow: shared power (Pole)"
  expect faults_of(asking(39.999), [row("Pole", 100)]) == "slow: {low}"
}

test "a car that got its share whenever its request was known isn't put down to low output" {
  readings: List<Reading> = [
    Reading { at: at(0m), kw: 50, requested_kw: 100 },
    Reading { at: at(10m), kw: 10 },
  ]
  expect faults_of(Attempt { ..charge("a"), readings }, [row("Pole", 100)])
    == "slow: no known cause"
}

test "the budget whose felt shares cost the most energy is named" {
  // A holds the car to 40 kW and B to 50, so five minutes of A cost as much as six of B.
  (handover, named) = each((10m + 1us, "A"), (10m - 1us, "B"))
  rows = [row("A", 80, until: handover), row("B", 100, from: handover)]
  expect faults_of(asking(40, 22m), rows) == "slow: shared power ({named})"
}

test "budgets that hold a share together each count its cost in full" {
  rows = [row("A", 100, until: 14m), row("B", 100, from: 14m), row("C", 100, from: 14m)]
  expect faults_of(asking(50), rows) == "slow: shared power (B)"
}

test "a restriction lowers a budget's cost, even if the car didn't feel it" {
  readings: List<Reading> = [Reading { at: at(0m), kw: 85 }, Reading { at: at(1m), kw: 1 }]
  rows = [row("A", 2, until: 2m), row("B", 2, from: 2m)]
  attempt = Attempt { ..asking(0, 239s), readings }
  expect faults_of(attempt, rows) == "slow: shared power (A)"

  unfelt = Restriction { from: at(0m), until: at(1m), max_kw: 50 }
  expect faults_of(attempt, rows, [unfelt]) == "slow: shared power (B)"
}

test "a tie goes to the grid's budget, and then to the first by name" {
  expect faults_of(asking(50), [row("A", 100), row("B", 100, party: :grid)])
    == "slow: shared power (B)"
  expect faults_of(asking(50), [row("B", 100), row("A", 100), row("C", 100)])
    == "slow: shared power (A)"
}

test "two rows of one budget that hold a share together count once" {
  rows = [
    row("A", 100, until: 10m),
    row("A", 100, until: 10m),
    row("B", 100, from: 10m, until: 25m),
  ]
  expect faults_of(asking(50), rows) == "slow: shared power (B)"
}

test "a share that wasn't felt, or that was held only before the charge, names no budget" {
  readings: List<Reading> = [Reading { at: at(0m), kw: 100 }, Reading { at: at(16m), kw: 10 }]
  rows = [row("Ignored", 100, until: 16m), row("Felt", 20, from: 16m)]
  expect faults_of(Attempt { ..charge("a"), readings }, rows) == "slow: shared power (Felt)"

  late: List<Reading> = [
    Reading { at: at(0m), kw: 0, requested_kw: 100 },
    Reading { at: at(20m), kw: 50 },
  ]
  handed_over = [row("Before", 100, until: 20m), row("During", 100, from: 20m)]
  expect faults_of(Attempt { ..charge("a"), readings: late }, handed_over)
    == "late_start: no known cause; slow: shared power (During)"
}

test "a small charge is put down to a share only if full power would have been enough" {
  shared = "shared power (Pole)"
  expect faults_of(asking(5, 1m), [row("Pole", 10)]) == "slow: {shared}; too_little: {shared}"
  expect faults_of(asking(1, 1m), [row("Pole", 10)]) == "slow: {low}; too_little: {shared}"
  expect faults_of(asking(85, 20s), [row("Pole", 170)]) == "too_little: {shared}"
  expect faults_of(asking(5, 10s), [row("Pole", 10)])
    == "slow: {shared}; too_little: no known cause"
}

test "a charger that falls far short of a share that was enough loses its own visit" {
  expect faults_of(asking(0.5), [row("Pole", 100)]) == "slow: {low}; too_little: {low}"
}

// A reading above the connector's power makes the shown demand enough, though full power wasn't.
test "a small charge isn't low output if its slowness is put down to a share" {
  readings: List<Reading> = [
    Reading { at: at(0s), kw: 1000 },
    Reading { at: at(1s), kw: 0, requested_kw: 100 },
  ]
  expect faults_of(Attempt { ..asking(0, 17s), readings }, [row("Pole", 100)])
    == "slow: shared power (Pole); too_little: no known cause"
}

test "a restriction that accounts for a fault comes before the shares" {
  limit = Restriction { from: at(0m), until: at(1h), max_kw: 6 }
  expect faults_of(asking(5, 1m), [row("Pole", 10)], [limit])
    == "slow: grid restriction; too_little: grid restriction"
}

test "a share of nothing isn't an outage" {
  nothing = [row("Pole", 0.001, party: :grid)]
  waits = Reading { at: at(0m), kw: 0, requested_kw: 100 }
  expect faults_of(Attempt { ..dud("a"), readings: [waits] }, nothing) == "no_start: no known cause"

  readings: List<Reading> = [waits, Reading { at: at(10m), kw: 100 }]
  expect faults_of(Attempt { ..charge("a"), readings, ending: :fault }, nothing)
    == "late_start: no known cause; interrupted: no known cause"
}

test "a budget at another site holds nobody" {
  var records = Network { attempts: [asking(50)] }
  records.budgets["Breda"] = [row("Pole", 50)]
  expect records.visits(Criteria {})[0].faults().map(fault => fault.cause) == [:low_output]
}

// A site in miniature: powers are a few steps of 25 W and times are whole hours, so that a model
// can go a watt and an hour at a time. Each car has its own connector, and all come at hour 0.
const step = 25
const rated = 12 * step

type Steps = Int where 0 <= it <= 12
type Hour = Int where 0 <= it <= 4
type Plug = Int where 0 <= it < 3
type Name = a | b | c

data Metered { got: Steps, asked: Steps? }
data Stay { hours: [Metered; 4], leaves: Hour }
data Line { name: Name, plugs: List<Plug>, from: Hour?, until: Hour?, steps: Steps }
data Plaza { stays: [Stay; 3], lines: List<Line>, restricted: [Steps?; 4] }

const plugs = ["0", "1", "2"]

fn watts(count: Int) -> Power { Kilowatts.units(count) }
fn numbers(count: Int) -> List<Int> { List.filled_by(count, number => number) }

fn Line.row(self) -> Budget {
  Budget {
    name: @name.name,
    connectors: @plugs.map(plug => Text(plugs[plug])),
    from: @from.map(hour => at(hour * 1h)),
    until: @until.map(hour => at(hour * 1h)),
    max_kw: watts((@steps + 1) * step),
    party: if @name is :b { :grid } else { :site },
  }
}

// Outages have tests of their own, so a restriction here is at least a step.
fn Plaza.grid_limit(self, hour: Int) -> Int? { @restricted[hour].map(limit => (limit + 1) * step) }

fn Plaza.records(self) -> Network {
  attempts = numbers(3).map(plug => Attempt {
    id: plugs[plug],
    connector: Connector { site: "Ede", name: plugs[plug], current: :ac, rated_kw: watts(rated) },
    began: at(0h),
    ended: at(@stays[plug].leaves * 1h),
    ending: :driver,
    readings: numbers(@stays[plug].leaves).map(hour => {
      Metered { got, asked } = @stays[plug].hours[hour]
      Reading {
        at: at(hour * 1h),
        kw: watts(got * step),
        requested_kw: asked.map(most => watts(most * step)),
      }
    }),
  })

  var records = Network { attempts }
  records.budgets["Ede"] = @lines.map(line => line.row())
  records.restrictions["Ede"] = Schedule(numbers(4).filter_map(hour => {
    limit = try @grid_limit(hour)
    Restriction { from: at(hour * 1h), until: at((hour + 1) * 1h), max_kw: watts(limit) }
  }))

  records
}

// The watts that a reading or a request counts as. Two steps are exactly 0.05 kW.
fn counted(steps: Steps) -> Int {
  if steps < 2 { 0 } else { steps * step }
}

fn Stay.got(self, hour: Int) -> Int { counted(@hours[hour].got) }

fn Stay.is_active(self, hour: Int) -> Bool {
  hour < @leaves and (@got(hour) > 0 or counted(@hours[hour].asked else 0) > 0)
}

fn Stay.could_take(self, hour: Int) -> Int { counted(@hours[hour].asked else 12) }

// A car's share in one hour if it's held, and the budgets that hold it.
fn Plaza.held(self, plug: Int, hour: Int) -> (Int?, List<Name>) {
  cars = numbers(3).map(other => {
    most = min(@stays[other].could_take(hour), @grid_limit(hour) else rated)
    Car {
      connector: plugs[other],
      max_kw: watts(if @stays[other].is_active(hour) { most } else { 0 }),
    }
  })

  lines = @lines.filter(line => (line.from else 0) <= hour < (line.until else 9))
  share = budgets.model_shares(cars, lines.map(line => line.row()))[plug]
  if share.held_by.is_empty() { return (none, []) }
  (share.watts, share.held_by.map(line => lines[line].name))
}

// The limit in each of the charge's hours, if the car felt it in that run of hours at one power.
fn Stay.felt(self, charging: [Int], limit_in: fn(Int) -> Int?) -> Map<Int, Int> {
  var felt = Map<Int, Int>()
  for run in charging.chunks_by(hour => limit_in(hour)) {
    limit = limit_in(run[0]) else continue
    is_felt = run.any(hour => {
      got = @got(hour)
      limit < @could_take(hour) and (got <= limit or 100 * got < 80 * @could_take(hour))
    })

    if is_felt {
      for hour in run { felt[hour] = limit }
    }
  }

  felt
}

// The watt-hours that a budget cost a car, given its felt share in each hour.
fn Plaza.cost(self, plug: Int, name: Name, shares: Map<Int, Int>) -> Int {
  var cost = 0
  for hour, share in shares {
    if not @held(plug, hour).1.has(name) { continue }
    cost += min(@stays[plug].could_take(hour), @grid_limit(hour) else rated) - share
  }

  cost
}

// The cause of a slow or small charge that neither the car's limit nor restrictions account for.
fn Plaza.model_cause(self, plug: Int, problem: Problem, needed: Int) -> Text {
  stay = @stays[plug]
  charging = numbers(4).filter(hour => {
    numbers(hour + 1).any(earlier => stay.got(earlier) > 0)
      and numbers(4)[hour..].any(later => stay.is_active(later))
  })

  restrictions = stay.felt(charging, hour => @grid_limit(hour))
  shares = stay.felt(charging, hour => @held(plug, hour).0)
  var got = 0, for_car = 0, allowed = 0, shown = 0
  for hour in charging {
    most = min(
      stay.could_take(hour),
      min(restrictions.get(hour) else rated, shares.get(hour) else rated),
    )
    got += stay.got(hour)
    for_car += stay.could_take(hour)
    allowed += most
    shown += if stay.hours[hour].asked is none { stay.got(hour) } else { most }
  }

  is_slow = 100 * got < 80 * for_car
  is_slowed_by_shares = is_slow and 100 * got >= 80 * allowed
  is_shared = if problem is :slow {
    is_slowed_by_shares
  } else {
    rated * charging.size >= needed and (is_slowed_by_shares or allowed < needed)
  }

  if is_shared {
    grids_first: List<Name> = [:b, :a, :c]
    costliest = grids_first.min_by(name => -@cost(plug, name, shares))
    return "shared power ({costliest else panic("there are three names")})"
  }

  is_low = 100 * got < 80 * shown
    and (problem is :slow or (is_slow and not is_slowed_by_shares and shown >= needed))
  if is_low { low } else { "no known cause" }
}

test "budgets change just the causes that a plain model says" (plaza: Plaza) {
  needed = each(1, 10, 25) * step
  criteria = Criteria { min_kwh: KilowattHours.units(needed) }
  records = plaza.records()
  shared = records.visits(criteria)
  unshared = Network { ..records, budgets: Map() }.visits(criteria)
  expect shared.map(visit => visit.verdict.word()) == unshared.map(visit => visit.verdict.word())

  before = unshared.flat_map(visit => visit.tries)
  for index, tried in shared.flat_map(visit => visit.tries) {
    expect tried.attempt == before[index].attempt
    plug = plugs.find(tried.attempt.id) else panic("an attempt is named after its plug")
    expected = before[index].faults.map(fault => {
      is_tested_again =
        fault.problem is :slow | :too_little and fault.cause is not :car_limit | :grid_restriction
      if is_tested_again {
        plaza.model_cause(plug, fault.problem, needed)
      } else {
        fault.cause.words()
      }
    })

    expect tried.faults.map(fault => fault.cause.words()) == expected
  }
}
