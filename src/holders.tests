// These follow cars that share power from the records to their faults.
import ./attempts { Attempt, Reading }
import ./budgets { Budget }
import ./criteria { Criteria }
import ./faults { Supplier }
import ./grid { Restriction, Schedule }
import ./network { Network }
import ./samples { at, charge, dud, known_codes }
import ./units { Power }

// The faults of attempt "a", which shares its site with one that wants 100 kW for the first hour.
fn faults_of(attempt: Attempt, rows: [Budget], limits: [Restriction] = []) -> Text {
  neighbour = Attempt { ..charge("b", on: "2"), ended: at(1h), card: "bram" }
  var records = Network { attempts: [attempt, neighbour], error_codes: known_codes }
  records.budgets["Utrecht"] = rows
  records.restrictions["Utrecht"] = Schedule(limits)
  tried = records.visits(Criteria {})
      .flat_map(visit => visit.tries)
      .first_where(tried => tried.attempt.id == "a")
    else panic("every attempt is in a visit")
  tried.faults.map(fault => "{fault.problem}: {fault.cause.words()}").join("; ")
}

fn row(
  name: Str,
  max_kw: Power,
  from: Duration = 0m,
  until: Duration = 1h,
  party: Supplier = :site,
) -> Budget {
  Budget { name, from: at(from), until: at(until), max_kw, party }
}

fn asking(kw: Power, length: Duration = 30m) -> Attempt {
  Attempt {
    ..charge("a"),
    ended: at(length),
    readings: [Reading { at: at(0m), kw, requested_kw: 100 }],
  }
}

const low = "less power than the car asked for"

test "a share explains speeds down to the required part of it, and comes before codes" {
  expect faults_of(Attempt { ..asking(40), error_codes: ["hot"] }, [row("Pole", 100)])
    == "slow: shared power (Pole)"
  expect faults_of(asking(39.999), [row("Pole", 100)]) == "slow: {low}"
}

test "the budget that held the felt shares for longest is named" {
  rows = [row("A", 80, until: 14m), row("B", 100, from: 14m)]
  expect faults_of(asking(40), rows) == "slow: shared power (B)"
}

test "a tie goes to the grid's budget, and then to the first by name" {
  expect faults_of(asking(50), [row("A", 100), row("B", 100, party: :grid)])
    == "slow: shared power (B)"
  expect faults_of(asking(50), [row("B", 100), row("A", 100), row("C", 100)])
    == "slow: shared power (A)"
}

test "two rows of one budget that hold a share together count once" {
  rows = [
    row("A", 100, until: 10m),
    row("A", 100, until: 10m),
    row("B", 100, from: 10m, until: 25m),
  ]
  expect faults_of(asking(50), rows) == "slow: shared power (B)"
}

test "a share that wasn't felt, or that was held only before the charge, names no budget" {
  readings: List<Reading> = [Reading { at: at(0m), kw: 100 }, Reading { at: at(16m), kw: 10 }]
  rows = [row("Ignored", 100, until: 16m), row("Felt", 20, from: 16m)]
  expect faults_of(Attempt { ..charge("a"), readings }, rows) == "slow: shared power (Felt)"

  late: List<Reading> = [
    Reading { at: at(0m), kw: 0, requested_kw: 100 },
    Reading { at: at(20m), kw: 50 },
  ]
  handed_over = [row("Before", 100, until: 20m), row("During", 100, from: 20m)]
  expect faults_of(Attempt { ..charge("a"), readings: late }, handed_over)
    == "late_start: no known cause; slow: shared power (During)"
}

test "a small charge is put down to a share only if full power would have been enough" {
  shared = "shared power (Pole)"
  expect faults_of(asking(5, 1m), [row("Pole", 10)]) == "slow: {shared}; too_little: {shared}"
  expect faults_of(asking(1, 1m), [row("Pole", 10)]) == "slow: {low}; too_little: {shared}"
  expect faults_of(asking(85, 20s), [row("Pole", 170)]) == "too_little: {shared}"
  expect faults_of(asking(5, 10s), [row("Pole", 10)])
    == "slow: {shared}; too_little: no known cause"
}

test "a charger that falls far short of a share that was enough loses its own visit" {
  expect faults_of(asking(0.5), [row("Pole", 100)]) == "slow: {low}; too_little: {low}"
}

test "a restriction that accounts for a fault comes before the shares" {
  limit = Restriction { from: at(0m), until: at(1h), max_kw: 6 }
  expect faults_of(asking(5, 1m), [row("Pole", 10)], [limit])
    == "slow: grid restriction; too_little: grid restriction"
}

test "a share of nothing isn't an outage" {
  nothing = [row("Pole", 0.001, party: :grid)]
  waits = Reading { at: at(0m), kw: 0, requested_kw: 100 }
  expect faults_of(Attempt { ..dud("a"), readings: [waits] }, nothing) == "no_start: no known cause"

  readings: List<Reading> = [waits, Reading { at: at(10m), kw: 100 }]
  expect faults_of(Attempt { ..charge("a"), readings, ending: :fault }, nothing)
    == "late_start: no known cause; interrupted: no known cause"
}

test "a budget at another site holds nobody" {
  var records = Network { attempts: [asking(50)] }
  records.budgets["Breda"] = [row("Pole", 50)]
  expect records.visits(Criteria {})[0].faults().map(fault => fault.cause) == [:low_output]
}
