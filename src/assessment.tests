import ./attempts { Reading }
import ./grid { Restriction, Schedule }
import ./samples { at, charge, dud, known_codes }
import ./units { KilowattHours, Kilowatts, Percent, Power }
import ./vehicles { Step }

// Describes each fault as its problem and its party.
fn faults_of(
  attempt: Attempt,
  limits: [Restriction] = [],
  model_kw: Power? = none,
  criteria: Criteria = Criteria {},
) -> Text {
  var curve = List<Step>()
  if model_kw is some(max_kw) { curve.push(Step { current: :dc, from_percent: 0, max_kw }) }
  assessed = assess(attempt, Timeline(attempt, curve, Schedule(limits)), known_codes, criteria)
  assessed.faults.map(f => "{f.problem}:{f.cause.party()?.name else "nobody"}").join(" ")
}

fn limit(from: Duration, until: Duration, max_kw: Power) -> Restriction {
  Restriction { from: at(from), until: at(until), max_kw }
}

fn Attempt.logging(self, codes: [Text]) -> Attempt { Attempt { ..self, error_codes: codes } }
fn metered(readings: [Reading]) -> Attempt { Attempt { ..charge("a"), readings } }

test "a good charge has no faults, whatever was logged" {
  expect faults_of(charge("a").logging(["hot", "E99"])) == ""
}

test "a failed start takes the first code that explains starting" {
  expect faults_of(dud("a").logging(["E99", "hot", "card", "lock"])) == "no_start:provider"
  expect faults_of(dud("a").logging(["E99", "hot"])) == "no_start:nobody"
}

test "a code explains only the problems of its own criterion" {
  troubled = Attempt {
    ..metered([Reading { at: at(29m), kw: 20 }]),
    ending: each(:fault, :driver),
    error_codes: ["E99", "card", "bms", "hot"],
  }

  last = if troubled.ending is :fault { "interrupted" } else { "too_little" }
  expect faults_of(troubled) == "late_start:provider slow:site {last}:vehicle"
}

test "a driver who gives up isn't blamed" {
  expect faults_of(Attempt { ..dud("a"), ending: :driver }) == "no_start:nobody"
}

test "the grid explains a failed start only if it allowed no power throughout" {
  expect faults_of(dud("a").logging(["lock"]), [limit(0m, 1h, 0)]) == "no_start:grid"
  expect faults_of(dud("a"), [limit(0m, 1h, 4)]) == "no_start:nobody"
  expect faults_of(dud("a"), [limit(50s, 1h, 0)]) == "no_start:nobody"
}

test "an attempt that takes no time is judged by that moment" {
  instant = Attempt { ..dud("a"), ended: at(0s) }
  expect faults_of(instant) == "no_start:nobody"
  expect faults_of(instant, [limit(0m, 1h, 0)]) == "no_start:grid"
}

test "a start is late after a minute, not counting the car's own pause" {
  expect faults_of(metered([Reading { at: at(60s), kw: 100 }])) == ""
  expect faults_of(metered([Reading { at: at(61s), kw: 100 }])) == "late_start:nobody"
  paused = Reading { at: at(10s), kw: 0, requested_kw: 0 }
  expect faults_of(metered([paused, Reading { at: at(20m), kw: 100 }])) == ""
}

test "the grid explains a late start only if power came soon after it" {
  late = metered([Reading { at: at(10m), kw: 100 }])
  expect faults_of(late, [limit(0m, 9m, 0)]) == "late_start:grid"
  expect faults_of(late, [limit(0m, 8m, 0)]) == "late_start:nobody"
}

test "a car at its own limit is no fault, even if the charger logged one" {
  expect faults_of(charge("a", kw: 46).logging(["hot"]), model_kw: 46) == ""
  expect faults_of(metered([Reading { at: at(0s), kw: 9, requested_kw: 9 }]).logging(["hot"])) == ""
}

test "slow charging is blamed only on evidence" {
  slow = charge("a", kw: 20)
  expect faults_of(slow.logging(["hot"]), [limit(0m, 1h, 20)]) == "slow:grid"
  expect faults_of(slow.logging(["hot"]), [limit(0m, 1h, 60)]) == "slow:site"
  expect faults_of(metered([Reading { at: at(0s), kw: 20, requested_kw: 90 }])) == "slow:site"
  expect faults_of(slow, model_kw: each(none, 90)) == "slow:nobody"
  expect faults_of(slow.logging(["card"])) == "slow:nobody"
}

// Ten minutes in which the car asks for 100 kW, and then twenty in which its request is blank.
fn stops_reporting(kw: Power, then_kw: Power) -> Attempt {
  metered([Reading { at: at(0s), kw, requested_kw: 100 }, Reading { at: at(10m), kw: then_kw }])
}

test "one blank request doesn't clear a weak charger" {
  asking = Reading { at: at(1s), kw: 20, requested_kw: 100 }
  expect faults_of(metered([Reading { at: at(0s), kw: 20 }, asking])) == "slow:site"
}

test "low output is under the required percentage of the shown demand" {
  expect faults_of(stops_reporting(59.999, 50)) == "slow:site"
  expect faults_of(stops_reporting(60, 50)) == "slow:nobody"
  expect faults_of(stops_reporting(100, 1)) == "slow:nobody"
}

test "the shown demand is kept to the model's curve and to the restrictions that the car felt" {
  expect faults_of(stops_reporting(40, 10), model_kw: 40) == "slow:nobody"
  expect faults_of(stops_reporting(40, 10), [limit(0m, 10m, 40)]) == "slow:nobody"

  // The car charges straight through the shorter restriction, and feels the longer one.
  readings: List<Reading> = [
    Reading { at: at(0s), kw: 80, requested_kw: 100 },
    Reading { at: at(10m), kw: 10, requested_kw: 100 },
    Reading { at: at(11m), kw: 1 },
  ]
  expect faults_of(metered(readings), [limit(0m, 10m, 50)]) == "slow:site"
  expect faults_of(metered(readings), [limit(0m, 12m, 50)]) == "slow:nobody"
}

// Ten minutes at `kw`, and then twenty at 55 kW.
fn slows_down_from(kw: Power) -> Attempt {
  metered([Reading { at: at(0s), kw }, Reading { at: at(10m), kw: 55 }])
}

test "the grid isn't blamed for a restriction that the car charged straight through" {
  attempt = slows_down_from(each(100, 80))
  restriction = limit(0m, 10m, each(0, 10))
  expect faults_of(attempt.logging(["hot"]), [restriction]) == "slow:site"
  expect faults_of(attempt, [restriction]) == "slow:nobody"

  brief = Attempt { ..charge("a", kw: 85), ended: at(20s) }
  expect faults_of(brief, [limit(0m, 1h, 20)]) == "too_little:nobody"
}

test "a restriction that the car felt doesn't bring back one that it charged straight through" {
  attempt = slows_down_from(100).logging(["hot"])
  expect faults_of(attempt, [limit(0m, 10m, 10), limit(25m, 25m + 1s, each(10, 99))]) == "slow:site"
  expect faults_of(attempt, [limit(0m, 10m, 10), limit(0m, 1h, 99)]) == "slow:site"

  readings: List<Reading> = [Reading { at: at(0s), kw: 85 }, Reading { at: at(19s), kw: 99 }]
  brief = Attempt { ..metered(readings), ended: at(20s) }
  expect faults_of(brief, [limit(0s, 19s, 20), limit(19s, 1h, 99)]) == "too_little:nobody"
}

test "a car felt a restriction if it was kept to it, or was slow under it" {
  expect faults_of(slows_down_from(79.999), [limit(0m, 10m, 10)]) == "slow:grid"

  kept = metered([Reading { at: at(0s), kw: 85 }, Reading { at: at(15m), kw: 70 }])
  expect faults_of(kept, [limit(0m, 15m, 85)]) == "slow:grid"

  // The meter is read only every quarter of an hour, so it shows the restriction late.
  lagging = metered([Reading { at: at(0s), kw: 100 }, Reading { at: at(15m), kw: 20 }])
  expect faults_of(lagging.logging(["hot"]), [limit(10m, 20m, 20)]) == "slow:grid"
  expect faults_of(lagging.logging(["hot"]), [limit(10m, 15m, 20), limit(15m, 20m, 20)])
    == "slow:grid"
}

test "an interruption is blamed on the grid only if it was off at the end" {
  cut = Attempt { ..charge("a"), ending: each(:fault, :unknown) }
  expect faults_of(cut.logging(["bms"])) == "interrupted:vehicle"
  expect faults_of(cut.logging(["hot"]), [limit(30m, 1h, 0)]) == "interrupted:grid"
  expect faults_of(cut, [limit(31m, 1h, 0)]) == "interrupted:nobody"
}

test "an outage that's over just as the attempt ends still explains it" {
  expect faults_of(dud("a").logging(["lock"]), [limit(0m, 1m, 0)]) == "no_start:grid"
  expect faults_of(dud("a"), [limit(0m, 1m - 1us, 0)]) == "no_start:nobody"

  readings: List<Reading> = [Reading { at: at(0s), kw: 100 }, Reading { at: at(10m), kw: 0 }]
  cut = Attempt { ..metered(readings), ending: :fault }.logging(["hot"])
  expect faults_of(cut, [limit(10m, 30m, 0)]) == "slow:grid interrupted:grid"
  expect faults_of(cut, [limit(10m, 30m - 1us, 0)]) == "slow:grid interrupted:site"
}

test "a limit explains a tiny charge only if there was time for more" {
  trickle = charge("a", kw: 0.5).logging(["hot"])
  expect faults_of(trickle, model_kw: 0.5) == "too_little:vehicle"
  expect faults_of(trickle, [limit(0m, 1h, 0.5)]) == "slow:grid too_little:grid"
  expect faults_of(Attempt { ..charge("a", kw: 50), ended: at(5s) }, model_kw: 50)
    == "too_little:nobody"
}

test "a limit explains a tiny charge even if its speed passed" {
  brief = Attempt { ..charge("a", kw: 85), ended: at(20s) }.logging(["hot"])
  expect faults_of(brief, model_kw: 85) == "too_little:vehicle"
  expect faults_of(brief, [limit(0m, 1h, 85)]) == "too_little:grid"
  expect faults_of(brief) == "too_little:site"
}

// Ten seconds at `kw`, of the 100 that the car asks for, and then it gets nothing until `until`.
fn tops_up(kw: Power, then_asks: Power?, until: Duration = 30m) -> Attempt {
  readings: List<Reading> = [
    Reading { at: at(0s), kw, requested_kw: 100 },
    Reading { at: at(10s), kw: 0, requested_kw: then_asks },
  ]
  Attempt { ..metered(readings), ended: at(until) }.logging(["hot"])
}

test "a car that stays plugged in and wants no more explains its own tiny charge" {
  expect faults_of(tops_up(100, then_asks: 0, until: each(18s, 30m))) == "too_little:vehicle"
}

test "a car's pause explains no tiny charge that was hurried, slow or only late" {
  expect faults_of(tops_up(100, then_asks: 0, until: 18s - 1us)) == "too_little:site"
  expect faults_of(tops_up(100, then_asks: none)) == "too_little:site"
  expect faults_of(tops_up(79, then_asks: 0)) == "slow:site too_little:site"

  handshake = Reading { at: at(0s), kw: 0, requested_kw: 0 }
  expect faults_of(metered([handshake, Reading { at: at(30m - 5s), kw: 100 }]))
    == "too_little:nobody"
}

// The car asks for 100 kW throughout.
fn starved(kw: Power, until: Duration = 30m) -> Attempt {
  Attempt { ..metered([Reading { at: at(0s), kw, requested_kw: 100 }]), ended: at(until) }
}

test "low output explains the tiny charge that it leaves, if there was time for more" {
  expect faults_of(starved(0.4, until: each(18s, 30m))) == "slow:site too_little:site"
  expect faults_of(starved(0.4, until: 18s - 1us)) == "slow:site too_little:nobody"
}

test "low output explains a tiny charge only if its slowness is the site's" {
  expect faults_of(starved(0.4).logging(["fan", "cold"])) == "slow:site too_little:site"
  expect faults_of(starved(0.4).logging(["cold", "fan"])) == "slow:vehicle too_little:nobody"
  expect faults_of(starved(80, until: 20s)) == "too_little:nobody"
}

test "a limit or a code explains a tiny charge before low output does" {
  expect faults_of(starved(0.4), [limit(0m, 1h, 0.9)]) == "slow:site too_little:grid"
  expect faults_of(starved(0.4), model_kw: 0.9) == "slow:site too_little:vehicle"
  expect faults_of(starved(0.4).logging(["bms"])) == "slow:site too_little:vehicle"
}

test "a site's code for speed explains no tiny charge that kept up with the shown demand" {
  expect faults_of(charge("a", kw: 0.4).logging(["fan"])) == "slow:site too_little:nobody"

  // The shown demand is 0.5 kWh, of which 0.4 were delivered.
  readings: List<Reading> = [
    Reading { at: at(0s), kw: 70, requested_kw: 100 },
    Reading { at: at(12s), kw: 50 },
  ]
  exact = Attempt { ..metered(readings), ended: at(24s) }.logging(["fan"])
  expect faults_of(exact) == "slow:site too_little:nobody"
}

test "low output explains no failed start or broken-off charge" {
  expect faults_of(starved(0)) == "no_start:nobody"
  expect faults_of(Attempt { ..starved(0.4), ending: each(:fault, :unknown) })
    == "slow:site interrupted:nobody"
}

type Kw = Int where 1 <= it <= 120
type Few = Int where 0 <= it <= 10

data Minute { got: Kw, asked: Kw? }

// A charge on a connector of 100 kW, whose first minutes may be under a restriction.
data Meter { minutes: List<Minute>, model_kw: Kw?, grid_kw: Kw, restricted_minutes: Few }
  where minutes.size > 0

fn Meter.faults(self, criteria: Criteria, codes: [Text] = []) -> Text {
  readings = List.filled_by(@minutes.size, i => Reading {
    at: at(i * 1m),
    kw: Kilowatts(@minutes[i].got),
    requested_kw: @minutes[i].asked.map(kw => Kilowatts(kw)),
  })

  attempt = Attempt { ..charge("a"), ended: at(@minutes.size * 1m), readings }.logging(codes)
  restriction = limit(0m, @restricted_minutes * 1m, Kilowatts(@grid_kw))
  faults_of(attempt, [restriction], @model_kw.map(kw => Kilowatts(kw)), criteria)
}

// In kilowatt-minutes.
data Totals { delivered: Int = 0, for_car: Int = 0, for_grid: Int = 0, shown: Int = 0 }

fn Meter.could_take(self, minute: Minute) -> Int {
  min(100, min(minute.asked else 100, @model_kw else 100))
}

fn Meter.model_totals(self, min_speed: Percent) -> Totals {
  is_felt = @minutes.first_items(@restricted_minutes).any(minute => {
    @grid_kw < @could_take(minute)
      and (minute.got <= @grid_kw or 100 * minute.got < min_speed * @could_take(minute))
  })

  var totals = Totals {}
  for index, minute in @minutes {
    var allowed = @could_take(minute)
    if is_felt and index < @restricted_minutes { allowed = min(allowed, @grid_kw) }
    totals.delivered += minute.got
    totals.for_car += @could_take(minute)
    totals.for_grid += allowed
    totals.shown += if minute.asked is none { minute.got } else { allowed }
  }

  totals
}

fn Totals.model_speed(self, min_speed: Percent) -> Text {
  if 100 * @delivered >= min_speed * @for_car { return "" }
  if 100 * @delivered >= min_speed * @for_grid { return "slow:grid" }
  if 100 * @delivered >= min_speed * @shown { "slow:nobody" } else { "slow:site" }
}

test "low output agrees with a plain model, whichever requests are blank" (
  meter: Meter,
  min_speed: Percent,
) {
  expect meter.faults(Criteria { min_speed_percent: min_speed, min_kwh: 0.001 })
    == meter.model_totals(min_speed).model_speed(min_speed)
}

test "a small charge that no limit explains is the site's just if it starved the car" (
  meter: Meter,
  min_speed: Percent,
  margin: Kw,
) {
  totals = meter.model_totals(min_speed)

  // This many watt-hours is a little more than was delivered, so the charge is always too small.
  needed = (totals.delivered + margin) * 1000 / 60
  criteria = Criteria { min_speed_percent: min_speed, min_kwh: KilowattHours.units(needed) }
  found = meter.faults(criteria, each([], ["fan"], ["cold", "fan"]))
  if found.ends_with("too_little:grid") or found.ends_with("too_little:vehicle") { return }

  is_starved = found.contains("slow:site")
    and 100 * totals.delivered < min_speed * totals.shown
    and totals.shown * 1000 >= needed * 60
  expect found.ends_with(if is_starved { "too_little:site" } else { "too_little:nobody" })
}

test "a restriction below 0.05 kW is taken as written" {
  expect faults_of(dud("a"), [limit(0m, 1h, 0.04)]) == "no_start:nobody"
}

test "a car that asks for a standby draw before its charge isn't late" {
  asks_a_little: List<Reading> = [
    Reading { at: at(0m), kw: 0.04, requested_kw: 0.04 },
    Reading { at: at(10m), kw: 100 },
  ]
  expect faults_of(metered(asks_a_little)) == ""
}

test "a car that asks for a standby draw after its charge isn't slow" {
  readings: List<Reading> = [
    Reading { at: at(0m), kw: 11, requested_kw: 11 },
    Reading { at: at(10m), kw: 0.04, requested_kw: 0.04 },
  ]
  expect faults_of(Attempt { ..metered(readings), ended: at(13h + 10m) }) == ""
}

// The answers below may look like mistakes, but each follows a rule in NOTES.md or README.md.
test "a car that never asks for power didn't start, and isn't blamed for it" {
  expect faults_of(metered([Reading { at: at(0s), kw: 0, requested_kw: 0 }])) == "no_start:nobody"
}

test "a restriction that the readings exceed still explains a slow car or a broken-off charge" {
  expect faults_of(charge("a", kw: 50), [limit(0m, 1h, 20)]) == "slow:grid"
  expect faults_of(Attempt { ..charge("a"), ending: :fault }, [limit(0m, 1h, 0)])
    == "interrupted:grid"
}

test "a restriction that the car felt for one second counts for all of its time" {
  expect faults_of(slows_down_from(100).logging(["hot"]), [limit(0m, 10m + 1s, 10)]) == "slow:grid"
}

test "an outage that takes most of an attempt explains no failed start or tiny charge" {
  expect faults_of(dud("a").logging(["lock"]), [limit(1s, 1h, 0)]) == "no_start:site"

  late = metered([Reading { at: at(30m - 10s), kw: 100 }]).logging(["hot"])
  expect faults_of(late, [limit(0m, 30m - 10s, 0)]) == "late_start:grid too_little:site"
}

test "without requests, a gap in the power is parking unless more power follows" {
  stops: List<Reading> = [Reading { at: at(0s), kw: 100 }, Reading { at: at(1m), kw: 0 }]
  expect faults_of(metered(stops).logging(["hot"])) == ""
  expect faults_of(metered(stops + [Reading { at: at(30m), kw: 0.1 }]).logging(["hot"]))
    == "slow:site"
}
