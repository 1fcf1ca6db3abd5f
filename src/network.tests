// These follow generated charges from the records to the verdict.
import ./attempts { Ending, Reading }
import ./grades
import ./grid { Restriction }
import ./json_report
import ./samples { at, charge, known_codes, plug }
import ./sites
import ./units { Kilowatts, Percent, Power }

type Minute = Int where 0 <= it < 30
type Kw = Int where 1 <= it <= 120

// A charge of half an hour on a connector of 100 kW, whose charger logs that it overheated. The
// battery reaches 80% at minute `taper`, where the car's limit and the power both change. The level
// is reported then and at the start, and the readings at the minutes in `blanks` leave it out.
data Story {
  taper: Minute,
  blanks: List<Minute>,
  car: (Kw, Kw),
  delivered: (Kw, Kw),
  restrictions: List<(Minute, Minute, Kw)>,
}

fn Story.visit(self, criteria: Criteria) -> Visit {
  var readings = List<Reading>()
  for minute in 0..30 {
    kw = Kilowatts(if minute < @taper { @delivered.0 } else { @delivered.1 })
    if minute == @taper {
      readings.push(Reading { at: at(minute * 1m), kw, battery_percent: 80 })
    } else if minute == 0 {
      readings.push(Reading { at: at(0m), kw, battery_percent: 20 })
    } else if @blanks.has(minute) {
      readings.push(Reading { at: at(minute * 1m), kw })
    }
  }

  var records = Network {
    attempts: [Attempt { ..charge("a"), model: "Kona", readings, error_codes: ["hot"] }],
    error_codes: known_codes,
  }

  records.curves["Kona"] = [
    vehicles.Step { current: :dc, from_percent: 0, max_kw: Kilowatts(@car.0) },
    vehicles.Step { current: :dc, from_percent: 80, max_kw: Kilowatts(@car.1) },
  ]
  records.restrictions["Utrecht"] = Schedule(@restrictions.map(((from, until, kw)) => {
    Restriction { from: at(from * 1m), until: at(until * 1m), max_kw: Kilowatts(kw) }
  }))

  records.visits(criteria)[0]
}

fn Story.grid_limit(self, minute: Int) -> Kw? {
  @restrictions.filter(((from, until, _)) => from <= minute < until).map(period => period.2).min()
}

// Adds up the energy a minute at a time, for each run of minutes with one grid limit.
fn Story.model_blame(self, min_speed: Percent) -> Text {
  var delivered = 0, car_allows = 0, withheld = 0
  minutes = List.filled_by(30, minute => minute)
  for run in minutes.chunks_by(minute => @grid_limit(minute)) {
    var cut = 0, is_felt = false
    for minute in run {
      got = if minute < @taper { @delivered.0 } else { @delivered.1 }
      could_take: Int = min(100, if minute < @taper { @car.0 } else { @car.1 })
      limit: Int = min(could_take, @grid_limit(minute) else 100)
      delivered += got
      car_allows += could_take
      cut += could_take - limit
      if limit < could_take and (got <= limit or 100 * got < min_speed * could_take) {
        is_felt = true
      }
    }

    if is_felt { withheld += cut }
  }

  if 100 * delivered >= min_speed * car_allows { return "nobody" }
  if 100 * delivered >= min_speed * (car_allows - withheld) { "grid" } else { "site" }
}

test "the blame for speed agrees with a plain model" (story: Story, min_speed: Percent) {
  verdict = story.visit(Criteria { min_speed_percent: min_speed }).verdict
  expect (verdict.fault()?.cause.responsibility() else "nobody") == story.model_blame(min_speed)
}

test "a car that follows its own curve costs the site nothing" (story: Story, min_speed: Percent) {
  criteria = Criteria { min_speed_percent: min_speed, min_kwh: each(0.5, 50) }
  visit = Story { ..story, delivered: story.car }.visit(criteria)
  expect grades.grade([visit], :at_worst, criteria)?.score == 100
}

type Early = Int where 0 <= it <= 10
type Cap = Int where 1 <= it < 100

// The car gets the connector's full power for ten minutes, and anything may happen after eleven.
test "restrictions that the car charged straight through change no fault" (
  story: Story,
  ignored: List<(Early, Early, Cap)>,
  min_speed: Percent,
) {
  criteria = Criteria { min_speed_percent: min_speed, min_kwh: each(0.5, 45) }
  without = Story {
    ..story,
    taper: 10,
    car: (100, story.car.1),
    delivered: (100, story.delivered.1),
    restrictions: story.restrictions.map(((from, until, kw)) => (max(from, 11), until, kw)),
  }

  var restricted = copy without
  for period in ignored { restricted.restrictions.push(period) }
  expect restricted.visit(criteria).faults() == without.visit(criteria).faults()
}

test "a car that arrives below its curve's first step isn't slow at the curve's peak" {
  readings: List<Reading> = [Reading { at: at(0m), kw: 46, battery_percent: each(none, 10, 9) }]
  var records = Network {
    attempts: [Attempt { ..charge("a"), model: "Leaf", readings, error_codes: ["hot"] }],
    error_codes: known_codes,
  }

  records.curves["Leaf"] = [
    vehicles.Step { current: :dc, from_percent: 10, max_kw: 46 },
    vehicles.Step { current: :dc, from_percent: 80, max_kw: 20 },
  ]
  expect records.visits(Criteria {})[0].verdict == :smooth
}

// What a reading says of the battery. A repeat before the attempt's first level says nothing.
type Level = reported(Percent) | repeated | blank

data Sample { minutes_later: Minute, kw: Kw?, requested_kw: Kw?, level: Level }
data Try { samples: List<Sample>, ending: Ending }

// One driver's tries, back to back, on a charger that logs that it overheated.
data Stop { tries: List<Try>, restrictions: List<(Minute, Minute, Kw?)> }

fn power(kw: Kw?) -> Power { Kilowatts(kw else 0) }

fn Try.attempt(self, id: Str, began: Moment, gives_repeats: Bool) -> Attempt {
  var readings = List<Reading>(), last: Percent? = none, now = began
  for sample in @samples {
    now += sample.minutes_later * 1m
    if sample.level is :reported(level) { last = level }
    is_given = sample.level is :reported(_) or (sample.level is :repeated and gives_repeats)
    readings.push(Reading {
      at: now,
      kw: power(sample.kw),
      battery_percent: if is_given { last } else { none },
      requested_kw: sample.requested_kw.map(kw => power(kw)),
    })

    now += 1m
  }

  Attempt {
    ..charge(id),
    began,
    ended: now,
    ending: @ending,
    model: "Kona",
    error_codes: ["hot"],
    readings,
  }
}

fn Stop.records(self, gives_repeats: Bool) -> Network {
  var records = Network { attempts: [], error_codes: known_codes }
  for index, tried in @tries {
    began = records.attempts.last()?.ended else at(0m)
    records.attempts.push(tried.attempt("{index}", began, gives_repeats))
  }

  records.curves["Kona"] = [
    vehicles.Step { current: :dc, from_percent: 2, max_kw: 40 },
    vehicles.Step { current: :dc, from_percent: 20, max_kw: 90 },
    vehicles.Step { current: :dc, from_percent: 80, max_kw: 10 },
    vehicles.Step { current: :dc, from_percent: 100, max_kw: 0 },
  ]
  records.restrictions["Utrecht"] = Schedule(@restrictions.map(((from, until, kw)) => {
    Restriction { from: at(from * 1m), until: at(until * 1m), max_kw: power(kw) }
  }))

  records
}

// The request and the model's limit at one moment, from the attempt's own readings so far.
fn model_limits(attempt: Attempt, moment: Moment) -> (Power?, Power?) {
  so_far = attempt.readings.filter(reading => reading.at <= moment)
  limit: Power? = match so_far.filter_map(reading => reading.battery_percent).last() {
    none => 90
    some(0..=1) => 90
    some(2..=19) => 40
    some(20..=79) => 90
    some(80..=99) => 10
    some(_) => 0
  }

  (so_far.last()?.requested_kw, limit)
}

test "the car's limits at each minute agree with a plain model" (stop: Stop) {
  records = stop.records(gives_repeats: true)
  for attempt in records.attempts {
    var now = attempt.began
    for stretch in records.timeline(attempt).stretches {
      for _ in 0..stretch.length / 1m {
        expect (stretch.requested_kw, stretch.model_limit) == model_limits(attempt, now)
        now += 1m
      }
    }

    expect now == attempt.ended
  }
}

test "leaving out a repeated level changes no verdict, cause or grade" (
  stop: Stop,
  min_speed: Percent,
) {
  criteria = Criteria { min_speed_percent: min_speed, min_kwh: each(0.5, 50) }
  full = stop.records(gives_repeats: true).visits(criteria)
  sparse = stop.records(gives_repeats: false).visits(criteria)
  expect json_report.of_visits(sparse) == json_report.of_visits(full)
  for outlook in grades.Outlook.all {
    expect grades.grade(sparse, outlook, criteria) == grades.grade(full, outlook, criteria)
  }
}

// Two sites with two plugs and a budget each. There are few drivers and times, so that attempts
// often overlap or begin together.
type Name = x | y
type Slot = Int where 0 <= it <= 5

data Session {
  site: Name,
  connector: Name,
  card: Name?,
  from: Slot,
  slots: Slot,
  ending: Ending?,  // None for unknown, so that it's drawn often.
  metered: [(Kw?, Kw?)?; 6],
}

fn Session.attempt(self, id: Str) -> Attempt {
  readings = List.filled_by(@slots + 1, slot => slot).filter_map(slot => {
    (kw, asked) = try @metered[slot]
    Reading { at: at((@from + slot) * 10m), kw: power(kw), requested_kw: asked.map(k => power(k)) }
  })

  Attempt {
    id,
    connector: plug(@connector.name, @site.name),
    began: at(@from * 10m),
    ended: at((@from + @slots) * 10m),
    ending: @ending else :unknown,
    card: @card?.name,
    readings,
  }
}

fn attempts_of(sessions: [Session]) -> List<Attempt> {
  List.filled_by(sessions.size, i => sessions[i].attempt("{i}"))
}

fn visits_of(attempts: [Attempt]) -> List<Visit> {
  var records = Network { attempts }
  for site in Name.all {
    records.budgets[site.name] = [Budget { name: "Pole", max_kw: 60, party: :grid }]
  }

  records.visits(Criteria {})
}

// All that the command can print of these attempts.
fn reports_of(attempts: [Attempt]) -> Text { reports_on(visits_of(attempts)) }

fn reports_on(found: [Visit]) -> Text {
  json_report.of_visits(found) + json_report.of_sites(sites.report([], found, Criteria {}))
}

// When an attempt is cut short, if it is.
fn model_cut(open: Attempt, attempts: [Attempt]) -> Moment? {
  if open.ending is not :unknown { return none }
  attempts
    .filter(other => other.connector == open.connector and open.began < other.began < open.ended)
    .map(other => other.began)
    .min()
}

test "attempts that were left open are judged as a plain model cuts them" (
  sessions: List<Session>,
) {
  attempts = attempts_of(sessions)
  expected = attempts.map(attempt => {
    ended = model_cut(attempt, attempts) else return attempt
    Attempt { ..attempt, ended, readings: attempt.readings.filter(reading => reading.at < ended) }
  })

  for visit in visits_of(attempts) {
    for tried in visit.tries { expect expected.has(tried.attempt) }
  }

  expect reports_of(attempts) == reports_of(expected)
}

test "once an attempt is cut short, a later end changes no report" (sessions: List<Session>) {
  attempts = attempts_of(sessions)
  moved = attempts.map(attempt => {
    is_cut = model_cut(attempt, attempts) is not none
    if is_cut { Attempt { ..attempt, ended: attempt.ended + 10_000h } } else { attempt }
  })

  expect reports_of(moved) == reports_of(attempts)
}

type Standby = Int where 0 < it < 50

test "a standby draw in place of a reading of 0 changes no report" (
  sessions: List<Session>,
  draw: Standby,
) {
  attempts = attempts_of(sessions)
  drawing = attempts.map(attempt => {
    readings = attempt.readings.map(reading => {
      if reading.kw == 0 { Reading { ..reading, kw: Kilowatts.units(draw) } } else { reading }
    })

    Attempt { ..attempt, readings }
  })

  expect reports_of(drawing) == reports_of(attempts)
}

// Powers on both sides of 0.05 kW are drawn often, and so are those of a real charge.
type FewWatts = Int where 0 <= it <= 60
type Amount = trickle(FewWatts) | full(Kw)
type Band = Int where 0 <= it < 3

fn Amount.power(self) -> Power {
  match self {
    :trickle(watts) => Kilowatts.units(watts)
    :full(kw) => Kilowatts(kw)
  }
}

// A reading, with how long it holds and the step of the curve that the battery is at.
data Spell { minutes: Minute, kw: Amount, asked: Amount?, band: Band }
data Guest { spells: List<Spell>, curve: [Amount; 3], ending: Ending }

// Two cars that come together and share a budget. Their chargers log the site's codes.
data Pair { guests: [Guest; 2], budget: Kw, restriction: (Minute, Minute, Amount) }

fn Guest.attempt(self, id: Str) -> Attempt {
  var readings = List<Reading>(), now = at(0m)
  for spell in @spells {
    readings.push(Reading {
      at: now,
      kw: spell.kw.power(),
      battery_percent: 40 * spell.band,
      requested_kw: spell.asked?.power(),
    })

    now += (spell.minutes + 1) * 1m
  }

  Attempt {
    ..charge(id, on: id),
    ended: now,
    ending: @ending,
    card: id,
    model: id,
    error_codes: ["lock", "hot"],
    readings,
  }
}

fn Pair.records(self) -> Network {
  var records = Network { attempts: [], error_codes: known_codes }
  for index, guest in @guests {
    records.attempts.push(guest.attempt("{index}"))
    records.curves["{index}"] = List.filled_by(3, band => {
      vehicles.Step { current: :dc, from_percent: 40 * band, max_kw: guest.curve[band].power() }
    })
  }

  (from, until, most) = @restriction
  restriction = Restriction { from: at(from * 1m), until: at(until * 1m), max_kw: most.power() }
  records.restrictions["Utrecht"] = Schedule([restriction])
  records.budgets["Utrecht"] = [Budget { name: "Pole", max_kw: Kilowatts(@budget), party: :site }]
  records
}

test "a car whose meter shows at least its own limit is never slow or late" (pair: Pair) {
  var served = copy pair
  for edit guest in served.guests {
    for edit spell in guest.spells {
      most = guest.curve[spell.band]
      limit = if spell.asked is some(asked) and asked.power() < most.power() { asked } else { most }
      if spell.kw.power() < limit.power() { spell.kw = limit }
    }
  }

  strictest = Criteria { max_start_wait: 0s, min_speed_percent: 100 }
  for visit in served.records().visits(strictest) {
    expect visit.faults().all(fault => fault.problem is not :slow | :late_start)
  }
}

fn Amount.zeroed(self) -> Amount {
  if @power() < 0.05 { :trickle(0) } else { self }
}

test "writing 0 for a reading, a request or a step below 0.05 kW changes no report" (pair: Pair) {
  var zeroed = copy pair
  changed = each("readings", "requests", "steps")
  for edit guest in zeroed.guests {
    for edit most in guest.curve {
      if changed == "steps" { most = most.zeroed() }
    }

    for edit spell in guest.spells {
      if changed == "readings" { spell.kw = spell.kw.zeroed() }
      if changed == "requests" { spell.asked = spell.asked?.zeroed() }
    }
  }

  expect reports_on(zeroed.records().visits(Criteria {}))
    == reports_on(pair.records().visits(Criteria {}))
}
