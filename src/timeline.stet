// Lines up an attempt's readings with the limits of its car, of the grid and of its site's budgets.
part proofs/timeline, proofs/totals, proofs/shares

import ./attempts { Attempt, Connector, Reading }
import ./blame
import ./budgets { Car }
import ./facts { Facts, Site }
import ./faults { Holder }
import ./grid { Schedule }
import ./speed
import ./supply { Supply, Want, cars_at }
import ./units { Percent, Power }
import ./vehicles

pub type Length = Duration where it >= 0s

// A time in which neither the power nor a limit changes. A limit is none if we know of none.
pub data Stretch {
  from: Moment,
  length: Length,
  kw: Power,
  requested_kw: Power? = none,
  model_limit: Power? = none,
  grid_limit: Power? = none,
  grid_since: Moment? = none,  // The stretches under one restriction have this in common.
  held_share: Power? = none,   // The car's share, if a budget holds it below its other limits.
  held_since: Moment? = none,  // The stretches under one held share have this in common.
}

// The lower of what the car asked for and what its model can take.
pub fn Stretch.car_limit(self) -> Power? {
  requested = @requested_kw else return @model_limit
  min(requested, @model_limit else requested)
}

pub fn Stretch.is_grid_off(self) -> Bool { @grid_limit == 0 }
pub fn Stretch.is_car_paused(self) -> Bool { @car_limit() == 0 }

// Adds something up over time. Watts make microjoules.
pub spec fn over_time(stretches: [Stretch], amount: fn(Stretch) -> Int) -> Int {
  stretches.sum(stretch => amount(stretch) * stretch.length.micros())
}

// Covers the whole attempt, in order. A change at its very end makes a stretch of no length.
pub type Timeline { pub readonly stretches: List<Stretch>, pub readonly facts: ProofOnly<Facts> }
  claim @stretches.size > 0
  claim are_end_to_end(@stretches, @facts.attempt)

  // At every instant, the power and the limits are those that the records give.
  claim every index, stretch in @stretches {
    every instant in edge(@stretches, index, @facts)..edge(@stretches, index + 1, @facts) {
      stretch.shows(@facts, instant)
    }
  }

spec fn are_end_to_end(stretches: [Stretch], attempt: Attempt) -> Bool {
  stretches.first()?.from == attempt.began
    and (every index, stretch in stretches {
      stretch.from <= attempt.ended
        and stretch.length == (stretches.get(index + 1)?.from else attempt.ended) - stretch.from
    })
    and every j in 0..stretches.size {
      every i in 0..j { stretches[i].from < stretches[j].from }
    }
}

// Where a stretch begins. The last one holds through the attempt's last instant.
spec fn edge(stretches: [Stretch], index: Int, facts: Facts) -> Int {
  if 0 <= index < stretches.size { stretches[index].from.micros() } else { facts.ended() + 1 }
}

pub spec fn Stretch.shows(self, facts: Facts, instant: Int) -> Bool {
  @shows_limits(facts, instant) and if instant < facts.ended() { @shows_share(facts, instant) }
}

spec fn Stretch.shows_limits(self, facts: Facts, instant: Int) -> Bool {
  @kw.units == facts.watts(instant)
    and @requested_kw == facts.request(instant)
    and @model_limit == facts.model_limit(instant)
    and @grid_limit == facts.grid_limit(instant)
    and @grid_since == facts.grid_since(instant)
}

// The same budgets hold the same share all through a stretch.
pub spec fn Stretch.shows_share(self, facts: Facts, instant: Int) -> Bool {
  opaque
  @held_share?.units == facts.held_share(instant)
    and @held_since?.micros() == facts.held_since(instant)
    and facts.held_share(@from.micros()) == facts.held_share(instant)
    and every holder: Holder {
      facts.is_held_by(holder, @from.micros()) == facts.is_held_by(holder, instant)
    }
}

// The site of an attempt whose neighbours are left out.
pub fn alone() -> ProofOnly<Site> { proof_only(Site {}) }

// `site` is only for the claims, which say what the supply stands for.
pub fn Timeline.new(
  attempt: Attempt,
  curve: [vehicles.Step],
  schedule: Schedule,
  supply: Supply = Supply.unshared(),
  site: ProofOnly<Site> = alone(),
) -> Timeline {
  spec facts = Facts { attempt, curve, schedule, site }
  proved require supply.divides(site, attempt.connector.name)
  claim identical(result.facts, facts)

  starts = starts_of(attempt, schedule, supply)
  var stretches = List<Stretch>(), battery: Percent? = none
  for index, start in starts {
    invariant battery == level_before(facts, starts, index)
    invariant stretches.size == index
    invariant every i, stretch in stretches {
      stretch.from == starts[i]
        and stretch.length == (starts.get(i + 1) else attempt.ended) - starts[i]
    }

    invariant every stretch in stretches { stretch.shows(facts, stretch.from.micros()) }

    reading = reading_at(attempt, start)

    // Every reading starts a stretch, so this is the last level that was reported.
    battery = reading.battery_percent else battery
    prove battery == facts.level(start.micros()) by { level_carries(facts, starts, index) }
    var stretch = Stretch {
      from: start,
      length: (starts.get(index + 1) else attempt.ended) - start,
      kw: reading.power(),
      requested_kw: reading.request(),
      model_limit: vehicles.limit(curve, attempt.connector.current, battery),
      grid_limit: schedule.limit_at(start),
      grid_since: schedule.last_change_by(start),
    }

    if budgets.lowest_over(supply.ceilings_at(start), attempt.connector.name) is some(ceiling)
        and ceiling < wanted(stretch, attempt.connector.rated_kw) {
      stretch.held_share = ceiling
      is_same = stretches.last()?.held_share == ceiling
      stretch.held_since = if is_same { stretches.last()?.held_since } else { start }
    }

    prove if start < attempt.ended { stretch.shows_share(facts, start.micros()) } by {
      share_carries(facts, supply, starts, index, stretch, stretches.last())
    }

    stretches.push(stretch)
  }

  prove every index, stretch in stretches {
    every instant in edge(stretches, index, facts)..edge(stretches, index + 1, facts) {
      stretch.shows(facts, instant)
    }
  } by {
    stays_steady(facts, starts, stretch, index, instant)
    if instant < facts.ended() {
      share_stays_steady(facts, supply, starts, stretch, index, instant)
    }
  }

  Timeline { stretches, facts: proof_only(facts) }
}

// The attempt's first moment, and each later one at which the power or a limit may change.
fn starts_of(attempt: Attempt, schedule: Schedule, supply: Supply) -> List<Moment> {
  claim are_starts(result, attempt, schedule) and has_changes(result, attempt, supply)

  var starts = schedule.limits.changes_in(attempt.began, attempt.ended)
  starts.append(supply.ceilings.changes_in(attempt.began, attempt.ended))
  spec changes = starts
  starts.push(attempt.began)
  for reading in attempt.readings {
    invariant every change in changes { starts.has(change) }

    starts.push(reading.at)
  }

  starts.sort()
  starts.dedup()
  prove every change in changes { starts.has(change) }
  starts
}

spec fn are_starts(starts: [Moment], attempt: Attempt, schedule: Schedule) -> Bool {
  starts.first() == attempt.began
    and (every start in starts { attempt.began <= start <= attempt.ended })
    and (every j in 0..starts.size {
      every i in 0..j { starts[i] < starts[j] }
    })
    and (every reading in attempt.readings { starts.has(reading.at) })
    and every instant in attempt.began.micros() + 1..attempt.ended.micros() + 1 {
      if schedule.changes_at(instant) {
        any start in starts { start.micros() == instant }
      }
    }
}

spec fn has_changes(starts: [Moment], attempt: Attempt, supply: Supply) -> Bool {
  every instant in attempt.began.micros() + 1..attempt.ended.micros() + 1 {
    if supply.changes_at(instant) {
      any start in starts { start.micros() == instant }
    }
  }
}

// No power flows before the first reading.
fn reading_at(attempt: Attempt, at: Moment) -> Reading {
  claim result == (attempt.latest_reading(at.micros()) else Reading { at, kw: 0 })

  taken = attempt.readings.partition_point(reading => reading.at <= at)
  attempt.readings[..taken].last() else Reading { at, kw: 0 }
}

// The time before any power flowed, which is the whole attempt if none did.
pub fn Timeline.waiting(self) -> [Stretch] {
  claim never panics
  claim @is_part(result, 0, instant => @facts.is_waiting(instant))

  end = @stretches.find_where(stretch => stretch.kw > 0) else @stretches.size
  proof wait_ends_at(self, end)
  @stretches[..end]
}

// From the first power until the car last took or asked for any, or else sat through the grid
// outage that cut it off. After that the car is only parked, which mustn't look like slow charging.
pub fn Timeline.charging(self) -> [Stretch] {
  claim never panics
  claim terminates
  claim @is_part(result, @waiting().size, instant => @facts.is_charging(instant))

  first = @waiting().size
  rest = @stretches[first..]
  last = rest.find_last_where(is_active) else return rest
  var end = last + 1
  while end < rest.size and rest[end].is_grid_off() { end += 1 }

  prove every instant in @facts.began()..@facts.ended() + 1 {
    @facts.is_charging(instant)
      == (edge(@stretches, first, @facts) <= instant < edge(@stretches, first + end, @facts))
  } by {
    charging_ends_at(self, first, first + last, first + end, instant)
  }

  rest[..end]
}

// The time after the charge.
pub fn Timeline.parking(self) -> [Stretch] {
  claim never panics
  claim @is_part(result, @stretches.size - result.size, instant => @facts.is_parked(instant))

  @stretches[@waiting().size + @charging().size..]
}

// `part` is the stretches from `first` on that hold the instants which `is_in` picks, and no
// others.
pub spec fn Timeline.is_part(self, part: [Stretch], first: Int, is_in: fn(Int) -> Bool) -> Bool {
  end = first + part.size
  0 <= first
    and end <= @stretches.size
    and part == @stretches[first..end]
    and every instant in @facts.began()..@facts.ended() + 1 {
      is_in(instant) == (edge(@stretches, first, @facts) <= instant < edge(@stretches, end, @facts))
    }
}

fn is_active(stretch: Stretch) -> Bool {
  stretch.kw > 0 or (stretch.requested_kw is some(requested) and requested > 0)
}

// The most that a share could rise to. A car that neither takes nor asks for power has none.
fn wanted(stretch: Stretch, rated: Power) -> Power {
  if is_active(stretch) { speed.all_allow(stretch, rated) } else { 0 }
}

// What the car wants of its site's budgets. Readings that don't change that make one want.
pub fn Timeline.wants(self, connector: Connector) -> List<Want> {
  from connector
  proved require connector == @facts.attempt.connector
  claim every instant: Int {
    cars_at(result, instant) == facts.cars_among([@facts], instant)
  }

  var wants = List<Want>()
  for index, stretch in @stretches {
    invariant are_wants_until(wants, @facts, @time_at(index))

    proof stretch_is_wanted(self, index)
    spec before = wants
    max_kw = wanted(stretch, connector.rated_kw)
    if max_kw == 0 { continue }

    until = stretch.from + stretch.length
    if edit wants.last() is some(last)
        and last.until == stretch.from
        and last.car.max_kw == max_kw {
      last.until = until
    } else {
      wants.push(Want { car: Car { connector: connector.name, max_kw }, from: stretch.from, until })
    }

    proof want_is_added(before, wants, @facts, stretch.from, until, max_kw)
  }

  wants
}

// The outage may begin, or be over, just as the attempt ends.
pub fn Timeline.ends_with_grid_off(self) -> Bool {
  claim result == blame.ends_with_grid_off(@facts)

  @stretches[@last_in_time()].is_grid_off()
    or (@stretches.last() is some(last) and last.is_grid_off())
}

pub fn Timeline.is_grid_off_throughout(self) -> Bool {
  claim result == blame.is_grid_off_throughout(@facts)

  during = @stretches[..@last_in_time() + 1]
  prove every index, stretch in during {
    @facts.began() <= @edge(index) <= @facts.last_instant() and stretch.shows(@facts, @edge(index))
  }

  prove every instant in @facts.began()..@facts.last_instant() + 1 {
    any stretch in during { stretch.is_grid_off() == @facts.is_grid_off(instant) }
  } by {
    prove during[@position_at(instant)].shows(@facts, instant)
  }

  during.all(stretch => stretch.is_grid_off())
}

// The position of the last stretch that takes any time, or of the only one.
fn Timeline.last_in_time(self) -> Int {
  claim result == @position_at(@facts.last_instant())

  @stretches.find_last_where(stretch => stretch.length > 0s) else 0
}
