// First each instant is the same, then each total, and then each fault.
part of equivalence

proof fn same_last_level(reworded: [Reading], original: [Reading], count: Int) {
  require readings_say_the_same(reworded, original) and 0 <= count <= original.size
  claim last_level(reworded[..count]) == last_level(original[..count])
  decreases count

  if count > 0 { same_last_level(reworded, original, count - 1) }
}

// The peak may be another step, but only if every step counts as 0.
proof fn same_model_limit(reworded: [Step], original: [Step], current: Current, level: Percent?) {
  require steps_say_the_same(reworded, original)
  claim as_counted(step_in_force(reworded, current, level)?.max_kw)
    == as_counted(step_in_force(original, current, level)?.max_kw)

  peak_is_highest(reworded, current)
  peak_is_highest(original, current)
}

proof fn peak_is_highest(curve: [Step], current: Current) {
  claim every step in curve {
    if step.current == current {
      step_in_force(curve, current, none) is some(peak) and step.max_kw <= peak.max_kw
    }
  }

  if curve.size > 0 { peak_is_highest(curve[..curve.size - 1], current) }
}

// Apart from their attempts, the two networks differ only in how their curves are written.
spec fn have_same_setting(reworded: Network, original: Network) -> Bool {
  identical(reworded, Network { ..original, attempts: reworded.attempts, curves: reworded.curves })
    and curves_say_the_same(reworded.curves, original.curves)
}

spec fn are_twins(a: Facts, b: Facts) -> Bool {
  says_the_same(a.attempt, b.attempt)
    and steps_say_the_same(a.curve, b.curve)
    and identical(a.schedule, b.schedule)
}

// How many readings had been taken by then.
spec fn taken_by(attempt: Attempt, instant: Int) -> Int {
  claim 0 <= result <= attempt.readings.size
  claim every i, reading in attempt.readings { (reading.at.micros() <= instant) == (i < result) }

  attempt.readings.find_where(reading => reading.at.micros() > instant) else attempt.readings.size
}

proof fn level_is_last_taken(facts: Facts, instant: Int) {
  spec count = taken_by(facts.attempt, instant)
  claim facts.level(instant) == last_level(facts.attempt.readings[..count])
  claim facts.attempt.latest_reading(instant) == facts.attempt.readings.get(count - 1)
}

proof fn same_instant(a: Facts, b: Facts, instant: Int) {
  require are_twins(a, b)
  claim agree_at(a, b, instant)

  spec count = taken_by(a.attempt, instant)
  level_is_last_taken(b, instant)
  same_last_level(a.attempt.readings, b.attempt.readings, count)
  same_model_limit(a.curve, b.curve, a.attempt.connector.current, a.level(instant))
}

spec fn agree_at(a: Facts, b: Facts, instant: Int) -> Bool {
  a.watts(instant) == b.watts(instant)
    and a.request(instant) == b.request(instant)
    and a.model_limit(instant) == b.model_limit(instant)
    and a.grid_limit(instant) == b.grid_limit(instant)
}

spec fn agree(a: Facts, b: Facts) -> Bool {
  a.began() == b.began()
    and a.ended() == b.ended()
    and a.rated() == b.rated()
    and every instant in a.began()..a.ended() + 1 { agree_at(a, b, instant) }
}

proof fn same_phase(a: Facts, b: Facts, instant: Int) {
  require agree(a, b) and a.began() <= instant <= a.ended()
  claim same_state(a, b, instant)

  prove every other in a.began()..a.ended() + 1 {
    a.is_active(other) == b.is_active(other) and a.is_grid_off(other) == b.is_grid_off(other)
  }

  prove a.is_waiting(instant) == b.is_waiting(instant)
  prove a.is_charging(instant) == b.is_charging(instant)
}

spec fn same_state(a: Facts, b: Facts, instant: Int) -> Bool {
  a.watts(instant) == b.watts(instant)
    and a.request(instant) == b.request(instant)
    and a.is_waiting(instant) == b.is_waiting(instant)
    and a.is_charging(instant) == b.is_charging(instant)
    and a.is_car_paused(instant) == b.is_car_paused(instant)
    and a.is_grid_off(instant) == b.is_grid_off(instant)
    and a.car_allows(instant) == b.car_allows(instant)
    and a.all_allow(instant) == b.all_allow(instant)
}

// All that a fault or its cause is decided by, apart from the shares.
spec fn same_totals(a: Facts, b: Facts, criteria: Criteria) -> Bool {
  a.delivered() == b.delivered()
    and a.at_rated() == b.at_rated()
    and a.on_offer() == b.on_offer()
    and a.at_car_limit() == b.at_car_limit()
    and a.at_felt_limits(criteria) == b.at_felt_limits(criteria)
    and a.wait() == b.wait()
    and a.wait_with_grid_on() == b.wait_with_grid_on()
    and blame.ends_with_grid_off(a) == blame.ends_with_grid_off(b)
    and blame.is_grid_off_throughout(a) == blame.is_grid_off_throughout(b)
}

proof fn instants_agree(a: Facts, b: Facts, criteria: Criteria) {
  require are_twins(a, b)
  claim every instant in a.began()..a.ended() + 1 { same_state(a, b, instant) }
  claim every instant in a.began()..a.ended() {
    a.felt_limits_allow(instant, criteria) == b.felt_limits_allow(instant, criteria)
  }

  prove every instant in a.began()..a.ended() + 1 { agree_at(a, b, instant) } by {
    same_instant(a, b, instant)
  }

  prove every instant in a.began()..a.ended() + 1 { same_state(a, b, instant) } by {
    same_phase(a, b, instant)
  }

  prove every since: Moment? {
    a.is_restriction_felt(since, criteria) == b.is_restriction_felt(since, criteria)
  }
}

proof fn totals_agree(a: Facts, b: Facts, criteria: Criteria) {
  require are_twins(a, b)
  claim same_totals(a, b, criteria)

  instants_agree(a, b, criteria)
  prove a.delivered() == b.delivered()
  prove a.at_rated() == b.at_rated()
  prove a.on_offer() == b.on_offer()
  prove a.at_car_limit() == b.at_car_limit()
  prove a.wait() == b.wait()
  prove a.wait_with_grid_on() == b.wait_with_grid_on()
  prove a.at_felt_limits(criteria) == b.at_felt_limits(criteria)
  prove blame.is_grid_off_throughout(a) == blame.is_grid_off_throughout(b)
}

spec fn are_divided_alike(a: Site, b: Site) -> Bool {
  identical(a.budgets, b.budgets)
    and every instant: Int { identical(a.division(instant), b.division(instant)) }
}

proof fn same_car(a: Facts, b: Facts, instant: Int) {
  require are_twins(a, b)
  claim a.wanted(instant) == b.wanted(instant) and identical(a.car(instant), b.car(instant))

  same_instant(a, b, instant)
}

proof fn same_cars(
  reworded: [Attempt],
  original: [Attempt],
  ours: Network,
  theirs: Network,
  site: Text,
  instant: Int,
) {
  require have_same_setting(ours, theirs)
  require reworded.size == original.size
    and every i, attempt in reworded { says_the_same(attempt, original[i]) }
  claim identical(
    cars_among(ours.facts_at(site, reworded), instant),
    cars_among(theirs.facts_at(site, original), instant),
  )

  if reworded.size > 0 {
    spec last = reworded.size - 1
    same_cars(reworded[..last], original[..last], ours, theirs, site, instant)
    same_car(ours.own_facts(reworded[last]), theirs.own_facts(original[last]), instant)
    network.one_more_car(reworded, ours, site, instant)
    network.one_more_car(original, theirs, site, instant)
  }
}

spec fn same_shared_totals(a: Facts, b: Facts, criteria: Criteria) -> Bool {
  a.at_felt_shares(criteria) == b.at_felt_shares(criteria)
    and a.shown_demand(criteria) == b.shown_demand(criteria)
    and blame.shared_power(a, criteria) == blame.shared_power(b, criteria)
}

proof fn shared_totals_agree(a: Facts, b: Facts, criteria: Criteria) {
  require are_twins(a, b) and are_divided_alike(a.site, b.site)
  claim same_shared_totals(a, b, criteria)

  instants_agree(a, b, criteria)
  prove every instant in a.began()..a.ended() {
    a.held_share(instant) == b.held_share(instant)
      and a.held_since(instant) == b.held_since(instant)
      and every holder: Holder {
        a.is_held_by(holder, instant) == b.is_held_by(holder, instant)
      }
  }

  prove every since: Int? {
    a.is_share_felt(since, criteria) == b.is_share_felt(since, criteria)
  }

  prove every instant in a.began()..a.ended() {
    a.felt_shares_allow(instant, criteria) == b.felt_shares_allow(instant, criteria)
  }

  prove a.at_felt_shares(criteria) == b.at_felt_shares(criteria)
  prove every holder: Holder { a.cost_of(holder, criteria) == b.cost_of(holder, criteria) }

  same_holder(a, b, criteria)
}

proof fn same_holder(a: Facts, b: Facts, criteria: Criteria) {
  require identical(a.site.budgets, b.site.budgets)
  require every holder: Holder { a.cost_of(holder, criteria) == b.cost_of(holder, criteria) }

  claim blame.shared_power(a, criteria) == blame.shared_power(b, criteria)
}

proof fn same_cause(
  x: Cause,
  y: Cause,
  problem: Problem,
  a: Facts,
  b: Facts,
  known: Map<Text, ErrorCode>,
  criteria: Criteria,
) {
  require same_totals(a, b, criteria) and same_shared_totals(a, b, criteria)
  require identical(a.attempt.error_codes, b.attempt.error_codes)
  require blame.is_cause(x, problem, a, known, criteria)
    and blame.is_cause(y, problem, b, known, criteria)
  claim x == y

  prove blame.limit_behind(problem, a, criteria) == blame.limit_behind(problem, b, criteria)
}

// The two may be at sites with different budgets.
pub proof fn same_problems(a: Facts, b: Facts, criteria: Criteria) {
  require are_twins(a, b)
  claim a.problems(criteria) == b.problems(criteria)
  claim a.is_slowed_by_car(criteria) == b.is_slowed_by_car(criteria)

  totals_agree(a, b, criteria)
}

proof fn same_faults(
  x: Assessment,
  y: Assessment,
  a: Facts,
  b: Facts,
  known: Map<Text, ErrorCode>,
  criteria: Criteria,
) {
  require are_twins(a, b) and are_divided_alike(a.site, b.site)
  require x.follows(a, known, criteria) and y.follows(b, known, criteria)
  claim x.faults == y.faults and x.is_car_limited == y.is_car_limited

  totals_agree(a, b, criteria)
  shared_totals_agree(a, b, criteria)
  same_problems(a, b, criteria)
  prove every i, fault in x.faults { fault == y.faults[i] } by {
    prove fault.problem == a.problems(criteria)[i]
      and y.faults[i].problem == b.problems(criteria)[i]
    same_cause(fault.cause, y.faults[i].cause, fault.problem, a, b, known, criteria)
  }
}
