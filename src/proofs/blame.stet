// The rule for finding a cause never blames anyone without evidence.
part of blame

pub proof fn cause_has_evidence(
  fault: Fault,
  facts: Facts,
  known: Map<Text, ErrorCode>,
  criteria: Criteria,
) {
  require facts.has_problem(fault.problem, criteria)
  require is_cause(fault.cause, fault.problem, facts, known, criteria)
  claim has_evidence(fault, facts, known, criteria)
  claim blames_outages(fault, facts)

  match fault.cause {
    :car_limit => { car_was_limited(facts) }
    :grid_restriction => { grid_was_felt(facts, criteria) }
    :shared_power(holder) => { budget_was_crowded(holder, facts, criteria) }
    :low_output => { output_was_low(facts, criteria) }
    else => {}
  }
}

proof fn car_was_limited(facts: Facts) {
  claim facts.at_car_limit() == facts.at_rated()
    or any instant in facts.began()..facts.ended() { is_held_back_by_car(facts, instant) }

  claim facts.on_offer() == facts.at_rated()
    or any instant in facts.began()..facts.ended() { is_held_back_by_car(facts, instant) }
}

proof fn grid_was_felt(facts: Facts, criteria: Criteria) {
  claim facts.at_felt_limits(criteria) == facts.at_car_limit() or facts.felt_grid(criteria)
}

proof fn budget_was_crowded(holder: Holder, facts: Facts, criteria: Criteria) {
  require shared_power(facts, criteria) == :shared_power(holder)
  claim was_crowded(facts, holder)

  prove facts.cost_of(holder, criteria) > 0
  prove any instant in facts.began()..facts.ended() {
    facts.is_charging(instant) and facts.is_held_by(holder, instant)
  }

  prove every instant in facts.began()..facts.ended() {
    if facts.is_charging(instant) and facts.is_held_by(holder, instant) {
      was_crowded(facts, holder)
    }
  } by {
    spec rule = facts.site.division(instant)
    prove every row in rule.rows {
      if rule.runs_out(row, facts.share(instant)) {
        wanted_under(row, facts.site.attempts, instant) > row.max_kw.units
      }
    } by {
      division.only_crowds_run_out(rule, row, facts.share(instant))
      prove rule.wanted(row) == wanted_under(row, facts.site.attempts, instant)
    }
  }
}

// Only one budget cost the most, and it's one of the site's.
pub proof fn costliest_is_named(holder: Holder, facts: Facts, criteria: Criteria) {
  require cost_most(holder, facts, criteria)
  claim shared_power(facts, criteria) == :shared_power(holder)

  only_rows_hold(holder, facts, criteria)
}

// Whenever the felt shares allow less than the other limits do, there's a budget to name.
pub proof fn some_budget_is_named(facts: Facts, criteria: Criteria) {
  claim facts.at_felt_shares(criteria) == facts.at_felt_limits(criteria)
    or shared_power(facts, criteria) is not none

  spec rows = facts.site.budgets
  prove every instant in facts.began()..facts.ended() {
    if facts.is_charging(instant)
        and facts.felt_shares_allow(instant, criteria)
          != facts.felt_limits_allow(instant, criteria) {
      any row in rows { facts.cost_of(holder_of(row), criteria) > 0 }
    }
  } by {
    division.limit_is_lowest(
      facts.site.division(instant),
      facts.car(instant),
      facts.wanted(instant),
    )
    prove any row in rows { facts.is_held_by(holder_of(row), instant) }
    prove every row in rows {
      if facts.is_held_by(holder_of(row), instant) { facts.cost_of(holder_of(row), criteria) > 0 }
    } by {
      held_time_costs(holder_of(row), facts, criteria, instant)
    }
  }

  if any row in rows { facts.cost_of(holder_of(row), criteria) > 0 } {
    spec best = first_among(rows, facts, criteria)
    prove every other: Holder { comes_first(best, other, facts, criteria) } by {
      only_rows_hold(other, facts, criteria)
    }

    costliest_is_named(best, facts, criteria)
  }
}

proof fn held_time_costs(holder: Holder, facts: Facts, criteria: Criteria, instant: Int) {
  require facts.began() <= instant < facts.ended() and facts.is_charging(instant)
  require facts.is_share_felt(facts.held_since(instant), criteria)
    and facts.is_held_by(holder, instant)
  claim facts.cost_of(holder, criteria) > 0

  prove facts.attempt.instants()[instant - facts.began()] == instant
}

proof fn only_rows_hold(holder: Holder, facts: Facts, criteria: Criteria) {
  claim facts.cost_of(holder, criteria) <= 0
    or any row in facts.site.budgets { holder_of(row) == holder }

  if facts.cost_of(holder, criteria) > 0 {
    prove any instant in facts.began()..facts.ended() { facts.is_held_by(holder, instant) }
  }
}

spec fn first_among(rows: [Budget], facts: Facts, criteria: Criteria) -> Holder {
  require rows.size > 0
  claim every row in rows { comes_first(result, holder_of(row), facts, criteria) }

  last = holder_of(rows[rows.size - 1])
  if rows.size == 1 { return last }

  best = first_among(rows[..rows.size - 1], facts, criteria)
  if comes_first(best, last, facts, criteria) { best } else { last }
}

// Time with a blank request adds as much to the energy delivered as it does to the demand.
proof fn output_was_low(facts: Facts, criteria: Criteria) {
  require not facts.keeps_up_with(facts.shown_demand(criteria), criteria)
  claim fell_short_of_requests(facts, criteria)

  spec got = facts.total(instant => has_request(facts, instant), instant => facts.watts(instant))
  spec allowed = facts.total(
    instant => has_request(facts, instant),
    instant => facts.felt_shares_allow(instant, criteria),
  )
  spec blank = facts.total(
    instant => facts.is_charging(instant) and facts.request(instant) is none,
    instant => facts.watts(instant),
  )

  prove blank >= 0
  prove facts.delivered() >= got + blank
  prove facts.shown_demand(criteria) == allowed + blank
  prove 100 * got < criteria.min_speed_percent * allowed
  falls_short_somewhere(
    facts,
    instant => has_request(facts, instant),
    instant => facts.felt_shares_allow(instant, criteria),
    criteria.min_speed_percent,
  )
}

proof fn falls_short_somewhere(
  facts: Facts,
  is_in: fn(Int) -> Bool,
  allowed: fn(Int) -> Int,
  min_speed: Int,
) {
  require 100 * facts.total(is_in, instant => facts.watts(instant))
    < min_speed * facts.total(is_in, allowed)

  claim any instant in facts.began()..facts.ended() {
    is_in(instant) and 100 * facts.watts(instant) < min_speed * allowed(instant)
  }

  spec instants = facts.attempt.instants()

  // If every instant were fast enough, then so would their sum be.
  if every instant in instants {
    if is_in(instant) { 100 * facts.watts(instant) >= min_speed * allowed(instant) }
  } {
    sum_scaled(
      instants,
      100,
      instant => if is_in(instant) { facts.watts(instant) } else { 0 },
      instant => if is_in(instant) { 100 * facts.watts(instant) } else { 0 },
    )
    sum_scaled(
      instants,
      min_speed,
      instant => if is_in(instant) { allowed(instant) } else { 0 },
      instant => if is_in(instant) { min_speed * allowed(instant) } else { 0 },
    )
    sum_le(
      instants,
      instant => if is_in(instant) { min_speed * allowed(instant) } else { 0 },
      instant => if is_in(instant) { 100 * facts.watts(instant) } else { 0 },
    )
  }
}
