// Who may be blamed for a problem, in terms of the records. Only claims use this.
part proofs/blame

import ./budgets { Budget }
import ./criteria { Criteria }
import ./division { is_under, is_within }
import ./facts { Facts, holder_of, is_enough }
import ./faults { Cause, ErrorCode, Fault, Holder, Problem }

// What the records have to show before anyone is blamed.
pub spec fn has_evidence(
  fault: Fault,
  facts: Facts,
  known: Map<Text, ErrorCode>,
  criteria: Criteria,
) -> Bool {
  match fault.cause {
    :error(code, party, _) => facts.attempt.error_codes.has(code)
      and known.get(code) is some(entry)
      and entry.party == party
      and entry.explains.has(fault.problem.criterion)
    :grid_restriction => match fault.problem {
      :no_start => is_grid_off_throughout(facts)
      :late_start => any instant in facts.began()..facts.ended() {
        facts.is_waiting(instant)
          and facts.is_grid_off(instant)
          and not facts.is_car_paused(instant)
      }
      :slow | :too_little => facts.felt_grid(criteria)
      :interrupted => ends_with_grid_off(facts)
    }
    :car_limit => fault.problem is :too_little
      and any instant in facts.began()..facts.ended() { is_held_back_by_car(facts, instant) }
    :shared_power(holder) => fault.problem is :slow | :too_little and was_crowded(facts, holder)
    :low_output => fault.problem is :slow | :too_little
      and facts.has_problem(:slow, criteria)
      and fell_short_of_requests(facts, criteria)
    :unexplained(_) => true
  }
}

// While the car was charging, the cars under one of the budget's rows, of which it was one, could
// together take more than the row allowed.
spec fn was_crowded(facts: Facts, holder: Holder) -> Bool {
  any instant in facts.began()..facts.ended() {
    facts.is_charging(instant) and any row in facts.site.budgets {
      holder_of(row) == holder
        and is_within(instant, row.from, row.until)
        and is_under(facts.attempt.connector.name, row)
        and wanted_under(row, facts.site.attempts, instant) > row.max_kw.units
    }
  }
}

spec fn wanted_under(row: Budget, attempts: [Facts], instant: Int) -> Int {
  attempts.sum(other => if is_under(other.attempt.connector.name, row) {
    other.wanted(instant)
  } else {
    0
  })
}

// Leaving out all the time in which its request was blank, the car was still too slow, and at some
// instant it got less than it asked for and than every limit allowed.
spec fn fell_short_of_requests(facts: Facts, criteria: Criteria) -> Bool {
  got = facts.total(instant => has_request(facts, instant), instant => facts.watts(instant))
  allowed = facts.total(
    instant => has_request(facts, instant),
    instant => facts.felt_shares_allow(instant, criteria),
  )
  100 * got < criteria.min_speed_percent * allowed and any instant in facts.began()..facts.ended() {
    has_request(facts, instant) and facts.watts(instant) < facts.all_allow(instant)
  }
}

spec fn has_request(facts: Facts, instant: Int) -> Bool {
  facts.is_charging(instant) and facts.request(instant) is not none
}

// The car could take less than the connector's power during the charge, or wanted none after it.
spec fn is_held_back_by_car(facts: Facts, instant: Int) -> Bool {
  (facts.is_charging(instant) and facts.car_allows(instant) < facts.rated())
    or (facts.is_parked(instant) and facts.is_car_paused(instant))
}

// Nobody else is blamed for an attempt that had no grid for any of its time, or lost it for good.
pub spec fn blames_outages(fault: Fault, facts: Facts) -> Bool {
  every from in facts.began()..facts.ended() {
    if (every instant in from..facts.ended() { facts.is_grid_off(instant) })
        and (fault.problem is :interrupted
          or (fault.problem is :no_start and from == facts.began())) {
      fault.cause is :grid_restriction
    }
  }
}

// The cause is a limit that accounts for the problem, or else the first code that explains it, or
// else the site's low output. Only a problem that has none of those is unexplained.
pub spec fn is_cause(
  cause: Cause,
  problem: Problem,
  facts: Facts,
  known: Map<Text, ErrorCode>,
  criteria: Criteria,
) -> Bool {
  if limit_behind(problem, facts, criteria) is some(limit) { return cause == limit }

  if first_code(problem, facts, known) is some(first) {
    return cause is :error(code, party, meaning)
      and code == first
      and known.get(first) is some(entry)
      and party == entry.party
      and meaning == entry.meaning
  }

  if is_low_output(problem, facts, known, criteria) { return cause is :low_output }

  cause is :unexplained(codes) and codes == facts.attempt.error_codes.sorted().deduped()
}

spec fn first_code(problem: Problem, facts: Facts, known: Map<Text, ErrorCode>) -> Text? {
  facts.attempt.error_codes.first_where(
    code => known.get(code) is some(entry) and entry.explains.has(problem.criterion)
  )
}

// The car didn't keep up with the shown demand. That explains a small charge too, if the
// demand was enough for a charge, and no limit or code puts its slowness down to another party.
pub spec fn is_low_output(
  problem: Problem,
  facts: Facts,
  known: Map<Text, ErrorCode>,
  criteria: Criteria,
) -> Bool {
  shown = facts.shown_demand(criteria)
  not facts.keeps_up_with(shown, criteria) and match problem {
    :slow => true
    :too_little => is_enough(shown, criteria)
      and facts.has_problem(:slow, criteria)
      and limit_behind(:slow, facts, criteria) is none
      and if first_code(:slow, facts, known) is some(code) { known.get(code)?.party == :site }
    else => false
  }
}

pub spec fn limit_behind(problem: Problem, facts: Facts, criteria: Criteria) -> Cause? {
  match problem {
    :no_start if is_grid_off_throughout(facts) => :grid_restriction
    :late_start if facts.wait_with_grid_on() <= criteria.max_start_wait.micros() =>
      :grid_restriction
    :slow if facts.is_slowed_by_grid(criteria) => :grid_restriction
    :slow if facts.is_slowed_by_shares(criteria) => shared_power(facts, criteria)
    :interrupted if ends_with_grid_off(facts) => :grid_restriction
    :too_little => limit_behind_small_charge(facts, criteria)
    else => none
  }
}

pub spec fn limit_behind_small_charge(facts: Facts, criteria: Criteria) -> Cause? {
  is_short_for_car = not is_enough(facts.at_car_limit(), criteria)
  if facts.keeps_up_with(facts.at_car_limit(), criteria) and is_enough(facts.on_offer(), criteria) {
    if is_short_for_car or not facts.keeps_up_with(facts.on_offer(), criteria) { return :car_limit }
  }

  if not is_enough(facts.at_rated(), criteria) { return none }
  if is_short_for_car { return :car_limit }

  is_kept_short_by_grid = not is_enough(facts.at_felt_limits(criteria), criteria)
  if facts.is_slowed_by_grid(criteria) or is_kept_short_by_grid { return :grid_restriction }

  is_kept_short_by_shares = not is_enough(facts.at_felt_shares(criteria), criteria)
  if facts.is_slowed_by_shares(criteria) or is_kept_short_by_shares {
    shared_power(facts, criteria)
  } else {
    none
  }
}

pub spec fn shared_power(facts: Facts, criteria: Criteria) -> Cause? {
  opaque
  row = try facts.site.budgets.first_where(row => cost_most(holder_of(row), facts, criteria))
  :shared_power(holder_of(row))
}

pub spec fn cost_most(holder: Holder, facts: Facts, criteria: Criteria) -> Bool {
  facts.cost_of(holder, criteria) > 0
    and every other: Holder { comes_first(holder, other, facts, criteria) }
}

// It cost the car more energy. A tie goes to the grid's, and then to the first by name.
spec fn comes_first(holder: Holder, other: Holder, facts: Facts, criteria: Criteria) -> Bool {
  lead = facts.cost_of(holder, criteria) - facts.cost_of(other, criteria)
  wins_tie = if holder.party == other.party {
    holder.name <= other.name
  } else {
    holder.party is :grid
  }

  lead > 0 or (lead == 0 and wins_tie)
}

pub spec fn is_grid_off_throughout(facts: Facts) -> Bool {
  every instant in facts.began()..facts.last_instant() + 1 { facts.is_grid_off(instant) }
}

pub spec fn ends_with_grid_off(facts: Facts) -> Bool {
  facts.is_grid_off(facts.last_instant()) or facts.is_grid_off(facts.ended())
}
