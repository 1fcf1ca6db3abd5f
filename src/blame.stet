// Who may be blamed for a problem, in terms of the records. Only claims use this.
part proofs/blame

import ./criteria { Criteria }
import ./facts { Facts, is_enough }
import ./faults { Cause, ErrorCode, Fault, Problem }

// What the records have to show before anyone is blamed.
pub spec fn has_evidence(
  fault: Fault,
  facts: Facts,
  known: Map<Text, ErrorCode>,
  criteria: Criteria,
) -> Bool {
  match fault.cause {
    :error(code, party, _) => facts.attempt.error_codes.has(code)
      and known.get(code) is some(entry)
      and entry.party == party
      and entry.explains.has(fault.problem.criterion)
    :grid_restriction => match fault.problem {
      :no_start => is_grid_off_throughout(facts)
      :late_start => any instant in facts.began()..facts.ended() {
        facts.is_waiting(instant)
          and facts.is_grid_off(instant)
          and not facts.is_car_paused(instant)
      }
      :slow | :too_little => facts.felt_grid(criteria)
      :interrupted => ends_with_grid_off(facts)
    }
    :car_limit => fault.problem is :too_little
      and any instant in facts.began()..facts.ended() { is_held_back_by_car(facts, instant) }
    :shared_power(_) => fault.problem is :slow | :too_little
    :low_output => fault.problem is :slow | :too_little
      and facts.has_problem(:slow, criteria)
      and fell_short_of_requests(facts, criteria)
    :unexplained(_) => true
  }
}

// Leaving out all the time in which its request was blank, the car still got less than its share,
// and at some instant it got less than it asked for and than every limit allowed.
spec fn fell_short_of_requests(facts: Facts, criteria: Criteria) -> Bool {
  got = facts.total(instant => has_request(facts, instant), instant => facts.watts(instant))
  allowed = facts.total(
    instant => has_request(facts, instant),
    instant => facts.felt_limits_allow(instant, criteria),
  )
  100 * got < criteria.min_speed_percent * allowed and any instant in facts.began()..facts.ended() {
    has_request(facts, instant) and facts.watts(instant) < facts.all_allow(instant)
  }
}

spec fn has_request(facts: Facts, instant: Int) -> Bool {
  facts.is_charging(instant) and facts.request(instant) is not none
}

// The car could take less than the connector's power during the charge, or wanted none after it.
spec fn is_held_back_by_car(facts: Facts, instant: Int) -> Bool {
  (facts.is_charging(instant) and facts.car_allows(instant) < facts.rated())
    or (facts.is_parked(instant) and facts.is_car_paused(instant))
}

// Nobody else is blamed for an attempt that had no grid for any of its time, or lost it for good.
pub spec fn blames_outages(fault: Fault, facts: Facts) -> Bool {
  every from in facts.began()..facts.ended() {
    if (every instant in from..facts.ended() { facts.is_grid_off(instant) })
        and (fault.problem is :interrupted
          or (fault.problem is :no_start and from == facts.began())) {
      fault.cause is :grid_restriction
    }
  }
}

// The cause is a limit that accounts for the problem, or else the first code that explains it, or
// else the site's low output. Only a problem that has none of those is unexplained.
pub spec fn is_cause(
  cause: Cause,
  problem: Problem,
  facts: Facts,
  known: Map<Text, ErrorCode>,
  criteria: Criteria,
) -> Bool {
  if limit_behind(problem, facts, criteria) is some(limit) { return cause == limit }

  if first_code(problem, facts, known) is some(first) {
    return cause is :error(code, party, meaning)
      and code == first
      and known.get(first) is some(entry)
      and party == entry.party
      and meaning == entry.meaning
  }

  if is_low_output(problem, facts, known, criteria) { return cause is :low_output }

  cause is :unexplained(codes) and codes == facts.attempt.error_codes.sorted().deduped()
}

spec fn first_code(problem: Problem, facts: Facts, known: Map<Text, ErrorCode>) -> Text? {
  facts.attempt.error_codes.first_where(
    code => known.get(code) is some(entry) and entry.explains.has(problem.criterion)
  )
}

// The car got less than its share of the shown demand. That explains a small charge too, if the
// demand was enough for a charge, and no limit or code puts its slowness down to another party.
pub spec fn is_low_output(
  problem: Problem,
  facts: Facts,
  known: Map<Text, ErrorCode>,
  criteria: Criteria,
) -> Bool {
  shown = facts.shown_demand(criteria)
  not facts.got_share_of(shown, criteria) and match problem {
    :slow => true
    :too_little => is_enough(shown, criteria)
      and facts.has_problem(:slow, criteria)
      and limit_behind(:slow, facts, criteria) is none
      and if first_code(:slow, facts, known) is some(code) { known.get(code)?.party == :site }
    else => false
  }
}

pub spec fn limit_behind(problem: Problem, facts: Facts, criteria: Criteria) -> Cause? {
  match problem {
    :no_start if is_grid_off_throughout(facts) => :grid_restriction
    :late_start if facts.wait_with_grid_on() <= criteria.max_start_wait.micros() =>
      :grid_restriction
    :slow if facts.is_slowed_by_grid(criteria) => :grid_restriction
    :interrupted if ends_with_grid_off(facts) => :grid_restriction
    :too_little => limit_behind_small_charge(facts, criteria)
    else => none
  }
}

pub spec fn limit_behind_small_charge(facts: Facts, criteria: Criteria) -> Cause? {
  is_short_for_car = not is_enough(facts.at_car_limit(), criteria)
  if facts.got_share_of(facts.at_car_limit(), criteria) and is_enough(facts.on_offer(), criteria) {
    if is_short_for_car or not facts.got_share_of(facts.on_offer(), criteria) { return :car_limit }
  }

  if not is_enough(facts.at_rated(), criteria) { return none }
  if is_short_for_car { return :car_limit }

  is_kept_short_by_grid = not is_enough(facts.at_felt_limits(criteria), criteria)
  if facts.is_slowed_by_grid(criteria) or is_kept_short_by_grid { :grid_restriction } else { none }
}

pub spec fn is_grid_off_throughout(facts: Facts) -> Bool {
  every instant in facts.began()..facts.last_instant() + 1 { facts.is_grid_off(instant) }
}

pub spec fn ends_with_grid_off(facts: Facts) -> Bool {
  facts.is_grid_off(facts.last_instant()) or facts.is_grid_off(facts.ended())
}
