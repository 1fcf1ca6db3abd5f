// The rule for finding a cause never blames anyone without evidence.
part of blame

pub proof fn cause_has_evidence(
  fault: Fault,
  facts: Facts,
  known: Map<Text, ErrorCode>,
  criteria: Criteria,
) {
  require facts.has_problem(fault.problem, criteria)
  require is_cause(fault.cause, fault.problem, facts, known, criteria)
  claim has_evidence(fault, facts, known, criteria)
  claim blames_outages(fault, facts)

  match fault.cause {
    :car_limit => { car_was_limited(facts) }
    :grid_restriction => { grid_was_felt(facts, criteria) }
    :low_output => { output_was_low(facts, criteria) }
    else => {}
  }
}

proof fn car_was_limited(facts: Facts) {
  claim facts.at_car_limit() == facts.at_rated()
    or any instant in facts.began()..facts.ended() { is_held_back_by_car(facts, instant) }

  claim facts.on_offer() == facts.at_rated()
    or any instant in facts.began()..facts.ended() { is_held_back_by_car(facts, instant) }
}

proof fn grid_was_felt(facts: Facts, criteria: Criteria) {
  claim facts.at_felt_limits(criteria) == facts.at_car_limit() or facts.felt_grid(criteria)
}

// Time with a blank request adds as much to the energy delivered as it does to the demand.
proof fn output_was_low(facts: Facts, criteria: Criteria) {
  require not facts.got_share_of(facts.shown_demand(criteria), criteria)
  claim fell_short_of_requests(facts, criteria)

  spec got = facts.total(instant => has_request(facts, instant), instant => facts.watts(instant))
  spec allowed = facts.total(
    instant => has_request(facts, instant),
    instant => facts.felt_limits_allow(instant, criteria),
  )
  spec blank = facts.total(
    instant => facts.is_charging(instant) and facts.request(instant) is none,
    instant => facts.watts(instant),
  )

  prove blank >= 0
  prove facts.delivered() >= got + blank
  prove facts.shown_demand(criteria) == allowed + blank
  prove 100 * got < criteria.min_speed_percent * allowed
  falls_short_somewhere(
    facts,
    instant => has_request(facts, instant),
    instant => facts.felt_limits_allow(instant, criteria),
    criteria.min_speed_percent,
  )
}

proof fn falls_short_somewhere(
  facts: Facts,
  is_in: fn(Int) -> Bool,
  allowed: fn(Int) -> Int,
  share: Int,
) {
  require 100 * facts.total(is_in, instant => facts.watts(instant))
    < share * facts.total(is_in, allowed)

  claim any instant in facts.began()..facts.ended() {
    is_in(instant) and 100 * facts.watts(instant) < share * allowed(instant)
  }

  spec instants = facts.attempt.instants()

  // If every instant got its share, then so would their sum.
  if every instant in instants {
    if is_in(instant) { 100 * facts.watts(instant) >= share * allowed(instant) }
  } {
    sum_scaled(
      instants,
      100,
      instant => if is_in(instant) { facts.watts(instant) } else { 0 },
      instant => if is_in(instant) { 100 * facts.watts(instant) } else { 0 },
    )
    sum_scaled(
      instants,
      share,
      instant => if is_in(instant) { allowed(instant) } else { 0 },
      instant => if is_in(instant) { share * allowed(instant) } else { 0 },
    )
    sum_le(
      instants,
      instant => if is_in(instant) { share * allowed(instant) } else { 0 },
      instant => if is_in(instant) { 100 * facts.watts(instant) } else { 0 },
    )
  }
}
