// The rule for finding a cause never blames anyone without evidence.
part of blame

pub proof fn cause_has_evidence(
  fault: Fault,
  facts: Facts,
  known: Map<Text, ErrorCode>,
  criteria: Criteria,
) {
  require facts.has_problem(fault.problem, criteria)
  require is_cause(fault.cause, fault.problem, facts, known, criteria)
  claim has_evidence(fault, facts, known, criteria)
  claim blames_outages(fault, facts)

  match fault.cause {
    :car_limit => { car_was_limited(facts) }
    :grid_restriction => { grid_was_felt(facts, criteria) }
    :low_output => { output_was_low(facts, criteria) }
    else => {}
  }
}

proof fn car_was_limited(facts: Facts) {
  claim facts.at_car_limit() == facts.at_rated()
    or any instant in facts.began()..facts.ended() { is_held_back_by_car(facts, instant) }

  claim facts.on_offer() == facts.at_rated()
    or any instant in facts.began()..facts.ended() { is_held_back_by_car(facts, instant) }
}

proof fn grid_was_felt(facts: Facts, criteria: Criteria) {
  claim facts.at_felt_limits(criteria) == facts.at_car_limit() or facts.felt_grid(criteria)
}

proof fn output_was_low(facts: Facts, criteria: Criteria) {
  require not facts.got_share_of(facts.at_car_limit(), criteria)
    and not facts.is_slowed_by_grid(criteria)
  claim any instant in facts.began()..facts.ended() {
    facts.is_charging(instant) and facts.watts(instant) < facts.all_allow(instant)
  }

  falls_short_somewhere(facts, instant => facts.felt_limits_allow(instant, criteria), criteria)
}

proof fn falls_short_somewhere(facts: Facts, allowed: fn(Int) -> Int, criteria: Criteria) {
  spec share = criteria.min_speed_percent

  require not facts.got_share_of(
    facts.total(instant => facts.is_charging(instant), allowed),
    criteria,
  )

  claim any instant in facts.began()..facts.ended() {
    facts.is_charging(instant) and 100 * facts.watts(instant) < share * allowed(instant)
  }

  spec instants = facts.attempt.instants()
  if every instant in instants {
    if facts.is_charging(instant) { 100 * facts.watts(instant) >= share * allowed(instant) }
  } {
    sum_scaled(
      instants,
      100,
      instant => facts.attempt.watts_at(instant),
      instant => 100 * facts.watts(instant),
    )
    sum_scaled(
      instants,
      share,
      instant => if facts.is_charging(instant) { allowed(instant) } else { 0 },
      instant => if facts.is_charging(instant) { share * allowed(instant) } else { 0 },
    )
    sum_le(
      instants,
      instant => if facts.is_charging(instant) { share * allowed(instant) } else { 0 },
      instant => 100 * facts.watts(instant),
    )
  }
}
