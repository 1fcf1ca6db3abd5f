// Carries what's known of a timeline's stretches over to the records.
part of assessment

proof fn pace_adds_up(timeline: Timeline, pace: Speed, rated: Power, criteria: Criteria) {
  spec facts = timeline.facts
  spec charging = timeline.charging()
  spec share = criteria.min_speed_percent

  require rated == facts.attempt.connector.rated_kw
  require (pace is :full) == speed.gets_share(charging, _ => rated, share)
  require (pace is :full | :car_limited)
    == speed.gets_share(charging, stretch => speed.car_allows(stretch, rated), share)
  require (pace is :grid_limited)
    == (pace is :grid_limited | :slow
      and speed.gets_share(
        charging,
        stretch => speed.felt_limits_allow(stretch, charging, rated, share),
        share,
      ))

  claim is_pace_of(pace, facts, criteria)

  charging_adds_up(timeline)
  felt_limits_add_up(timeline, criteria)
}

proof fn felt_limits_add_up(timeline: Timeline, criteria: Criteria) {
  spec facts = timeline.facts
  spec charging = timeline.charging()
  spec rated = facts.attempt.connector.rated_kw
  spec share = criteria.min_speed_percent
  claim over_time(
    charging,
    stretch => speed.felt_limits_allow(stretch, charging, rated, share).units,
  ) == facts.at_felt_limits(criteria)
  claim over_time(charging, stretch => speed.demand(stretch, charging, rated, share).units)
    == facts.shown_demand(criteria)

  spec first = timeline.waiting().size
  prove every since: Moment? {
    speed.is_felt(since, charging, rated, share) == facts.is_felt(since, criteria)
  } by {
    same_instants(timeline, charging, first, instant => facts.is_charging(instant))
  }

  adds_up(
    timeline,
    charging,
    first,
    instant => facts.is_charging(instant),
    stretch => speed.felt_limits_allow(stretch, charging, rated, share).units,
    instant => facts.felt_limits_allow(instant, criteria),
  )
  adds_up(
    timeline,
    charging,
    first,
    instant => facts.is_charging(instant),
    stretch => speed.demand(stretch, charging, rated, share).units,
    instant => facts.demand(instant, criteria),
  )
}

proof fn small_charges_are_owned(
  found: [Fault],
  facts: Facts,
  known: Map<Text, ErrorCode>,
  criteria: Criteria,
) {
  require every fault in found { is_justified(fault, facts, known, criteria) }
  require found.map(fault => fault.problem) == facts.problems(criteria)
  claim owns_small_charges(found, facts, criteria)

  prove every fault in found {
    facts.has_problem(fault.problem, criteria)
      and blame.is_cause(fault.cause, fault.problem, facts, known, criteria)
  }

  prove if facts.has_problem(:slow, criteria) {
    any fault in found { fault.problem is :slow }
  }
}
