// Carries what's known of a timeline's stretches over to the records.
part of assessment

proof fn pace_adds_up(timeline: Timeline, pace: Speed, rated: Power, criteria: Criteria) {
  spec facts = timeline.facts
  spec charging = timeline.charging()
  spec min_speed = criteria.min_speed_percent

  require rated == facts.attempt.connector.rated_kw
  require (pace is :full) == speed.keeps_up_with(charging, _ => rated, min_speed)
  require (pace is :full | :car_limited)
    == speed.keeps_up_with(charging, stretch => speed.car_allows(stretch, rated), min_speed)
  require (pace is :grid_limited)
    == (pace is :grid_limited | :slow
      and speed.keeps_up_with(
        charging,
        stretch => speed.felt_limits_allow(stretch, charging, rated, min_speed),
        min_speed,
      ))

  claim is_pace_of(pace, facts, criteria)

  charging_adds_up(timeline)
  felt_limits_add_up(timeline, criteria)
}

proof fn felt_limits_add_up(timeline: Timeline, criteria: Criteria) {
  spec facts = timeline.facts
  spec charging = timeline.charging()
  spec rated = facts.attempt.connector.rated_kw
  spec min_speed = criteria.min_speed_percent
  claim over_time(
    charging,
    stretch => speed.felt_limits_allow(stretch, charging, rated, min_speed).units,
  ) == facts.at_felt_limits(criteria)

  spec first = timeline.waiting().size
  felt_alike(timeline, criteria)
  adds_up(
    timeline,
    charging,
    first,
    instant => facts.is_charging(instant),
    stretch => speed.felt_limits_allow(stretch, charging, rated, min_speed).units,
    instant => facts.felt_limits_allow(instant, criteria),
  )
}

proof fn felt_alike(timeline: Timeline, criteria: Criteria) {
  spec facts = timeline.facts
  spec charging = timeline.charging()
  spec rated = facts.attempt.connector.rated_kw
  claim every since: Moment? {
    speed.is_restriction_felt(since, charging, rated, criteria.min_speed_percent)
      == facts.is_restriction_felt(since, criteria)
  }

  same_instants(timeline, charging, timeline.waiting().size, instant => facts.is_charging(instant))
}

proof fn shares_felt_alike(timeline: Timeline, criteria: Criteria) {
  spec facts = timeline.facts
  spec charging = timeline.charging()
  spec rated = facts.attempt.connector.rated_kw
  claim every since: Moment? {
    speed.is_share_felt(since, charging, rated, criteria.min_speed_percent)
      == facts.is_share_felt(since?.micros(), criteria)
  }

  same_instants(timeline, charging, timeline.waiting().size, instant => facts.is_charging(instant))
  prove every stretch in charging {
    every instant in facts.began()..facts.ended() {
      if stretch.shows(facts, instant) {
        stretch.held_share?.units == facts.held_share(instant)
          and stretch.held_since?.micros() == facts.held_since(instant)
      }
    }
  }
}

proof fn shares_are_held_down(timeline: Timeline) {
  spec facts = timeline.facts
  spec charging = timeline.charging()
  claim holders.are_held_down(charging, facts.attempt.connector.rated_kw)

  same_instants(timeline, charging, timeline.waiting().size, instant => facts.is_charging(instant))
  prove every stretch in charging {
    if stretch.length > 0s {
      stretch.held_share?.units == facts.held_share(stretch.from.micros())
    }
  }
}

proof fn costs_add_up(timeline: Timeline, divided: Supply, criteria: Criteria) {
  spec facts = timeline.facts
  spec charging = timeline.charging()
  spec connector = facts.attempt.connector
  spec min_speed = criteria.min_speed_percent

  require divided.divides(facts.site, facts.attempt.connector.name)

  claim every holder: Holder {
    holders.cost_of(holder, charging, connector, divided, min_speed)
      == facts.cost_of(holder, criteria)
  } by {
    shares_felt_alike(timeline, criteria)
    prove every stretch in timeline.stretches {
      every instant in facts.began()..facts.ended() {
        if stretch.shows(facts, instant) {
          holders.holds(holder, stretch, connector.name, divided)
              == facts.is_held_by(holder, instant)
            and stretch.held_since?.micros() == facts.held_since(instant)
            and stretch.held_share?.units == facts.held_share(instant)
        }
      }
    } by {
      holds_alike(holder, stretch, facts, divided, instant)
    }

    adds_up(
      timeline,
      charging,
      timeline.waiting().size,
      instant => facts.is_charging(instant),
      stretch => holders.withheld_by(holder, stretch, charging, connector, divided, min_speed),
      instant => facts.withheld_by(holder, instant, criteria),
    )
  }
}

proof fn holds_alike(
  holder: Holder,
  stretch: Stretch,
  facts: Facts,
  divided: Supply,
  instant: Int,
) {
  require divided.divides(facts.site, facts.attempt.connector.name)
    and stretch.shows_share(facts, instant)
  claim holders.holds(holder, stretch, facts.attempt.connector.name, divided)
    == facts.is_held_by(holder, instant)

  supply.shows_share(divided, facts, stretch.from.micros())
}

proof fn felt_shares_add_up(timeline: Timeline, criteria: Criteria) {
  spec facts = timeline.facts
  spec charging = timeline.charging()
  spec rated = facts.attempt.connector.rated_kw
  spec min_speed = criteria.min_speed_percent
  claim over_time(
    charging,
    stretch => speed.felt_shares_allow(stretch, charging, rated, min_speed).units,
  ) == facts.at_felt_shares(criteria)
  claim over_time(charging, stretch => speed.demand(stretch, charging, rated, min_speed).units)
    == facts.shown_demand(criteria)

  spec first = timeline.waiting().size
  felt_alike(timeline, criteria)
  shares_felt_alike(timeline, criteria)

  adds_up(
    timeline,
    charging,
    first,
    instant => facts.is_charging(instant),
    stretch => speed.felt_shares_allow(stretch, charging, rated, min_speed).units,
    instant => facts.felt_shares_allow(instant, criteria),
  )
  adds_up(
    timeline,
    charging,
    first,
    instant => facts.is_charging(instant),
    stretch => speed.demand(stretch, charging, rated, min_speed).units,
    instant => facts.demand(instant, criteria),
  )
}

proof fn small_charges_are_owned(
  found: [Fault],
  facts: Facts,
  known: Map<Text, ErrorCode>,
  criteria: Criteria,
) {
  require every fault in found { is_justified(fault, facts, known, criteria) }
  require found.map(fault => fault.problem) == facts.problems(criteria)
  claim owns_small_charges(found, facts, criteria)

  prove every fault in found {
    facts.has_problem(fault.problem, criteria)
      and blame.is_cause(fault.cause, fault.problem, facts, known, criteria)
  }

  prove if facts.has_problem(:slow, criteria) {
    any fault in found { fault.problem is :slow }
  }
}
