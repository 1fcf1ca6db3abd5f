// Carries what's known of a timeline's stretches over to the records.
part of assessment

proof fn pace_adds_up(timeline: Timeline, pace: Speed, rated: Power, criteria: Criteria) {
  spec facts = timeline.facts
  spec charging = timeline.charging()
  spec share = criteria.min_speed_percent

  require rated == facts.attempt.connector.rated_kw
  require (pace is :full) == speed.gets_share(charging, _ => rated, share)
  require (pace is :full | :car_limited)
    == speed.gets_share(charging, stretch => speed.car_allows(stretch, rated), share)
  require (pace is :grid_limited)
    == (pace is :grid_limited | :slow
      and speed.gets_share(charging, stretch => speed.all_allow(stretch, rated), share)
      and speed.felt_grid(charging, rated, share))

  claim is_pace_of(pace, facts, criteria)

  charging_adds_up(timeline)
  grid_is_felt(timeline, criteria)
  prove speed.gets_share(charging, stretch => speed.car_allows(stretch, rated), share)
    == facts.got_share_of(facts.at_car_limit(), criteria)
}

proof fn grid_is_felt(timeline: Timeline, criteria: Criteria) {
  spec facts = timeline.facts
  spec charging = timeline.charging()
  spec rated = facts.attempt.connector.rated_kw
  claim speed.felt_grid(charging, rated, criteria.min_speed_percent) == facts.felt_grid(criteria)

  same_instants(timeline, charging, timeline.waiting().size, instant => facts.is_charging(instant))
}
