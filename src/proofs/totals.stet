// Adding up a timeline's stretches gives the same totals as adding up its instants.
part of timeline

// `of_stretch` and `of_instant` are one quantity, as a stretch and as the records give it.
pub proof fn adds_up(
  timeline: Timeline,
  part: [Stretch],
  first: Int,
  is_in: fn(Int) -> Bool,
  of_stretch: fn(Stretch) -> Int,
  of_instant: fn(Int) -> Int,
) {
  require timeline.is_part(part, first, is_in)
  require every stretch in timeline.stretches {
    every instant in timeline.facts.began()..timeline.facts.ended() {
      if stretch.shows(timeline.facts, instant) { of_stretch(stretch) == of_instant(instant) }
    }
  }

  claim over_time(part, of_stretch) == timeline.facts.total(is_in, of_instant)

  spec from = timeline.time_at(first)
  spec until = timeline.time_at(first + part.size)
  run_adds_up(timeline, first, first + part.size, of_stretch, of_instant)
  only_between(timeline.facts.began(), from, until, timeline.facts.ended(), is_in, of_instant)
}

// Like `edge`, but the last stretch ends with the attempt, since its last instant takes no time.
spec fn Timeline.time_at(self, index: Int) -> Int { min(@edge(index), @facts.ended()) }

proof fn run_adds_up(
  timeline: Timeline,
  first: Int,
  end: Int,
  of_stretch: fn(Stretch) -> Int,
  of_instant: fn(Int) -> Int,
) {
  require 0 <= first <= end <= timeline.stretches.size
  require every stretch in timeline.stretches {
    every instant in timeline.facts.began()..timeline.facts.ended() {
      if stretch.shows(timeline.facts, instant) { of_stretch(stretch) == of_instant(instant) }
    }
  }

  claim over_time(timeline.stretches[first..end], of_stretch)
    == range_list(timeline.time_at(first), timeline.time_at(end)).sum(of_instant)
  decreases end - first

  if first < end {
    spec last = timeline.stretches[end - 1]
    spec from = timeline.time_at(end - 1)
    spec until = timeline.time_at(end)
    run_adds_up(timeline, first, end - 1, of_stretch, of_instant)
    shows_its_start(timeline, end - 1)
    prove until - from == last.length.micros()
    sum_bounds(range_list(from, until), of_instant, of_stretch(last), of_stretch(last))
  }
}

proof fn only_between(
  began: Int,
  from: Int,
  until: Int,
  ended: Int,
  is_in: fn(Int) -> Bool,
  amount: fn(Int) -> Int,
) {
  require began <= from <= until <= ended
  require every instant in began..ended { is_in(instant) == (from <= instant < until) }
  claim range_list(began, ended).sum(instant => if is_in(instant) { amount(instant) } else { 0 })
    == range_list(from, until).sum(amount)

  range_list_join(began, from, ended)
  range_list_join(from, until, ended)
  sum_bounds(
    range_list(began, from),
    instant => if is_in(instant) { amount(instant) } else { 0 },
    0,
    0,
  )
  sum_bounds(
    range_list(until, ended),
    instant => if is_in(instant) { amount(instant) } else { 0 },
    0,
    0,
  )
}

// The totals that speed is judged by.
pub proof fn charging_adds_up(timeline: Timeline) {
  spec facts = timeline.facts
  spec charging = timeline.charging()
  spec rated = facts.attempt.connector.rated_kw
  claim over_time(charging, stretch => stretch.kw.units) == facts.delivered()
  claim over_time(charging, _ => rated.units) == facts.at_rated()
  claim over_time(charging, stretch => speed.car_allows(stretch, rated).units)
    == facts.at_car_limit()

  spec first = timeline.waiting().size
  adds_up(
    timeline,
    charging,
    first,
    instant => facts.is_charging(instant),
    stretch => stretch.kw.units,
    instant => facts.watts(instant),
  )
  power_is_charging(facts)
  adds_up(
    timeline,
    charging,
    first,
    instant => facts.is_charging(instant),
    _ => rated.units,
    _ => facts.rated(),
  )
  adds_up(
    timeline,
    charging,
    first,
    instant => facts.is_charging(instant),
    stretch => speed.car_allows(stretch, rated).units,
    instant => facts.car_allows(instant),
  )
}

// No energy is delivered while a car waits or is parked.
proof fn power_is_charging(facts: Facts) {
  claim facts.total(instant => facts.is_charging(instant), instant => facts.watts(instant))
    == facts.delivered()
}

// The totals that starting is judged by.
pub proof fn waiting_adds_up(timeline: Timeline) {
  spec facts = timeline.facts
  spec waiting = timeline.waiting()
  claim waiting.sum(stretch => if stretch.is_car_paused() { 0 } else { stretch.length.micros() })
    == facts.wait()
  claim waiting.sum(stretch => if stretch.is_car_paused() or stretch.is_grid_off() {
    0
  } else {
    stretch.length.micros()
  }) == facts.wait_with_grid_on()

  adds_up(
    timeline,
    waiting,
    0,
    instant => facts.is_waiting(instant),
    stretch => if stretch.is_car_paused() { 0 } else { 1 },
    instant => if facts.is_car_paused(instant) { 0 } else { 1 },
  )
  adds_up(
    timeline,
    waiting,
    0,
    instant => facts.is_waiting(instant),
    stretch => if stretch.is_car_paused() or stretch.is_grid_off() { 0 } else { 1 },
    instant => if facts.is_car_paused(instant) or facts.is_grid_off(instant) { 0 } else { 1 },
  )
}

pub proof fn parking_adds_up(timeline: Timeline) {
  spec facts = timeline.facts
  spec parking = timeline.parking()
  claim over_time(parking, stretch => if stretch.is_car_paused() { facts.rated() } else { 0 })
    == facts.on_offer() - facts.at_rated()

  adds_up(
    timeline,
    parking,
    timeline.stretches.size - parking.size,
    instant => facts.is_parked(instant),
    stretch => if stretch.is_car_paused() { facts.rated() } else { 0 },
    instant => if facts.is_car_paused(instant) { facts.rated() } else { 0 },
  )
}
