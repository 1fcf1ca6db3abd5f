// Why a timeline agrees with the records.
part of timeline

// Nothing changes between one start and the next.
proof fn stays_steady(facts: Facts, starts: [Moment], stretch: Stretch, index: Int, instant: Int) {
  require are_starts(starts, facts.attempt, facts.schedule)
  require 0 <= index < starts.size and stretch.shows_limits(facts, starts[index].micros())
  require starts[index].micros() <= instant <= facts.ended()
  require index + 1 == starts.size or instant < starts[index + 1].micros()
  claim stretch.shows_limits(facts, instant)
  decreases instant - starts[index].micros()

  if instant > starts[index].micros() {
    stays_steady(facts, starts, stretch, index, instant - 1)
    prove every reading in facts.attempt.readings { reading.at.micros() != instant }
  }
}

// Every reading makes a start, so the level at a start is its reading's, or else the one before.
proof fn level_carries(facts: Facts, starts: [Moment], index: Int) {
  require are_starts(starts, facts.attempt, facts.schedule) and 0 <= index < starts.size
  claim facts.level(starts[index].micros())
    == (facts.attempt.latest_reading(starts[index].micros())?.battery_percent
      else level_before(facts, starts, index))

  spec start = starts[index]
  prove every reading in facts.attempt.readings {
    if reading.at < start { index > 0 and reading.at <= starts[index - 1] }
  }
}

spec fn level_before(facts: Facts, starts: [Moment], index: Int) -> Percent? {
  facts.level((try starts.get(index - 1)).micros())
}

spec fn Timeline.edge(self, index: Int) -> Int { edge(@stretches, index, @facts) }

// The position of the stretch that holds an instant.
spec fn Timeline.position_at(self, instant: Int) -> Int {
  require @facts.began() <= instant <= @facts.ended()
  claim 0 <= result < @stretches.size and @edge(result) <= instant < @edge(result + 1)
  claim @stretches[result].shows(@facts, instant)

  @stretches.find_last_where(stretch => stretch.from.micros() <= instant) else 0
}

proof fn shows_its_start(timeline: Timeline, index: Int) {
  require 0 <= index < timeline.stretches.size
  claim timeline.facts.began()
    <= timeline.edge(index)
    < timeline.edge(index + 1)
    <= timeline.facts.ended() + 1
  claim timeline.stretches[index].shows(timeline.facts, timeline.edge(index))
}

proof fn wait_ends_at(timeline: Timeline, end: Int) {
  require 0 <= end <= timeline.stretches.size
  require every i in 0..end { timeline.stretches[i].kw == 0 }
  require end == timeline.stretches.size or timeline.stretches[end].kw > 0
  claim every instant in timeline.facts.began()..timeline.facts.ended() + 1 {
    timeline.facts.is_waiting(instant) == (instant < timeline.edge(end))
  }

  prove every instant in timeline.facts.began()..timeline.edge(end) {
    timeline.facts.watts(instant) == 0
  } by {
    prove timeline.position_at(instant) < end
  }
}

proof fn charging_ends_at(timeline: Timeline, first: Int, last: Int, end: Int, instant: Int) {
  require 0 <= first <= last < end <= timeline.stretches.size
  require timeline.facts.began() <= instant <= timeline.facts.ended()
  require timeline.facts.is_waiting(instant) == (instant < timeline.edge(first))
  require is_active(timeline.stretches[last])
  require every i in last + 1..timeline.stretches.size { not is_active(timeline.stretches[i]) }
  require every i in last + 1..end { timeline.stretches[i].is_grid_off() }
  require end == timeline.stretches.size or not timeline.stretches[end].is_grid_off()
  claim timeline.facts.is_charging(instant)
    == (timeline.edge(first) <= instant < timeline.edge(end))

  spec facts = timeline.facts
  spec idle = timeline.edge(last + 1)
  if instant < timeline.edge(end) {
    prove timeline.stretches[last].shows(facts, idle - 1)
    prove every since in idle..instant + 1 { facts.is_grid_off(since) } by {
      prove last < timeline.position_at(since) < end
    }
  } else {
    shows_its_start(timeline, end)
    prove every later in idle..facts.ended() + 1 { not facts.is_active(later) } by {
      prove last < timeline.position_at(later)
    }
  }
}

// Each stretch of a part that takes any time shows one of its instants, and each instant is shown.
pub proof fn same_instants(
  timeline: Timeline,
  part: [Stretch],
  first: Int,
  is_in: fn(Int) -> Bool,
) {
  spec facts = timeline.facts

  require timeline.is_part(part, first, is_in)

  claim every stretch in part {
    if stretch.length > 0s {
      facts.began() <= stretch.from.micros() < facts.ended()
        and is_in(stretch.from.micros())
        and stretch.shows(facts, stretch.from.micros())
    }
  }

  claim every instant in facts.began()..facts.ended() {
    if is_in(instant) {
      any stretch in part { stretch.length > 0s and stretch.shows(facts, instant) }
    }
  }

  prove every index, stretch in part {
    if stretch.length > 0s {
      facts.began() <= stretch.from.micros() < facts.ended()
        and is_in(stretch.from.micros())
        and stretch.shows(facts, stretch.from.micros())
    }
  } by {
    shows_its_start(timeline, first + index)
    prove timeline.edge(first + index + 1) <= timeline.edge(first + part.size)
  }

  prove every instant in facts.began()..facts.ended() {
    if is_in(instant) {
      any stretch in part { stretch.length > 0s and stretch.shows(facts, instant) }
    }
  } by {
    spec index = timeline.position_at(instant)
    prove first <= index < first + part.size
    prove part[index - first].length > 0s and part[index - first].shows(facts, instant)
  }
}
