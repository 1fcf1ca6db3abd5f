// Why a timeline's wants and held shares agree with the records.
part of timeline

// A held share, and who holds it, can change only at a start.
proof fn share_stays_steady(
  facts: Facts,
  divided: Supply,
  starts: [Moment],
  stretch: Stretch,
  index: Int,
  instant: Int,
) {
  require are_starts(starts, facts.attempt, facts.schedule)
    and has_changes(starts, facts.attempt, divided)
  require divided.divides(facts.site, facts.attempt.connector.name)
  require 0 <= index < starts.size and stretch.shows(facts, starts[index].micros())
  require starts[index].micros() <= instant < facts.ended()
  require index + 1 == starts.size or instant < starts[index + 1].micros()
  claim stretch.shows_share(facts, instant)
  decreases instant - starts[index].micros()

  if instant > starts[index].micros() {
    share_stays_steady(facts, divided, starts, stretch, index, instant - 1)
    stays_steady(facts, starts, stretch, index, instant - 1)
    stays_steady(facts, starts, stretch, index, instant)
    same_share(facts, divided, instant - 1, instant)
  }
}

proof fn same_share(facts: Facts, divided: Supply, a: Int, b: Int) {
  require divided.divides(facts.site, facts.attempt.connector.name)
    and facts.wanted(a) == facts.wanted(b)
  require divided.ceilings_in_force(a) == divided.ceilings_in_force(b)
  claim facts.held_share(a) == facts.held_share(b)
  claim every holder: Holder { facts.is_held_by(holder, a) == facts.is_held_by(holder, b) }

  supply.shows_share(divided, facts, a)
  supply.shows_share(divided, facts, b)
}

// A share that's held at the same power as in the stretch before began when that one did.
proof fn share_carries(
  facts: Facts,
  divided: Supply,
  starts: [Moment],
  index: Int,
  stretch: Stretch,
  previous: Stretch?,
) {
  spec start = stretch.from.micros()
  spec lowest = budgets.lowest_over(divided.ceilings_in_force(start), facts.attempt.connector.name)

  require are_starts(starts, facts.attempt, facts.schedule)
    and has_changes(starts, facts.attempt, divided)
  require divided.divides(facts.site, facts.attempt.connector.name)
  require 0 <= index < starts.size and stretch.from == starts[index] and start < facts.ended()
  require if previous is some(last) {
    index > 0 and last.shows(facts, starts[index - 1].micros())
  } else {
    index == 0
  }

  require stretch.held_share
    == if lowest is some(ceiling) and ceiling.units < facts.wanted(start) { lowest } else { none }
  require if stretch.held_share is none {
    stretch.held_since is none
  } else if previous?.held_share == stretch.held_share {
    stretch.held_since == previous?.held_since
  } else {
    stretch.held_since == stretch.from
  }

  claim stretch.shows_share(facts, start)

  supply.shows_share(divided, facts, start)
  if previous is some(last) {
    share_stays_steady(facts, divided, starts, last, index - 1, start - 1)
  }
}

// The wants are the attempt's before `end`, and there are none after it.
spec fn are_wants_until(wants: [Want], facts: Facts, end: Int) -> Bool {
  (every want in wants {
    want.from <= want.until and want.car.connector == facts.attempt.connector.name
  })
    and every instant: Int {
      cars_at(wants, instant)
        == if instant < end and facts.wanted(instant) > 0 { [facts.car(instant)] } else { [] }
    }
}

proof fn stretch_is_wanted(timeline: Timeline, index: Int) {
  require 0 <= index < timeline.stretches.size

  spec stretch = timeline.stretches[index]
  claim timeline.time_at(index) == stretch.from.micros()
  claim timeline.time_at(index + 1) == (stretch.from + stretch.length).micros()
  claim every instant in timeline.time_at(index)..timeline.time_at(index + 1) {
    timeline.facts.wanted(instant)
      == wanted(stretch, timeline.facts.attempt.connector.rated_kw).units
  }
}

proof fn want_is_added(
  before: [Want],
  after: [Want],
  facts: Facts,
  from: Moment,
  until: Moment,
  max_kw: Power,
) {
  spec car = Car { connector: facts.attempt.connector.name, max_kw }

  require are_wants_until(before, facts, from.micros()) and from <= until and max_kw > 0
  require every instant in from.micros()..until.micros() { facts.wanted(instant) == max_kw.units }
  require after == before + [Want { car, from, until }]
    or (before.last() is some(last)
      and last.until == from
      and last.car == car
      and after == before[..before.size - 1] + [Want { ..last, until }])

  claim are_wants_until(after, facts, until.micros())
}
