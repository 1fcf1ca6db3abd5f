// Periods in which the grid operator limits a site's power.
import ./history { Change, History, are_in_order, in_force }
import ./units { Power }

// From `from` until just before `until`, no connector may deliver more than `max_kw`.
pub data Restriction { from: Moment, until: Moment, max_kw: Power }

// One site's restrictions, as the history of its limit. That's none while there's no restriction.
pub type Schedule { pub readonly limits: History<Power?> }
  claim every i in 1..@limits.changes.size {
    @limits.changes[i - 1].value != @limits.changes[i].value
  }

pub fn Schedule.unrestricted() -> Schedule {
  claim every instant: Int { result.limit_in_force(instant) is none }

  Schedule { limits: History([]) }
}

// Restrictions may come in any order. Where they overlap, the lowest applies.
pub fn Schedule.new(restrictions: [Restriction]) -> Schedule {
  claim every instant: Int {
    is_lowest(result.limit_in_force(instant), restrictions, instant)
  }

  moments = edges(restrictions)
  starting = restrictions.group_by(period => period.from)
  prove every period in restrictions {
    starting.get(period.from) is some(periods) and periods.has(period)
  }

  var begun = Queue.new(), changes = List<Change<Power?>>()
  for index, at in moments {
    invariant every period in begun.periods() {
      restrictions.has(period) and index > 0 and period.from <= moments[index - 1]
    }

    invariant every period in restrictions {
      if index > 0 and period.covers(moments[index - 1].micros()) { begun.periods().has(period) }
    }

    // There's one change for each moment so far, with the limit that applies then.
    invariant every i in 0..index { changes[i].at == moments[i] }
    invariant every change in changes { is_lowest(change.value, restrictions, change.at.micros()) }

    if starting.get(at) is some(periods) { begun.add(periods) }
    limit = begun.lowest_at(at)
    prove every period in restrictions {
      if period.covers(at.micros()) { begun.periods().has(period) }
    }

    prove every period in begun.periods() { restrictions.has(period) and period.from <= at }
    changes.push(Change { at, value: limit })
  }

  prove every period in restrictions {
    (any change in changes { change.at == period.from })
      and any change in changes { change.at == period.until }
  }

  Schedule { limits: History(without_repeats(changes)) }
}

// Restrictions that have begun, lowest first. One that has ended stays until it's the lowest.
type Queue { heap: Heap<Restriction> }
  claim is_heap(@heap.items(), is_lower)

fn is_lower(a: Restriction, b: Restriction) -> Bool { a.max_kw < b.max_kw }

fn Queue.new() -> Queue { Queue { heap: Heap() } }

spec fn Queue.periods(self) -> [Restriction] { @heap.items() }

fn Queue.add(edit self, periods: [Restriction]) {
  claim every period: Restriction {
    @periods().has(period) == ((old self).periods().has(period) or periods.has(period))
  }

  for added in periods { @heap.push(added, is_lower) }
}

// The lowest limit of those that haven't ended by then. It may forget any that have.
fn Queue.lowest_at(edit self, at: Moment) -> Power? {
  claim every period in @periods() { (old self).periods().has(period) }
  claim every period in (old self).periods() {
    if at < period.until { @periods().has(period) }
  }

  claim every period in @periods() { result is some(lowest) and lowest <= period.max_kw }
  claim if result is some(lowest) {
    any period in @periods() { at < period.until and period.max_kw == lowest }
  }

  while @heap.peek() is some(lowest) and lowest.until <= at { @heap.pop(is_lower) }

  @heap.peek()?.max_kw
}

// Restrictions that follow each other at one limit are one restriction to a car.
fn without_repeats(changes: [Change<Power?>]) -> List<Change<Power?>> {
  proved require are_in_order(changes)
  claim are_in_order(result)
  claim every i in 1..result.size { result[i - 1].value != result[i].value }
  claim every instant: Int {
    limit_among(result, instant) == limit_among(changes, instant)
  }

  var kept = List<Change<Power?>>()
  for change in changes {
    if change.value != kept.last()?.value { kept.push(change) }
  }

  kept
}

// The moments at which a restriction begins or ends, in order.
fn edges(restrictions: [Restriction]) -> List<Moment> {
  claim every j in 0..result.size {
    every i in 0..j { result[i] < result[j] }
  }

  claim every period in restrictions { result.has(period.from) and result.has(period.until) }

  var moments = restrictions.map(period => period.from) + restrictions.map(period => period.until)
  moments.sort()
  moments.dedup()
  moments
}

// An `instant` is a moment in microseconds.
pub spec fn Schedule.limit_in_force(self, instant: Int) -> Power? {
  limit_among(@limits.changes, instant)
}

spec fn limit_among(changes: [Change<Power?>], instant: Int) -> Power? {
  (try in_force(changes, instant)).value
}

// When the limit last changed, which tells one restriction from the next.
pub spec fn Schedule.in_force_since(self, instant: Int) -> Moment? {
  in_force(@limits.changes, instant)?.at
}

pub spec fn Schedule.changes_at(self, instant: Int) -> Bool {
  @limit_in_force(instant) != @limit_in_force(instant - 1)
    or @in_force_since(instant) != @in_force_since(instant - 1)
}

spec fn Restriction.covers(self, instant: Int) -> Bool {
  @from.micros() <= instant < @until.micros()
}

spec fn is_lowest(limit: Power?, restrictions: [Restriction], instant: Int) -> Bool {
  lowest = limit else return every period in restrictions { not period.covers(instant) }
  (any period in restrictions { period.covers(instant) and period.max_kw == lowest })
    and every period in restrictions {
      if period.covers(instant) { lowest <= period.max_kw }
    }
}

// Returns none if no restriction is in force.
pub fn Schedule.limit_at(self, moment: Moment) -> Power? {
  claim result == @limit_in_force(moment.micros())

  (try @limits.latest(moment)).value
}

// Returns none before the first restriction.
pub fn Schedule.last_change_by(self, moment: Moment) -> Moment? {
  claim result == @in_force_since(moment.micros())

  @limits.latest(moment)?.at
}
