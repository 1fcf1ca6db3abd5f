// A value that changes over time, such as a site's grid limit or a circuit's ceilings.

// The value holds from `at` until the next change.
pub data Change<T> { at: Moment, value: T }

pub type History<T> { pub readonly changes: List<Change<T>> }
  claim are_in_order(@changes)

pub spec fn are_in_order<T>(changes: [Change<T>]) -> Bool {
  every j in 0..changes.size {
    every i in 0..j { changes[i].at < changes[j].at }
  }
}

pub fn History.new(take changes: List<Change<T>>) -> History<T> {
  proved require are_in_order(changes)
  claim identical(result.changes, old changes)

  History { changes }
}

// The last change by then, if there has been one. An `instant` is a moment in microseconds.
pub spec fn in_force<T>(changes: [Change<T>], instant: Int) -> Change<T>? {
  changes.last_where(change => change.at.micros() <= instant)
}

pub fn History.latest(self, moment: Moment) -> read Change<T>? {
  claim identical(result, in_force(@changes, moment.micros()))

  @changes[..@count_through(moment)].last()
}

// The moments after `after`, up to and including `through`, at which the value changes.
pub fn History.changes_in(self, after: Moment, through: Moment) -> List<Moment> {
  claim every moment in result { after < moment <= through }
  claim every instant in after.micros() + 1..through.micros() + 1 {
    identical(in_force(@changes, instant), in_force(@changes, instant - 1))
      or any moment in result { moment.micros() == instant }
  }

  @changes[@count_through(after)..@count_through(through)].map(change => change.at)
}

fn History.count_through(self, moment: Moment) -> Int {
  @changes.partition_point(change => change.at <= moment)
}
