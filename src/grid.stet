// Periods in which the grid operator limits a site's power.
import ./units { Power }

// From `from` until just before `until`, no connector may deliver more than `max_kw`.
pub data Restriction { from: Moment, until: Moment, max_kw: Power }

// One site's restrictions, as the moments at which its limit changes.
pub type Schedule { changes: List<Change> }

data Change { at: Moment, limit: Power? }

// Restrictions may come in any order. Where they overlap, the lowest applies.
pub fn Schedule.new(restrictions: [Restriction]) -> Schedule {
  var moments = restrictions.map(period => period.from) + restrictions.map(period => period.until)
  moments.sort()
  moments.dedup()

  starting = restrictions.group_by(period => period.from)
  var in_force = List<Restriction>(), changes = List<Change>()
  for at in moments {
    if starting.get(at) is some(periods) { in_force.extend(periods) }
    in_force.retain(period => at < period.until)
    changes.push(Change { at, limit: in_force.min_by(period => period.max_kw)?.max_kw })
  }

  Schedule { changes }
}

// Returns none if no restriction is in force.
pub fn Schedule.limit_at(self, moment: Moment) -> Power? {
  (try @changes[..@count_through(moment)].last()).limit
}

// The moments after `after`, up to and including `through`, at which the limit may change.
pub fn Schedule.changes_in(self, after: Moment, through: Moment) -> List<Moment> {
  @changes[@count_through(after)..@count_through(through)].map(change => change.at)
}

fn Schedule.count_through(self, moment: Moment) -> Int {
  @changes.partition_point(change => change.at <= moment)
}
