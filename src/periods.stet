// The time that a report covers, such as a month.
import ./attempts { Attempt }
import ./division { is_within }
import ./visits { Visit }

// From `from` until just before `until`. An end without a time is open, so `Period {}` is all time.
pub data Period { from: Moment? = none, until: Moment? = none }
  where not (from is some(first) and until is some(end) and end < first)

// A visit is wholly in the period in which its first try began. Cutting it at the period's end
// would count a driver's retries as two visits.
pub fn Period.has(self, visit: Visit) -> Bool {
  if @from is some(first) and visit.began() < first { return false }
  if @until is some(end) { visit.began() < end } else { true }
}

// Keeps the period's visits, in order. Give it the visits of all of the records, since attempts
// outside the period can be retries of those in it, or share their power.
pub fn Period.select(self, take visits: List<Visit>) -> List<Visit> {
  claim identical(result, @among(old visits))

  visits.retain(visit => @has(visit))
  visits
}

pub spec fn Period.among(self, visits: [Visit]) -> [Visit] {
  visits.filter(visit => @covers(visit.tries[0].attempt))
}

pub spec fn Period.covers(self, attempt: Attempt) -> Bool {
  is_within(attempt.began.micros(), @from, @until)
}
