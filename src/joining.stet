// Joins related attempts. A visit is all the attempts that a chain of relations connects, so a
// driver who changes cards is still followed by the car's id.
import ./attempts { Attempt }
import ./criteria { Criteria }
import ./groups { Groups }

// Returns each visit's attempts. Visits, and the attempts in each, are in the order they began.
pub fn join(attempts: [Attempt], criteria: Criteria) -> List<List<Attempt>> {
  claim every id: Text {
    result.sum(visit => occurrences(visit, id)) == occurrences(attempts, id)
  }

  claim every visit in result { visit.size > 0 }

  ordered = attempts.sorted_by(attempt => (attempt.began, attempt.ended, attempt.id[..]))
  var groups = Groups(ordered.size)
  link_by_identity(edit groups, ordered, :card, criteria.retry_window)
  link_by_identity(edit groups, ordered, :car, criteria.retry_window)
  link_anonymous_retries(edit groups, ordered, criteria)
  gather(ordered, groups.labels)
}

pub spec fn occurrences(attempts: [Attempt], id: Text) -> Int {
  attempts.count(attempt => attempt.id == id)
}

type Identity = card | car

// A site, and a card or a car that was seen there.
data Visitor { site: Text, id: Text }

fn visitor_of(attempt: Attempt, identity: Identity) -> Visitor? {
  id = match identity {
    :card => attempt.card
    :car => attempt.car
  }

  Visitor { site: attempt.connector.site, id: try id }
}

fn link_by_identity(edit groups: Groups, ordered: [Attempt], identity: Identity, window: Duration) {
  // Attempts can overlap, so the one that ends last needn't be the one that began last.
  var last_to_end = Map<Visitor, Int>()
  for index, attempt in ordered {
    visitor = visitor_of(attempt, identity) else continue
    if last_to_end.get(visitor) is some(earlier) {
      if attempt.began - ordered[earlier].ended <= window { groups.merge(earlier, index) }
      if ordered[earlier].ended > attempt.ended { continue }
    }

    last_to_end[visitor] = index
  }
}

// A try can fail before the charger learns who made it, which leaves only the place and the time.
fn link_anonymous_retries(edit groups: Groups, ordered: [Attempt], criteria: Criteria) {
  var previous = Map<(Text, Text), Int>()
  for index, attempt in ordered {
    connector = (attempt.connector.site, attempt.connector.name)
    if previous.get(connector) is some(earlier) {
      if is_anonymous_retry(ordered[earlier], attempt, criteria) { groups.merge(earlier, index) }
    }

    previous[connector] = index
  }
}

fn is_anonymous_retry(first: Attempt, next: Attempt, criteria: Criteria) -> Bool {
  (first.is_anonymous() or next.is_anonymous())
    and next.began - first.ended <= criteria.anonymous_retry_window
    and not criteria.is_completed(first)
}

fn gather(take ordered: List<Attempt>, labels: [Int]) -> List<List<Attempt>> {
  claim every id: Text {
    result.sum(visit => occurrences(visit, id)) == occurrences(old ordered, id)
  }

  claim every visit in result { visit.size > 0 }

  var visits = List<List<Attempt>>(), positions = Map<Int, Int>()
  for index, attempt in take ordered {
    invariant every id: Text {
      visits.sum(visit => occurrences(visit, id)) == occurrences((old ordered)[..index], id)
    }

    if positions.get(labels[index]) is some(position) {
      visits[position].push(attempt)
    } else {
      positions[labels[index]] = visits.size
      visits.push([attempt])
    }
  }

  visits
}
