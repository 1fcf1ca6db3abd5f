// Joins related attempts. A visit is all the attempts that a chain of relations connects, so a
// driver who changes cards is still followed by the car's id.
import ./attempts { Attempt }
import ./criteria { Criteria }
import ./groups { Groups }

// Returns each visit's attempts. Visits, and the attempts in each, are in the order they began.
pub fn join(attempts: [Attempt], criteria: Criteria) -> List<List<Attempt>> {
  claim every id: Text {
    result.sum(visit => occurrences(visit, id)) == occurrences(attempts, id)
  }

  claim every visit in result { visit.size > 0 }

  // A driver's repeated tries are never split over visits.
  claim every first in attempts {
    every next in attempts {
      if is_retry(first, next, criteria.retry_window) { are_together(result, first, next) }
    }
  }

  ordered = attempts.sorted_by(attempt => (attempt.began, attempt.ended, attempt.id[..]))
  var groups = Groups(ordered.size)
  link_by_identity(edit groups, ordered, :card, criteria.retry_window)
  link_by_identity(edit groups, ordered, :car, criteria.retry_window)
  link_anonymous_retries(edit groups, ordered, criteria)
  prove every i, first in ordered {
    every j, next in ordered {
      if is_retry(first, next, criteria.retry_window) { groups.labels[i] == groups.labels[j] }
    }
  }

  gather(ordered, groups.labels)
}

pub spec fn occurrences(attempts: [Attempt], id: Text) -> Int {
  attempts.count(attempt => attempt.id == id)
}

spec fn is_retry(first: Attempt, next: Attempt, window: Duration) -> Bool {
  has_same_card = first.card is not none and first.card == next.card
  has_same_car = first.car is not none and first.car == next.car
  first.connector.site == next.connector.site
    and (has_same_card or has_same_car)
    and first.began <= next.began
    and next.began - first.ended <= window
}

spec fn are_together(visits: [List<Attempt>], a: Attempt, b: Attempt) -> Bool {
  any visit in visits { visit.has(a) and visit.has(b) }
}

spec fn in_order(attempts: [Attempt]) -> Bool {
  every j in 0..attempts.size {
    every i in 0..j { attempts[i].began <= attempts[j].began }
  }
}

type Identity = card | car

// A site, and a card or a car that was seen there.
data Visitor { site: Text, id: Text }

fn visitor_of(attempt: Attempt, identity: Identity) -> Visitor? {
  id = match identity {
    :card => attempt.card
    :car => attempt.car
  }

  Visitor { site: attempt.connector.site, id: try id }
}

spec fn follows(first: Attempt, next: Attempt, identity: Identity, window: Duration) -> Bool {
  visitor_of(first, identity) is some(visitor)
    and visitor_of(next, identity) == visitor
    and next.began - first.ended <= window
}

fn link_by_identity(edit groups: Groups, ordered: [Attempt], identity: Identity, window: Duration) {
  proved require groups.labels.size == ordered.size and in_order(ordered)
  claim groups.keeps_together(old groups)
  claim every j in 0..ordered.size {
    every i in 0..j {
      if follows(ordered[i], ordered[j], identity, window) { groups.labels[i] == groups.labels[j] }
    }
  }

  // Attempts can overlap, so the one that ends last needn't be the one that began last.
  var last_to_end = Map<Visitor, Int>()
  for index, attempt in ordered {
    invariant every seen, last in last_to_end {
      0 <= last < index and visitor_of(ordered[last], identity) == seen
    }

    invariant every i in 0..index {
      if visitor_of(ordered[i], identity) is some(seen) {
        last_to_end.get(seen) is some(last) and ordered[i].ended <= ordered[last].ended
      }
    }

    invariant every j in 0..index {
      every i in 0..j {
        if follows(ordered[i], ordered[j], identity, window) {
          groups.labels[i] == groups.labels[j]
        }
      }
    }

    visitor = visitor_of(attempt, identity) else continue
    if last_to_end.get(visitor) is some(earlier) {
      if attempt.began - ordered[earlier].ended <= window { groups.merge(earlier, index) }
      if ordered[earlier].ended > attempt.ended { continue }
    }

    last_to_end[visitor] = index
  }
}

// A try can fail before the charger learns who made it, which leaves only the place and the time.
fn link_anonymous_retries(edit groups: Groups, ordered: [Attempt], criteria: Criteria) {
  claim groups.keeps_together(old groups)

  var previous = Map<(Text, Text), Int>()
  for index, attempt in ordered {
    connector = (attempt.connector.site, attempt.connector.name)
    if previous.get(connector) is some(earlier) {
      if is_anonymous_retry(ordered[earlier], attempt, criteria) { groups.merge(earlier, index) }
    }

    previous[connector] = index
  }
}

fn is_anonymous_retry(first: Attempt, next: Attempt, criteria: Criteria) -> Bool {
  (first.is_anonymous() or next.is_anonymous())
    and next.began - first.ended <= criteria.anonymous_retry_window
    and not criteria.is_completed(first)
}

fn gather(take ordered: List<Attempt>, labels: [Int]) -> List<List<Attempt>> {
  require labels.size == ordered.size
  claim every id: Text {
    result.sum(visit => occurrences(visit, id)) == occurrences(old ordered, id)
  }

  claim every visit in result { visit.size > 0 }
  claim every i, a in old ordered {
    every j, b in old ordered {
      if labels[i] == labels[j] { are_together(result, a, b) }
    }
  }

  var visits = List<List<Attempt>>(), positions = Map<Int, Int>()
  for index, attempt in take ordered {
    invariant every id: Text {
      visits.sum(visit => occurrences(visit, id)) == occurrences((old ordered)[..index], id)
    }

    invariant every i in 0..index {
      positions.get(labels[i]) is some(at)
        and 0 <= at < visits.size
        and visits[at].has((old ordered)[i])
    }

    if positions.get(labels[index]) is some(position) {
      visits[position].push(attempt)
    } else {
      positions[labels[index]] = visits.size
      visits.push([attempt])
    }
  }

  visits
}
