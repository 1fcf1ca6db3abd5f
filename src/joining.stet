// Joins related attempts. A visit is all the attempts that a chain of relations connects, so a
// driver who changes cards is still followed by the car's id.
part proofs/joining, proofs/join_order

import ./attempts { Attempt }
import ./criteria { Criteria }
import ./groups { Groups }

// Returns each visit's attempts. Visits, and the attempts in each, are in the order they began.
pub fn join(take attempts: List<Attempt>, criteria: Criteria) -> List<List<Attempt>> {
  claim every id: Text {
    result.sum(visit => occurrences(visit, id)) == occurrences(old attempts, id)
  }

  claim every visit in result { visit.size > 0 }
  claim every visit in result { has_earliest_first(visit) }

  claim joins_retries(result, old attempts, criteria)
  claim joins_nothing_else(result, old attempts, criteria)
  claim every visit in result { has_no_strangers(visit) }
  claim every visit in result { keeps_cars_apart(visit) }
  claim is_join_of(result, old attempts, criteria)

  ordered = in_time_order(attempts)
  groups = link(ordered, criteria)
  spec in_turn = ordered
  visits = gather(ordered, groups.labels)
  proof retries_are_joined(visits, old attempts, in_turn, groups.labels, criteria)
  proof others_are_apart(visits, old attempts, in_turn, groups.labels, criteria)
  prove every at, visit in visits { has_no_strangers(visit) } by {
    spec label = groups.labels[layout(groups.labels, groups.labels.size)[at][0]]
    strangers_are_apart(visit, in_turn, groups.labels, label, criteria)
  }

  prove every visit in visits { keeps_cars_apart(visit) } by { cars_are_apart(visit) }

  proof firsts_are_earliest(visits, in_turn, groups.labels)
  visits
}

// A driver's repeated tries are never split over visits. Nor is a quick anonymous retry, unless the
// anonymous try stays with another driver.
pub spec fn joins_retries(
  visits: [List<Attempt>],
  attempts: [Attempt],
  criteria: Criteria,
) -> Bool {
  every first in attempts {
    every next in attempts {
      (if is_retry(first, next, criteria.retry_window) { are_together(visits, first, next) })
        and if is_quick_retry(first, next, criteria) and is_surely_next(first, next, attempts) {
          are_together(visits, first, next) or stays_with_another(visits, first, next, attempts)
        }
    }
  }
}

// The anonymous `first` is in one visit with the last named try before it on its connector, and
// `next` is named but is another driver's.
spec fn stays_with_another(
  visits: [List<Attempt>],
  first: Attempt,
  next: Attempt,
  attempts: [Attempt],
) -> Bool {
  is_nameless(first) and not is_nameless(next) and any named in attempts {
    may_be_last_named(named, first, attempts)
      and are_together(visits, named, first)
      and not are_one_driver(named, next)
  }
}

spec fn may_be_last_named(named: Attempt, later: Attempt, attempts: [Attempt]) -> Bool {
  not is_nameless(named)
    and share_connector(named, later)
    and named.began <= later.began
    and every other in attempts {
      if share_connector(named, other) and named.began < other.began < later.began {
        is_nameless(other)
      }
    }
}

// Only a chain of retries makes a visit. So wherever a line can be drawn through the attempts
// without cutting a retry, each visit is wholly on one side of it.
pub spec fn joins_nothing_else(
  visits: [List<Attempt>],
  attempts: [Attempt],
  criteria: Criteria,
) -> Bool {
  (every visit in visits {
    every attempt in visit { attempts.has(attempt) }
  })
    and every side: List<Attempt> {
      if cuts_no_retry(side, attempts, criteria) {
        every visit in visits {
          every a in visit {
            every b in visit { side.has(a) == side.has(b) }
          }
        }
      }
    }
}

spec fn cuts_no_retry(side: [Attempt], attempts: [Attempt], criteria: Criteria) -> Bool {
  every first in attempts {
    every next in attempts {
      if is_retry(first, next, criteria.retry_window)
          or (is_quick_retry(first, next, criteria) and may_be_next(first, next, attempts)) {
        side.has(first) == side.has(next)
      }
    }
  }
}

// Anonymous tries never hold a visit's named tries together. So wherever a line can be drawn
// through it that parts no two tries of one driver, all its named tries are on one side.
pub spec fn has_no_strangers(visit: [Attempt]) -> Bool {
  every side: List<Attempt> {
    if parts_no_driver(side, visit) {
      every a in visit {
        every b in visit {
          is_nameless(a) or is_nameless(b) or side.has(a) == side.has(b)
        }
      }
    }
  }
}

spec fn parts_no_driver(side: [Attempt], visit: [Attempt]) -> Bool {
  every a in visit {
    every b in visit {
      if are_one_driver(a, b) { side.has(a) == side.has(b) }
    }
  }
}

// Only a try with a card and no car can bring two different cars into one visit. So if every try
// has a car, no visit has two.
pub spec fn keeps_cars_apart(visit: [Attempt]) -> Bool {
  (any attempt in visit { attempt.card is not none and attempt.car is none }) or every a in visit {
    every b in visit { a.car is none or b.car is none or a.car == b.car }
  }
}

pub spec fn has_earliest_first(visit: [Attempt]) -> Bool {
  every attempt in visit { visit[0].began <= attempt.began }
}

pub spec fn occurrences(attempts: [Attempt], id: Text) -> Int {
  attempts.count(attempt => attempt.id == id)
}

spec fn is_retry(first: Attempt, next: Attempt, window: Duration) -> Bool {
  first.connector.site == next.connector.site
    and are_one_driver(first, next)
    and first.began <= next.began
    and next.began - first.ended <= window
}

spec fn is_quick_retry(first: Attempt, next: Attempt, criteria: Criteria) -> Bool {
  share_connector(first, next)
    and (is_nameless(first) or is_nameless(next))
    and first.began <= next.began
    and next.began - first.ended <= criteria.anonymous_retry_window
    and not criteria.is_completed(first)
}

spec fn is_nameless(attempt: Attempt) -> Bool { attempt.card is none and attempt.car is none }

// They have the same car, or else the same card and not two different cars.
spec fn are_one_driver(a: Attempt, b: Attempt) -> Bool {
  (a.car is not none and a.car == b.car)
    or (a.card is not none and a.card == b.card and (a.car is none or b.car is none))
}

spec fn share_connector(a: Attempt, b: Attempt) -> Bool {
  a.connector.site == b.connector.site and a.connector.name == b.connector.name
}

// These two differ only if attempts began on one connector at the same moment.
spec fn is_surely_next(first: Attempt, next: Attempt, attempts: [Attempt]) -> Bool {
  first.began < next.began and every other in attempts {
    if share_connector(first, other) and first.began <= other.began <= next.began {
      other == first or other == next
    }
  }
}

spec fn may_be_next(first: Attempt, next: Attempt, attempts: [Attempt]) -> Bool {
  every other in attempts {
    not (share_connector(first, other) and first.began < other.began < next.began)
  }
}

spec fn are_together(visits: [List<Attempt>], a: Attempt, b: Attempt) -> Bool {
  any visit in visits { visit.has(a) and visit.has(b) }
}

fn in_time_order(take attempts: List<Attempt>) -> List<Attempt> {
  claim is_permutation(result, old attempts) and in_order(result) and is_sorted(result)

  attempts.sort_by(attempt => (attempt.began, attempt.ended, attempt.id[..]))
  attempts
}

// Returns the smallest groups that keep each retry with the try before it.
fn link(ordered: [Attempt], criteria: Criteria) -> Groups {
  proved require in_order(ordered)
  claim keeps_links(result.labels, ordered, criteria)
  claim is_finest(result.labels, ordered, criteria)

  var groups = Groups(ordered.size)
  for clue in Clue.all { link_by_clue(edit groups, ordered, clue, criteria) }
  link_anonymous_retries(edit groups, ordered, criteria)
  groups
}

spec fn in_order(attempts: [Attempt]) -> Bool {
  every j in 0..attempts.size {
    every i in 0..j { attempts[i].began <= attempts[j].began }
  }
}

// The ways to tell that an earlier try and a later one are by the same driver. The rule is "the
// same car, or the same card and not two different cars", so a card counts only if one of the two
// has no car. Splitting that by which one it is leaves three clues, each of which just compares two
// ids. So a try can look up the ones before it by an id, and needn't go through a whole fleet's.
type Clue =
  | same_car
  | same_card_earlier_has_no_car  // The later try may have a car or not.
  | same_card_only_later_has_no_car

// The ids that a clue compares. They're none if the clue doesn't apply to such a try.
fn Clue.earlier_id(self, earlier: Attempt) -> Str? {
  match self {
    :same_car => try earlier.car
    :same_card_earlier_has_no_car if earlier.car is none => try earlier.card
    :same_card_only_later_has_no_car if earlier.car is not none => try earlier.card
    else => none
  }
}

fn Clue.later_id(self, later: Attempt) -> Str? {
  match self {
    :same_car => try later.car
    :same_card_earlier_has_no_car => try later.card
    :same_card_only_later_has_no_car if later.car is none => try later.card
    else => none
  }
}

fn Clue.fits(self, earlier: Attempt, later: Attempt) -> Bool {
  @earlier_id(earlier) is some(id) and @later_id(later) == id
}

fn is_same_driver(earlier: Attempt, later: Attempt) -> Bool {
  // Together, the clues are exactly the rule.
  claim result == are_one_driver(earlier, later)

  Clue.all.any(clue => clue.fits(earlier, later))
}

// A site, and a card or a car that was seen there.
data Visitor { site: Str, id: Str }

fn visitor_of(attempt: Attempt, id: Str?) -> Visitor? {
  Visitor { site: attempt.connector.site, id: try id }
}

spec fn is_retry_by(clue: Clue, first: Attempt, next: Attempt, window: Duration) -> Bool {
  first.connector.site == next.connector.site
    and clue.fits(first, next)
    and next.began - first.ended <= window
}

// Links each try to the earlier ones at its site that the clue fits, within the retry window.
fn link_by_clue(edit groups: Groups, ordered: [Attempt], clue: Clue, criteria: Criteria) {
  proved require groups.labels.size == ordered.size and in_order(ordered)
  proved require is_finest(groups.labels, ordered, criteria)
  spec window = criteria.retry_window
  claim is_finest(groups.labels, ordered, criteria)
  claim groups.keeps_together(old groups)
  claim every j in 0..ordered.size {
    every i in 0..j {
      if is_retry_by(clue, ordered[i], ordered[j], window) { groups.labels[i] == groups.labels[j] }
    }
  }

  // The tries that a later one may yet be a retry of.
  var recent = Map<Visitor, List<Int>>()
  for index, attempt in ordered {
    invariant every seen, tries in recent {
      every i in tries {
        0 <= i < index and visitor_of(ordered[i], clue.earlier_id(ordered[i])) == seen
      }
    }

    invariant every i in 0..index {
      if visitor_of(ordered[i], clue.earlier_id(ordered[i])) is some(seen) {
        recent.get(seen) is some(tries)
          and is_remembered(i, tries, index, groups.labels, ordered, window)
      }
    }

    // All the tries so far are linked, including through those that `recent` no longer lists.
    invariant every j in 0..index {
      every i in 0..j {
        if is_retry_by(clue, ordered[i], ordered[j], window) {
          groups.labels[i] == groups.labels[j]
        }
      }
    }

    if visitor_of(attempt, clue.later_id(attempt)) is some(visitor)
        and edit recent.get(visitor) is some(tries) {
      link_recent(edit groups, edit tries, index, ordered, criteria)
    }

    if visitor_of(attempt, clue.earlier_id(attempt)) is some(visitor) {
      recent.get_or_insert(visitor, []).push(index)
    }
  }
}

// Links a try to each of its driver's recent ones that's within the window. Those are then one
// group, so only the one that ends last is kept. It needn't be the one that began last.
fn link_recent(
  edit groups: Groups,
  edit recent: List<Int>,
  index: Int,
  ordered: [Attempt],
  criteria: Criteria,
) {
  spec window = criteria.retry_window
  proved require groups.labels.size == ordered.size and in_order(ordered)
  proved require is_finest(groups.labels, ordered, criteria) and 0 <= index < ordered.size
  proved require every i in recent {
    0 <= i < index
      and ordered[i].connector.site == ordered[index].connector.site
      and are_one_driver(ordered[i], ordered[index])
  }

  claim is_finest(groups.labels, ordered, criteria) and groups.keeps_together(old groups)
  claim every i in recent { (old recent).has(i) }
  claim every i in old recent {
    if ordered[index].began - ordered[i].ended <= window {
      groups.labels[i] == groups.labels[index] and any kept in recent {
        groups.labels[kept] == groups.labels[index] and ordered[i].ended <= ordered[kept].ended
      }
    }
  }

  recent.retain(earlier => ordered[index].began - ordered[earlier].ended <= criteria.retry_window)
  for at, earlier in recent {
    invariant every k in 0..at { groups.labels[recent[k]] == groups.labels[index] }

    spec before = groups.labels
    groups.merge(earlier, index)
    proof stays_finest(before, groups.labels, earlier, index, ordered, criteria)
  }

  if recent.max_by(earlier => ordered[earlier].ended) is some(last) { recent = [last] }
}

// The last try on a connector. Its owner is the named try that it stays with, which may be itself.
data LastTry { index: Int, owner: Int? }

// A try can fail before the charger learns who made it, which leaves only the place and the time.
// Such tries stay with the named try that they follow, and then lead on only to the same driver.
fn link_anonymous_retries(edit groups: Groups, ordered: [Attempt], criteria: Criteria) {
  proved require groups.labels.size == ordered.size and in_order(ordered)
  proved require is_finest(groups.labels, ordered, criteria)
  claim is_finest(groups.labels, ordered, criteria)
  claim groups.keeps_together(old groups)
  claim every j in 0..ordered.size {
    every i in 0..j {
      if is_quick_link(ordered, i, j, criteria) { groups.labels[i] == groups.labels[j] }
    }
  }

  var previous = Map<(Text, Text), LastTry>()
  for index, attempt in ordered {
    invariant every seen, last in previous {
      0 <= last.index < index
        and seen.0 == ordered[last.index].connector.site
        and seen.1 == ordered[last.index].connector.name
        and last.owner == owner_of(ordered, last.index, criteria)
    }

    invariant every i in 0..index {
      previous.get((ordered[i].connector.site, ordered[i].connector.name)) is some(last)
        and i <= last.index
    }

    invariant every j in 0..index {
      every i in 0..j {
        if is_quick_link(ordered, i, j, criteria) { groups.labels[i] == groups.labels[j] }
      }
    }

    connector = (attempt.connector.site, attempt.connector.name)
    var owner: Int? = if attempt.is_anonymous() { none } else { index }
    if previous.get(connector) is some(last)
        and is_anonymous_retry(ordered[last.index], attempt, criteria) {
      is_newcomer = not attempt.is_anonymous()
        and last.owner is some(named)
        and not is_same_driver(ordered[named], attempt)
      if not is_newcomer {
        spec before = groups.labels
        groups.merge(last.index, index)
        proof stays_finest(before, groups.labels, last.index, index, ordered, criteria)
        owner = owner else last.owner
      }
    }

    prove owner == owner_of(ordered, index, criteria)
    previous[connector] = LastTry { index, owner }
  }
}

fn is_anonymous_retry(first: Attempt, next: Attempt, criteria: Criteria) -> Bool {
  (first.is_anonymous() or next.is_anonymous())
    and next.began - first.ended <= criteria.anonymous_retry_window
    and not criteria.is_completed(first)
}

fn gather(take ordered: List<Attempt>, labels: [Int]) -> List<List<Attempt>> {
  require labels.size == ordered.size
  claim every id: Text {
    result.sum(visit => occurrences(visit, id)) == occurrences(old ordered, id)
  }

  claim every visit in result { visit.size > 0 }
  claim is_laid_out(result, old ordered, layout(labels, labels.size))
  claim every visit in result { has_one_label(visit, old ordered, labels) }
  claim every at, visit in result {
    is_group(visit, old ordered, labels, labels[layout(labels, labels.size)[at][0]])
  }

  claim every i, a in old ordered {
    every j, b in old ordered {
      if labels[i] == labels[j] { are_together(result, a, b) }
    }
  }

  var visits = List<List<Attempt>>(), positions = Map<Int, Int>()
  for index, attempt in take ordered {
    invariant every id: Text {
      visits.sum(visit => occurrences(visit, id)) == occurrences((old ordered)[..index], id)
    }

    invariant every i in 0..index {
      positions.get(labels[i]) is some(at)
        and 0 <= at < visits.size
        and visits[at].has((old ordered)[i])
    }

    invariant every _, at in positions { 0 <= at < visits.size }
    invariant visits.size == positions.size
    invariant every at, visit in visits {
      every member in visit {
        any i in 0..index {
          (old ordered)[i] == member and positions.get(labels[i]) == at
        }
      }
    }

    invariant every a, at in positions {
      every b, other in positions {
        if at == other { a == b }
      }
    }

    spec places = layout(labels, index)

    invariant is_laid_out(visits, old ordered, places)
    invariant every at, members in places { positions.get(labels[members[0]]) == at }
    invariant every label, at in positions { labels[places[at][0]] == label }

    prove positions.get(labels[index])
      == places.find_where(members => labels[members[0]] == labels[index])
    if positions.get(labels[index]) is some(position) {
      visits[position].push(attempt)
    } else {
      positions[labels[index]] = visits.size
      visits.push([attempt])
    }
  }

  visits
}
