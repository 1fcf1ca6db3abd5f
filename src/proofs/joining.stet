// Why the groups are exactly the chains of retries. Here attempts are named by their positions in
// time order, and two are in one group if they have the same label.
part of joining

spec fn is_link(ordered: [Attempt], i: Int, j: Int, criteria: Criteria) -> Bool {
  0 <= i < j < ordered.size
    and (is_retry(ordered[i], ordered[j], criteria.retry_window)
      or is_quick_link(ordered, i, j, criteria))
}

spec fn is_quick_link(ordered: [Attempt], i: Int, j: Int, criteria: Criteria) -> Bool {
  is_quick_step(ordered, i, j, criteria)
    and if owner_of(ordered, i, criteria) is some(named) {
      is_nameless(ordered[j]) or are_one_driver(ordered[named], ordered[j])
    }
}

spec fn is_quick_step(ordered: [Attempt], i: Int, j: Int, criteria: Criteria) -> Bool {
  0 <= i < j < ordered.size
    and is_quick_retry(ordered[i], ordered[j], criteria)
    and every k in i + 1..j { not share_connector(ordered[i], ordered[k]) }
}

// A named try is its own owner. An anonymous one has the owner of the try that it quickly follows.
spec fn owner_of(ordered: [Attempt], at: Int, criteria: Criteria) -> Int? {
  require 0 <= at < ordered.size
  decreases at
  claim if result is some(named) {
    0 <= named <= at
      and not is_nameless(ordered[named])
      and share_connector(ordered[named], ordered[at])
      and every k in named + 1..at + 1 {
        if share_connector(ordered[at], ordered[k]) { is_nameless(ordered[k]) }
      }
  }

  if not is_nameless(ordered[at]) { return at }
  before = try ordered[..at].find_last_where(other => share_connector(other, ordered[at]))
  if is_quick_retry(ordered[before], ordered[at], criteria) {
    owner_of(ordered, before, criteria)
  } else {
    none
  }
}

spec fn keeps_links(labels: [Int], ordered: [Attempt], criteria: Criteria) -> Bool {
  labels.size == ordered.size and every j in 0..ordered.size {
    every i in 0..j {
      if is_link(ordered, i, j, criteria) { labels[i] == labels[j] }
    }
  }
}

// Whatever these labels keep together, so does any labelling that keeps the links.
spec fn is_finest(labels: [Int], ordered: [Attempt], criteria: Criteria) -> Bool {
  every others: List<Int> {
    if keeps_links(others, ordered, criteria) { refines(labels, others) }
  }
}

spec fn refines(labels: [Int], others: [Int]) -> Bool {
  labels.size == others.size and every i in 0..labels.size {
    every j in 0..labels.size {
      if labels[i] == labels[j] { others[i] == others[j] }
    }
  }
}

spec fn has_one_label(visit: [Attempt], ordered: [Attempt], labels: [Int]) -> Bool {
  labels.size == ordered.size and every a in visit {
    every b in visit {
      any i in 0..ordered.size {
        ordered[i] == a and any j in 0..ordered.size { ordered[j] == b and labels[i] == labels[j] }
      }
    }
  }
}

// The visit holds the attempts that have this label, and no others.
spec fn is_group(visit: [Attempt], ordered: [Attempt], labels: [Int], label: Int) -> Bool {
  labels.size == ordered.size
    and (every i, attempt in ordered {
      if labels[i] == label { visit.has(attempt) }
    })
    and every member in visit {
      any i in 0..ordered.size { ordered[i] == member and labels[i] == label }
    }
}

proof fn stays_finest(
  before: [Int],
  after: [Int],
  a: Int,
  b: Int,
  ordered: [Attempt],
  criteria: Criteria,
) {
  require before.size == ordered.size and after.size == ordered.size
  require is_finest(before, ordered, criteria) and is_link(ordered, a, b, criteria)
  require after[a] == before[a] or after[a] == before[b]
  require every i, was in before {
    after[i] == if was == before[a] or was == before[b] { after[a] } else { was }
  }

  claim is_finest(after, ordered, criteria)
}

// No try from `index` on is within the window of try `i`, or else one of `recent` stands in for it.
spec fn is_remembered(
  i: Int,
  recent: [Int],
  index: Int,
  labels: [Int],
  ordered: [Attempt],
  window: Duration,
) -> Bool {
  require 0 <= i < ordered.size and labels.size == ordered.size and 0 <= index

  (every j in index..ordered.size { ordered[j].began - ordered[i].ended > window })
    or any kept in recent {
      0 <= kept < ordered.size
        and labels[kept] == labels[i]
        and ordered[i].ended <= ordered[kept].ended
    }
}

proof fn retries_are_joined(
  visits: [List<Attempt>],
  attempts: [Attempt],
  ordered: [Attempt],
  labels: [Int],
  criteria: Criteria,
) {
  require is_permutation(ordered, attempts)
    and in_order(ordered)
    and keeps_links(labels, ordered, criteria)
  require every i, a in ordered {
    every j, b in ordered {
      if labels[i] == labels[j] { are_together(visits, a, b) }
    }
  }

  claim joins_retries(visits, attempts, criteria)

  prove every i, first in ordered {
    every j, next in ordered {
      if is_quick_retry(first, next, criteria) and is_surely_next(first, next, attempts) {
        are_together(visits, first, next) or stays_with_another(visits, first, next, attempts)
      }
    }
  } by {
    quick_retry_is_joined(visits, attempts, ordered, labels, i, j, criteria)
  }
}

// A caller may list an attempt twice, so this closes in on the two copies that are neighbors.
proof fn quick_retry_is_joined(
  visits: [List<Attempt>],
  attempts: [Attempt],
  ordered: [Attempt],
  labels: [Int],
  i: Int,
  j: Int,
  criteria: Criteria,
) {
  require is_permutation(ordered, attempts)
  require in_order(ordered) and keeps_links(labels, ordered, criteria) and 0 <= i < j < ordered.size
  require every m, a in ordered {
    every n, b in ordered {
      if labels[m] == labels[n] { are_together(visits, a, b) }
    }
  }

  require is_quick_retry(ordered[i], ordered[j], criteria)
    and is_surely_next(ordered[i], ordered[j], ordered)
  claim are_together(visits, ordered[i], ordered[j])
    or stays_with_another(visits, ordered[i], ordered[j], attempts)
  decreases j - i

  if ordered[i + 1..j].find_where(other => share_connector(ordered[i], other)) is some(offset) {
    spec k = i + 1 + offset
    if ordered[k] == ordered[i] {
      quick_retry_is_joined(visits, attempts, ordered, labels, k, j, criteria)
    } else {
      quick_retry_is_joined(visits, attempts, ordered, labels, i, k, criteria)
    }
  } else {
    stays_with_owner(ordered, labels, i, criteria)
  }
}

proof fn stays_with_owner(ordered: [Attempt], labels: [Int], at: Int, criteria: Criteria) {
  require keeps_links(labels, ordered, criteria) and 0 <= at < ordered.size
  claim if owner_of(ordered, at, criteria) is some(named) { labels[named] == labels[at] }
  decreases at

  if ordered[..at].find_last_where(other => share_connector(other, ordered[at])) is some(before) {
    stays_with_owner(ordered, labels, before, criteria)
    prove if is_nameless(ordered[at]) and is_quick_retry(ordered[before], ordered[at], criteria) {
      is_link(ordered, before, at, criteria)
    }
  }
}

proof fn others_are_apart(
  visits: [List<Attempt>],
  attempts: [Attempt],
  ordered: [Attempt],
  labels: [Int],
  criteria: Criteria,
) {
  require is_permutation(ordered, attempts) and in_order(ordered) and ordered.size <= 1 << 48
  require is_finest(labels, ordered, criteria)
  require every visit in visits { has_one_label(visit, ordered, labels) }
  claim joins_nothing_else(visits, attempts, criteria)

  prove every side: List<Attempt> {
    if cuts_no_retry(side, attempts, criteria) {
      every visit in visits {
        every a in visit {
          every b in visit { side.has(a) == side.has(b) }
        }
      }
    }
  } by {
    spec sides = ordered.map(attempt => if side.has(attempt) { 1 } else { 0 })
    prove every j in 0..ordered.size {
      every i in 0..j {
        if is_link(ordered, i, j, criteria) { sides[i] == sides[j] }
      }
    }
  }
}

// A try is on its owner's side of a line. One with no owner is on the side of the try it leads to.
spec fn is_on_side(side: [Attempt], ordered: [Attempt], at: Int, criteria: Criteria) -> Bool {
  require 0 <= at < ordered.size
  decreases ordered.size - at

  if owner_of(ordered, at, criteria) is some(named) { return side.has(ordered[named]) }
  offset =
    ordered[at + 1..].find_where(other => share_connector(ordered[at], other)) else return false
  is_on_side(side, ordered, at + 1 + offset, criteria)
}

proof fn link_keeps_side(
  side: [Attempt],
  visit: [Attempt],
  ordered: [Attempt],
  labels: [Int],
  i: Int,
  j: Int,
  criteria: Criteria,
) {
  require keeps_links(labels, ordered, criteria) and is_link(ordered, i, j, criteria)
  require parts_no_driver(side, visit)
  require every k, attempt in ordered {
    if labels[k] == labels[i] { visit.has(attempt) }
  }

  claim is_on_side(side, ordered, i, criteria) == is_on_side(side, ordered, j, criteria)

  prove labels[i] == labels[j]

  stays_with_owner(ordered, labels, i, criteria)
}

proof fn strangers_are_apart(
  visit: [Attempt],
  ordered: [Attempt],
  labels: [Int],
  label: Int,
  criteria: Criteria,
) {
  require keeps_links(labels, ordered, criteria) and is_finest(labels, ordered, criteria)
  require ordered.size <= 1 << 48 and is_group(visit, ordered, labels, label)
  claim has_no_strangers(visit)

  prove every side: List<Attempt> {
    if parts_no_driver(side, visit) {
      every a in visit {
        every b in visit {
          is_nameless(a) or is_nameless(b) or side.has(a) == side.has(b)
        }
      }
    }
  } by {
    spec sides = range_list(0, ordered.size)
      .map(i => if labels[i] == label and is_on_side(side, ordered, i, criteria) { 1 } else { 0 })
    prove every j in 0..ordered.size {
      every i in 0..j {
        if is_link(ordered, i, j, criteria) { sides[i] == sides[j] }
      }
    } by {
      if labels[i] == label {
        link_keeps_side(side, visit, ordered, labels, i, j, criteria)
      }
    }

    prove every i, attempt in ordered {
      if labels[i] == label and not is_nameless(attempt) { (sides[i] == 1) == side.has(attempt) }
    }
  }
}

proof fn cars_are_apart(visit: [Attempt]) {
  require has_no_strangers(visit) and visit.size <= 1 << 48
  claim keeps_cars_apart(visit)

  if every attempt in visit { attempt.card is none or attempt.car is not none } {
    prove every a in visit {
      every b in visit { a.car is none or b.car is none or a.car == b.car }
    } by {
      spec side = visit.filter(attempt => attempt.car == a.car)
      prove parts_no_driver(side, visit)
    }
  }
}

pub proof fn stays_at_one_site(
  visits: [List<Attempt>],
  attempts: [Attempt],
  criteria: Criteria,
  site: Text,
) {
  require joins_nothing_else(visits, attempts, criteria) and attempts.size <= 1 << 48
  claim every visit in visits {
    every a in visit {
      every b in visit { (a.connector.site == site) == (b.connector.site == site) }
    }
  }

  spec side = attempts.filter(attempt => attempt.connector.site == site)
  prove cuts_no_retry(side, attempts, criteria)
}
