// Why the groups are exactly the chains of retries. Here attempts are named by their positions in
// time order, and two are in one group if they have the same label.
part of joining

spec fn is_link(ordered: [Attempt], i: Int, j: Int, criteria: Criteria) -> Bool {
  0 <= i < j < ordered.size
    and (is_retry(ordered[i], ordered[j], criteria.retry_window)
      or is_quick_link(ordered, i, j, criteria))
}

spec fn is_quick_link(ordered: [Attempt], i: Int, j: Int, criteria: Criteria) -> Bool {
  0 <= i < j < ordered.size
    and is_quick_retry(ordered[i], ordered[j], criteria)
    and every k in i + 1..j { not share_connector(ordered[i], ordered[k]) }
}

spec fn keeps_links(labels: [Int], ordered: [Attempt], criteria: Criteria) -> Bool {
  labels.size == ordered.size and every j in 0..ordered.size {
    every i in 0..j {
      if is_link(ordered, i, j, criteria) { labels[i] == labels[j] }
    }
  }
}

// Whatever these labels keep together, so does any labelling that keeps the links.
spec fn is_finest(labels: [Int], ordered: [Attempt], criteria: Criteria) -> Bool {
  every others: List<Int> {
    if keeps_links(others, ordered, criteria) { refines(labels, others) }
  }
}

spec fn refines(labels: [Int], others: [Int]) -> Bool {
  labels.size == others.size and every i in 0..labels.size {
    every j in 0..labels.size {
      if labels[i] == labels[j] { others[i] == others[j] }
    }
  }
}

spec fn has_one_label(visit: [Attempt], ordered: [Attempt], labels: [Int]) -> Bool {
  labels.size == ordered.size and every a in visit {
    every b in visit {
      any i in 0..ordered.size {
        ordered[i] == a and any j in 0..ordered.size { ordered[j] == b and labels[i] == labels[j] }
      }
    }
  }
}

proof fn stays_finest(
  before: [Int],
  after: [Int],
  a: Int,
  b: Int,
  ordered: [Attempt],
  criteria: Criteria,
) {
  require before.size == ordered.size and after.size == ordered.size
  require is_finest(before, ordered, criteria) and is_link(ordered, a, b, criteria)
  require after[a] == before[a] or after[a] == before[b]
  require every i, was in before {
    after[i] == if was == before[a] or was == before[b] { after[a] } else { was }
  }

  claim is_finest(after, ordered, criteria)
}

proof fn retries_are_joined(
  visits: [List<Attempt>],
  attempts: [Attempt],
  ordered: [Attempt],
  labels: [Int],
  criteria: Criteria,
) {
  require is_permutation(ordered, attempts)
    and in_order(ordered)
    and keeps_links(labels, ordered, criteria)
  require every i, a in ordered {
    every j, b in ordered {
      if labels[i] == labels[j] { are_together(visits, a, b) }
    }
  }

  claim joins_retries(visits, attempts, criteria)

  prove every i, first in ordered {
    every j, next in ordered {
      if is_quick_retry(first, next, criteria) and is_surely_next(first, next, attempts) {
        are_together(visits, first, next)
      }
    }
  } by {
    quick_retry_is_joined(visits, ordered, labels, i, j, criteria)
  }
}

// A caller may list an attempt twice, so this closes in on the two copies that are neighbors.
proof fn quick_retry_is_joined(
  visits: [List<Attempt>],
  ordered: [Attempt],
  labels: [Int],
  i: Int,
  j: Int,
  criteria: Criteria,
) {
  require in_order(ordered) and keeps_links(labels, ordered, criteria) and 0 <= i < j < ordered.size
  require every m, a in ordered {
    every n, b in ordered {
      if labels[m] == labels[n] { are_together(visits, a, b) }
    }
  }

  require is_quick_retry(ordered[i], ordered[j], criteria)
    and is_surely_next(ordered[i], ordered[j], ordered)
  claim are_together(visits, ordered[i], ordered[j])
  decreases j - i

  if ordered[i + 1..j].find_where(other => share_connector(ordered[i], other)) is some(offset) {
    spec k = i + 1 + offset
    if ordered[k] == ordered[i] {
      quick_retry_is_joined(visits, ordered, labels, k, j, criteria)
    } else {
      quick_retry_is_joined(visits, ordered, labels, i, k, criteria)
    }
  }
}

proof fn others_are_apart(
  visits: [List<Attempt>],
  attempts: [Attempt],
  ordered: [Attempt],
  labels: [Int],
  criteria: Criteria,
) {
  require is_permutation(ordered, attempts) and in_order(ordered) and ordered.size <= 1 << 48
  require is_finest(labels, ordered, criteria)
  require every visit in visits { has_one_label(visit, ordered, labels) }
  claim joins_nothing_else(visits, attempts, criteria)

  prove every side: List<Attempt> {
    if cuts_no_retry(side, attempts, criteria) {
      every visit in visits {
        every a in visit {
          every b in visit { side.has(a) == side.has(b) }
        }
      }
    }
  } by {
    spec sides = ordered.map(attempt => if side.has(attempt) { 1 } else { 0 })
    prove every j in 0..ordered.size {
      every i in 0..j {
        if is_link(ordered, i, j, criteria) { sides[i] == sides[j] }
      }
    }
  }
}

pub proof fn stays_at_one_site(
  visits: [List<Attempt>],
  attempts: [Attempt],
  criteria: Criteria,
  site: Text,
) {
  require joins_nothing_else(visits, attempts, criteria) and attempts.size <= 1 << 48
  claim every visit in visits {
    every a in visit {
      every b in visit { (a.connector.site == site) == (b.connector.site == site) }
    }
  }

  spec side = attempts.filter(attempt => attempt.connector.site == site)
  prove cuts_no_retry(side, attempts, criteria)
}
