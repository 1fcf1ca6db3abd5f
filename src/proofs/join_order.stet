// Joining has only one answer, down to its order, and that doesn't depend on the readings except
// through whether each attempt was completed.
part of joining

pub spec fn is_join_of(visits: [List<Attempt>], attempts: [Attempt], criteria: Criteria) -> Bool {
  opaque
  any ordered: List<Attempt> {
    any labels: List<Int> { is_joined_by(visits, attempts, ordered, labels, criteria) }
  }
}

spec fn is_joined_by(
  visits: [List<Attempt>],
  attempts: [Attempt],
  ordered: [Attempt],
  labels: [Int],
  criteria: Criteria,
) -> Bool {
  opaque
  is_permutation(ordered, attempts)
    and is_sorted(ordered)
    and keeps_links(labels, ordered, criteria)
    and is_finest(labels, ordered, criteria)
    and is_laid_out(visits, ordered, layout(labels, labels.size))
}

spec fn sort_key(attempt: Attempt) -> (Moment, Moment, Text) {
  (attempt.began, attempt.ended, attempt.id)
}

spec fn is_sorted(ordered: [Attempt]) -> Bool {
  every j in 0..ordered.size {
    every i in 0..j { not (sort_key(ordered[j]) < sort_key(ordered[i])) }
  }
}

// The first `count` positions, grouped by their labels in the order that those appear.
spec fn layout(labels: [Int], count: Int) -> List<List<Int>> {
  require 0 <= count <= labels.size
  decreases count
  claim every members in result {
    members.size > 0 and every i in members { 0 <= i < count }
  }

  if count == 0 { return [] }
  last = count - 1
  places = layout(labels, last)
  at = places.find_where(members => labels[members[0]] == labels[last])
    else return places + [[last]]
  places.with_item_at(at, places[at] + [last])
}

spec fn is_laid_out(visits: [List<Attempt>], ordered: [Attempt], places: [List<Int>]) -> Bool {
  visits.size == places.size and every at, members in places {
    visits[at].size == members.size and every k, i in members { ordered.get(i) == visits[at][k] }
  }
}

proof fn firsts_are_earliest(visits: [List<Attempt>], ordered: [Attempt], labels: [Int]) {
  require in_order(ordered) and is_laid_out(visits, ordered, layout(labels, labels.size))
  claim every visit in visits { has_earliest_first(visit) }

  firsts_are_lowest(labels, labels.size)
}

proof fn firsts_are_lowest(labels: [Int], count: Int) {
  require 0 <= count <= labels.size
  claim every members in layout(labels, count) {
    every i in members { members[0] <= i }
  }

  decreases count

  if count > 0 { firsts_are_lowest(labels, count - 1) }
}

pub spec fn look_alike(a: [Attempt], b: [Attempt], criteria: Criteria) -> Bool {
  a.size == b.size and every i, attempt in a { looks_like(attempt, b[i], criteria) }
}

pub spec fn looks_like(a: Attempt, b: Attempt, criteria: Criteria) -> Bool {
  a.id == b.id
    and a.connector == b.connector
    and a.began == b.began
    and a.ended == b.ended
    and a.card == b.card
    and a.car == b.car
    and criteria.is_completed(a) == criteria.is_completed(b)
}

pub spec fn have_same_ids(these: [List<Attempt>], those: [List<Attempt>]) -> Bool {
  these.size == those.size and every at, visit in these {
    visit.size == those[at].size and every k, attempt in visit { attempt.id == those[at][k].id }
  }
}

pub proof fn joins_alike(
  these: [List<Attempt>],
  those: [List<Attempt>],
  a: [Attempt],
  b: [Attempt],
  criteria: Criteria,
) {
  require is_join_of(these, a, criteria) and is_join_of(those, b, criteria)
  require look_alike(a, b, criteria) and b.all_distinct(attempt => attempt.id)
  claim have_same_ids(these, those)

  prove every ours: List<Attempt> {
    every our_labels: List<Int> {
      every theirs: List<Attempt> {
        every their_labels: List<Int> {
          if is_joined_by(these, a, ours, our_labels, criteria)
              and is_joined_by(those, b, theirs, their_labels, criteria) {
            have_same_ids(these, those)
          }
        }
      }
    }
  } by {
    sort_alike(ours, theirs, a, b, criteria)
    link_alike(our_labels, their_labels, ours, theirs, criteria)
    same_layout(our_labels, their_labels, our_labels.size)
  }
}

proof fn sort_alike(
  ours: [Attempt],
  theirs: [Attempt],
  a: [Attempt],
  b: [Attempt],
  criteria: Criteria,
) {
  require is_permutation(ours, a)
    and is_sorted(ours)
    and is_permutation(theirs, b)
    and is_sorted(theirs)
  require look_alike(a, b, criteria) and b.all_distinct(attempt => attempt.id)
  claim look_alike(ours, theirs, criteria)

  spec our_keys = ours.map(attempt => sort_key(attempt))
  spec their_keys = theirs.map(attempt => sort_key(attempt))
  prove a.all_distinct(attempt => attempt.id)

  same_members_sorted(our_keys, their_keys, (x, y) => x < y)
}

proof fn link_alike(
  our_labels: List<Int>,
  their_labels: List<Int>,
  ours: [Attempt],
  theirs: [Attempt],
  criteria: Criteria,
) {
  require look_alike(ours, theirs, criteria)
  require keeps_links(our_labels, ours, criteria) and is_finest(our_labels, ours, criteria)
  require keeps_links(their_labels, theirs, criteria) and is_finest(their_labels, theirs, criteria)
  claim refines(our_labels, their_labels) and refines(their_labels, our_labels)

  prove every i in 0..ours.size {
    owner_of(ours, i, criteria) == owner_of(theirs, i, criteria)
  } by {
    same_owner(ours, theirs, i, criteria)
  }

  prove every j in 0..ours.size {
    every i in 0..j {
      is_link(ours, i, j, criteria) == is_link(theirs, i, j, criteria)
    }
  }
}

proof fn same_owner(ours: [Attempt], theirs: [Attempt], at: Int, criteria: Criteria) {
  require look_alike(ours, theirs, criteria) and 0 <= at < ours.size
  claim owner_of(ours, at, criteria) == owner_of(theirs, at, criteria)
  decreases at

  spec found = ours[..at].find_last_where(other => share_connector(other, ours[at]))
  prove found == theirs[..at].find_last_where(other => share_connector(other, theirs[at]))
  if found is some(before) { same_owner(ours, theirs, before, criteria) }
}

proof fn same_layout(ours: [Int], theirs: [Int], count: Int) {
  require refines(ours, theirs) and refines(theirs, ours) and 0 <= count <= ours.size
  claim layout(ours, count) == layout(theirs, count)
  decreases count

  if count > 0 {
    spec places = layout(ours, count - 1)
    same_layout(ours, theirs, count - 1)
    prove places.find_where(members => ours[members[0]] == ours[count - 1])
      == places.find_where(members => theirs[members[0]] == theirs[count - 1])
  }
}
