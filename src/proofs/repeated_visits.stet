// With the same faults, the attempts make the same visits, verdicts and grades.
part of repeats

proof fn same_energy(sparse: Attempt, full: Attempt, records: Network, criteria: Criteria) {
  require says_the_same(sparse, full)
  claim sparse.delivered() == full.delivered() and joining.looks_like(sparse, full, criteria)

  totals_agree(records.facts(sparse), records.facts(full), criteria)
}

// Both lists are cut at the same moments, and a cut only drops an attempt's last readings.
proof fn same_tries(sparse: [Attempt], full: [Attempt]) {
  require sparse.size == full.size
    and every i, attempt in sparse { says_the_same(attempt, full[i]) }
  require full.all_distinct(attempt => attempt.id)

  spec ours = closing.closed(sparse)
  spec theirs = closing.closed(full)
  claim ours.size == theirs.size and theirs.all_distinct(attempt => attempt.id)
  claim every i, attempt in ours { says_the_same(attempt, theirs[i]) }

  prove ours.size == sparse.size and theirs.size == full.size
  prove every i, attempt in full { theirs[i].id == attempt.id }
  prove every i, attempt in ours { says_the_same(attempt, theirs[i]) } by {
    prove closing.first_cut(sparse[i], sparse) == closing.first_cut(full[i], full)
    if closing.first_cut(full[i], full) is some(cut) {
      same_readings_before(sparse[i], full[i], cut)
    }

    prove identical(attempt, closing.as_closed(sparse[i], sparse))
    prove identical(theirs[i], closing.as_closed(full[i], full))
    prove says_the_same(closing.as_closed(sparse[i], sparse), closing.as_closed(full[i], full))
  }
}

proof fn same_readings_before(sparse: Attempt, full: Attempt, cut: Moment) {
  require says_the_same(sparse, full)
  claim readings_say_the_same(
    sparse.readings.filter(reading => reading.at < cut),
    full.readings.filter(reading => reading.at < cut),
  )

  spec count = taken_by(full, cut.micros() - 1)
  prove taken_by(sparse, cut.micros() - 1) == count
  prove full.readings.filter(reading => reading.at < cut) == full.readings[..count]
  prove sparse.readings.filter(reading => reading.at < cut) == sparse.readings[..count]
}

spec fn are_visits_of(judged: [Visit], records: Network, criteria: Criteria) -> Bool {
  joining.is_join_of(judged.map(visit => visit.attempts()), records.tries(), criteria)
    and joining.joins_nothing_else(judged.map(visit => visit.attempts()), records.tries(), criteria)
    and (every visit in judged { visit.has_fair_verdict(criteria) })
    and every visit in judged { records.judges_by_records(visit, criteria) }
}

proof fn same_visits(
  these: [Visit],
  those: [Visit],
  sparse: Network,
  full: Network,
  criteria: Criteria,
) {
  require have_same_setting(sparse, full)
  require full.tries().all_distinct(attempt => attempt.id)
    and sparse.tries().size == full.tries().size
  require every i, attempt in sparse.tries() { says_the_same(attempt, full.tries()[i]) }
  require are_visits_of(these, sparse, criteria) and are_visits_of(those, full, criteria)
  claim are_judged_alike(these, those)

  same_sites(sparse, full)
  spec ours = these.map(visit => visit.attempts())
  spec theirs = those.map(visit => visit.attempts())
  prove every i, attempt in sparse.tries() {
    joining.looks_like(attempt, full.tries()[i], criteria)
  } by {
    same_energy(attempt, full.tries()[i], full, criteria)
  }

  joining.joins_alike(ours, theirs, sparse.tries(), full.tries(), criteria)
  prove every at, visit in these { is_judged_alike(visit, those[at]) } by {
    prove every k, tried in visit.tries {
      says_the_same(tried.attempt, those[at].tries[k].attempt)
    } by {
      paired_by_id(ours[at][k], theirs[at][k], sparse.tries(), full.tries())
    }

    same_verdict(visit, those[at], sparse, full, criteria)
  }
}

proof fn same_sites(sparse: Network, full: Network) {
  require have_same_setting(sparse, full)
  require sparse.tries().size == full.tries().size
  require every i, attempt in sparse.tries() { says_the_same(attempt, full.tries()[i]) }
  claim every site: Text {
    are_divided_alike(sparse.site_facts(site), full.site_facts(site))
  } by {
    prove every instant: Int {
      identical(sparse.site_facts(site).division(instant), full.site_facts(site).division(instant))
    } by {
      same_cars(sparse.tries(), full.tries(), sparse, full, site, instant)
    }
  }
}

proof fn paired_by_id(a: Attempt, b: Attempt, sparse: [Attempt], full: [Attempt]) {
  require full.all_distinct(attempt => attempt.id) and sparse.size == full.size
  require every i, attempt in sparse { says_the_same(attempt, full[i]) }
  require sparse.has(a) and full.has(b) and a.id == b.id
  claim says_the_same(a, b)
}

proof fn same_verdict(a: Visit, b: Visit, sparse: Network, records: Network, criteria: Criteria) {
  require have_same_setting(sparse, records)
  require every site: Text {
    are_divided_alike(sparse.site_facts(site), records.site_facts(site))
  }

  require a.tries.size == b.tries.size
  require every k, tried in a.tries { says_the_same(tried.attempt, b.tries[k].attempt) }
  require sparse.judges_by_records(a, criteria) and records.judges_by_records(b, criteria)
  require a.has_fair_verdict(criteria) and b.has_fair_verdict(criteria)
  claim is_judged_alike(a, b)

  prove every k, tried in a.tries {
    tried.faults == b.tries[k].faults and tried.is_car_limited == b.tries[k].is_car_limited
  } by {
    same_faults(
      tried,
      b.tries[k],
      sparse.facts(tried.attempt),
      records.facts(b.tries[k].attempt),
      records.error_codes,
      criteria,
    )
  }

  prove every k, attempt in a.attempts() {
    attempt.delivered() == b.attempts()[k].delivered()
      and criteria.is_completed(attempt) == criteria.is_completed(b.attempts()[k])
  } by {
    same_energy(attempt, b.attempts()[k], records, criteria)
  }

  same_charge(a.attempts(), b.attempts(), criteria)
  same_list_of_faults(a.tries, b.tries)
}

// Only the attempts as they're judged decide a visit, and not as they were recorded.
pub proof fn same_visit(a: Visit, b: Visit, ours: Network, theirs: Network, criteria: Criteria) {
  require identical(ours, Network { ..theirs, attempts: ours.attempts })
  require identical(ours.tries(), theirs.tries()) and identical(a.attempts(), b.attempts())
  require ours.judges_by_records(a, criteria) and theirs.judges_by_records(b, criteria)
  require a.has_fair_verdict(criteria) and b.has_fair_verdict(criteria)
  claim a == b

  same_verdict(a, b, ours, theirs, criteria)
}

proof fn same_charge(a: [Attempt], b: [Attempt], criteria: Criteria) {
  require a.size == b.size
  require every k, attempt in a {
    attempt.delivered() == b[k].delivered()
      and criteria.is_completed(attempt) == criteria.is_completed(b[k])
  }

  claim visits.is_charged(a, criteria) == visits.is_charged(b, criteria)
}

proof fn same_list_of_faults(a: [Assessment], b: [Assessment]) {
  require a.size == b.size and every k, tried in a { tried.faults == b[k].faults }
  claim a.flat_map(tried => tried.faults) == b.flat_map(tried => tried.faults)

  if a.size > 0 { same_list_of_faults(a[..a.size - 1], b[..b.size - 1]) }
}

proof fn same_in_period(these: [Visit], those: [Visit], period: Period) {
  require are_judged_alike(these, those)
  claim are_judged_alike(period.among(these), period.among(those))

  if these.size > 0 {
    spec last = these.size - 1
    same_in_period(these[..last], those[..last], period)
  }
}

proof fn same_grades(
  ours: [SiteReport],
  theirs: [SiteReport],
  these: [Visit],
  those: [Visit],
  criteria: Criteria,
) {
  require are_judged_alike(these, those)
  require every report in ours {
    sites.sums_up(report, sites.visits_to(report.site, these), criteria)
  }

  require every report in theirs {
    sites.sums_up(report, sites.visits_to(report.site, those), criteria)
  }

  claim are_graded_alike(ours, theirs)

  prove every a in ours {
    every b in theirs {
      if a.site == b.site { a.at_best == b.at_best and a.at_worst == b.at_worst }
    }
  } by {
    same_grade(a.at_best, b.at_best, a.site, these, those, :at_best, criteria)
    same_grade(a.at_worst, b.at_worst, a.site, these, those, :at_worst, criteria)
  }
}

proof fn same_grade(
  a: Grade?,
  b: Grade?,
  site: Text,
  these: [Visit],
  those: [Visit],
  outlook: Outlook,
  criteria: Criteria,
) {
  require are_judged_alike(these, those)
  require grades.is_grade(a, sites.visits_to(site, these), outlook, criteria)
  require grades.is_grade(b, sites.visits_to(site, those), outlook, criteria)
  claim a == b

  same_costs(site, these, those, outlook, criteria)
}

proof fn same_costs(
  site: Text,
  these: [Visit],
  those: [Visit],
  outlook: Outlook,
  criteria: Criteria,
) {
  spec ours = sites.visits_to(site, these)
  spec theirs = sites.visits_to(site, those)

  require are_judged_alike(these, those)

  claim ours.size == theirs.size
  claim ours.sum(visit => grades.cost(visit, outlook, criteria))
    == theirs.sum(visit => grades.cost(visit, outlook, criteria))

  if these.size > 0 {
    spec last = these.size - 1
    same_costs(site, these[..last], those[..last], outlook, criteria)
    prove is_judged_alike(these[last], those[last])
    prove grades.is_blameless(these[last], outlook) == grades.is_blameless(those[last], outlook)
    prove grades.cost(these[last], outlook, criteria) == grades.cost(those[last], outlook, criteria)
  }
}
