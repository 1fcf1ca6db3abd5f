// With the same faults, the attempts make the same visits, verdicts and grades.
part of repeats

proof fn same_energy(sparse: Attempt, full: Attempt, records: Network, criteria: Criteria) {
  require omits_repeats(sparse, full)
  claim sparse.delivered() == full.delivered() and joining.looks_like(sparse, full, criteria)

  totals_agree(records.facts(sparse), records.facts(full), criteria)
}

spec fn are_visits_of(judged: [Visit], records: Network, criteria: Criteria) -> Bool {
  joining.is_join_of(judged.map(visit => visit.attempts()), records.attempts, criteria)
    and joining.joins_nothing_else(
      judged.map(visit => visit.attempts()),
      records.attempts,
      criteria,
    )
    and (every visit in judged { visit.has_fair_verdict(criteria) })
    and every visit in judged { records.judges_by_records(visit, criteria) }
}

proof fn same_visits(
  these: [Visit],
  those: [Visit],
  sparse: Network,
  full: Network,
  criteria: Criteria,
) {
  require identical(sparse, Network { ..full, attempts: sparse.attempts })
  require full.attempts.all_distinct(attempt => attempt.id)
    and sparse.attempts.size == full.attempts.size
  require every i, attempt in sparse.attempts { omits_repeats(attempt, full.attempts[i]) }
  require are_visits_of(these, sparse, criteria) and are_visits_of(those, full, criteria)
  claim are_judged_alike(these, those)

  same_sites(sparse, full)
  spec ours = these.map(visit => visit.attempts())
  spec theirs = those.map(visit => visit.attempts())
  prove every i, attempt in sparse.attempts {
    joining.looks_like(attempt, full.attempts[i], criteria)
  } by {
    same_energy(attempt, full.attempts[i], full, criteria)
  }

  joining.joins_alike(ours, theirs, sparse.attempts, full.attempts, criteria)
  prove every at, visit in these { is_judged_alike(visit, those[at]) } by {
    prove every k, tried in visit.tries {
      omits_repeats(tried.attempt, those[at].tries[k].attempt)
    } by {
      paired_by_id(ours[at][k], theirs[at][k], sparse.attempts, full.attempts)
    }

    same_verdict(visit, those[at], sparse, full, criteria)
  }
}

proof fn same_sites(sparse: Network, full: Network) {
  require identical(sparse, Network { ..full, attempts: sparse.attempts })
  require sparse.attempts.size == full.attempts.size
  require every i, attempt in sparse.attempts { omits_repeats(attempt, full.attempts[i]) }
  claim every site: Text {
    are_divided_alike(sparse.site_facts(site), full.site_facts(site))
  } by {
    prove every instant: Int {
      identical(sparse.site_facts(site).division(instant), full.site_facts(site).division(instant))
    } by {
      same_cars(sparse.attempts, full.attempts, full, site, instant)
    }
  }
}

proof fn paired_by_id(a: Attempt, b: Attempt, sparse: [Attempt], full: [Attempt]) {
  require full.all_distinct(attempt => attempt.id) and sparse.size == full.size
  require every i, attempt in sparse { omits_repeats(attempt, full[i]) }
  require sparse.has(a) and full.has(b) and a.id == b.id
  claim omits_repeats(a, b)
}

proof fn same_verdict(a: Visit, b: Visit, sparse: Network, records: Network, criteria: Criteria) {
  require identical(sparse, Network { ..records, attempts: sparse.attempts })
  require every site: Text {
    are_divided_alike(sparse.site_facts(site), records.site_facts(site))
  }

  require a.tries.size == b.tries.size
  require every k, tried in a.tries { omits_repeats(tried.attempt, b.tries[k].attempt) }
  require sparse.judges_by_records(a, criteria) and records.judges_by_records(b, criteria)
  require a.has_fair_verdict(criteria) and b.has_fair_verdict(criteria)
  claim is_judged_alike(a, b)

  prove every k, tried in a.tries {
    tried.faults == b.tries[k].faults and tried.is_car_limited == b.tries[k].is_car_limited
  } by {
    same_faults(
      tried,
      b.tries[k],
      sparse.facts(tried.attempt),
      records.facts(b.tries[k].attempt),
      records.error_codes,
      criteria,
    )
  }

  prove every k, attempt in a.attempts() {
    attempt.delivered() == b.attempts()[k].delivered()
      and criteria.is_completed(attempt) == criteria.is_completed(b.attempts()[k])
  } by {
    same_energy(attempt, b.attempts()[k], records, criteria)
  }

  same_charge(a.attempts(), b.attempts(), criteria)
  same_list_of_faults(a.tries, b.tries)
}

proof fn same_charge(a: [Attempt], b: [Attempt], criteria: Criteria) {
  require a.size == b.size
  require every k, attempt in a {
    attempt.delivered() == b[k].delivered()
      and criteria.is_completed(attempt) == criteria.is_completed(b[k])
  }

  claim visits.is_charged(a, criteria) == visits.is_charged(b, criteria)
}

proof fn same_list_of_faults(a: [Assessment], b: [Assessment]) {
  require a.size == b.size and every k, tried in a { tried.faults == b[k].faults }
  claim a.flat_map(tried => tried.faults) == b.flat_map(tried => tried.faults)

  if a.size > 0 { same_list_of_faults(a[..a.size - 1], b[..b.size - 1]) }
}

proof fn same_in_period(these: [Visit], those: [Visit], period: Period) {
  require are_judged_alike(these, those)
  claim are_judged_alike(period.among(these), period.among(those))

  if these.size > 0 {
    spec last = these.size - 1
    same_in_period(these[..last], those[..last], period)
  }
}

proof fn same_grades(
  ours: [SiteReport],
  theirs: [SiteReport],
  these: [Visit],
  those: [Visit],
  criteria: Criteria,
) {
  require are_judged_alike(these, those)
  require every report in ours {
    sites.sums_up(report, sites.visits_to(report.site, these), criteria)
  }

  require every report in theirs {
    sites.sums_up(report, sites.visits_to(report.site, those), criteria)
  }

  claim are_graded_alike(ours, theirs)

  prove every a in ours {
    every b in theirs {
      if a.site == b.site { a.at_best == b.at_best and a.at_worst == b.at_worst }
    }
  } by {
    same_grade(a.at_best, b.at_best, a.site, these, those, :at_best, criteria)
    same_grade(a.at_worst, b.at_worst, a.site, these, those, :at_worst, criteria)
  }
}

proof fn same_grade(
  a: Grade?,
  b: Grade?,
  site: Text,
  these: [Visit],
  those: [Visit],
  outlook: Outlook,
  criteria: Criteria,
) {
  require are_judged_alike(these, those)
  require grades.is_grade(a, sites.visits_to(site, these), outlook, criteria)
  require grades.is_grade(b, sites.visits_to(site, those), outlook, criteria)
  claim a == b

  same_costs(site, these, those, outlook, criteria)
}

proof fn same_costs(
  site: Text,
  these: [Visit],
  those: [Visit],
  outlook: Outlook,
  criteria: Criteria,
) {
  spec ours = sites.visits_to(site, these)
  spec theirs = sites.visits_to(site, those)

  require are_judged_alike(these, those)

  claim ours.size == theirs.size
  claim ours.sum(visit => grades.cost(visit, outlook, criteria))
    == theirs.sum(visit => grades.cost(visit, outlook, criteria))

  if these.size > 0 {
    spec last = these.size - 1
    same_costs(site, these[..last], those[..last], outlook, criteria)
    prove is_judged_alike(these[last], those[last])
    prove grades.is_blameless(these[last], outlook) == grades.is_blameless(those[last], outlook)
    prove grades.cost(these[last], outlook, criteria) == grades.cost(those[last], outlook, criteria)
  }
}
