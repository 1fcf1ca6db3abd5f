// With the same faults, the attempts make the same visits, verdicts and grades.
part of equivalence

proof fn same_energy(reworded: Attempt, original: Attempt, records: Network, criteria: Criteria) {
  require says_the_same(reworded, original)
  claim reworded.delivered() == original.delivered()
    and joining.looks_like(reworded, original, criteria)

  totals_agree(records.facts(reworded), records.facts(original), criteria)
}

// Both lists are cut at the same moments, and a cut only drops an attempt's last readings.
proof fn same_tries(reworded: [Attempt], original: [Attempt]) {
  require reworded.size == original.size
    and every i, attempt in reworded { says_the_same(attempt, original[i]) }
  require original.all_distinct(attempt => attempt.id)

  spec ours = closing.closed(reworded)
  spec theirs = closing.closed(original)
  claim ours.size == theirs.size and theirs.all_distinct(attempt => attempt.id)
  claim every i, attempt in ours { says_the_same(attempt, theirs[i]) }

  prove ours.size == reworded.size and theirs.size == original.size
  prove every i, attempt in original { theirs[i].id == attempt.id }
  prove every i, attempt in ours { says_the_same(attempt, theirs[i]) } by {
    prove closing.first_cut(reworded[i], reworded) == closing.first_cut(original[i], original)
    if closing.first_cut(original[i], original) is some(cut) {
      same_readings_before(reworded[i], original[i], cut)
    }

    prove identical(attempt, closing.as_closed(reworded[i], reworded))
    prove identical(theirs[i], closing.as_closed(original[i], original))
    prove says_the_same(
      closing.as_closed(reworded[i], reworded),
      closing.as_closed(original[i], original),
    )
  }
}

proof fn same_readings_before(reworded: Attempt, original: Attempt, cut: Moment) {
  require says_the_same(reworded, original)
  claim readings_say_the_same(
    reworded.readings.filter(reading => reading.at < cut),
    original.readings.filter(reading => reading.at < cut),
  )

  spec count = taken_by(original, cut.micros() - 1)
  prove taken_by(reworded, cut.micros() - 1) == count
  prove original.readings.filter(reading => reading.at < cut) == original.readings[..count]
  prove reworded.readings.filter(reading => reading.at < cut) == reworded.readings[..count]
}

spec fn are_visits_of(judged: [Visit], records: Network, criteria: Criteria) -> Bool {
  joining.is_join_of(judged.map(visit => visit.attempts()), records.tries(), criteria)
    and joining.joins_nothing_else(judged.map(visit => visit.attempts()), records.tries(), criteria)
    and (every visit in judged { visit.has_right_verdict(criteria) })
    and every visit in judged { records.judges_by_records(visit, criteria) }
}

proof fn same_visits(
  these: [Visit],
  those: [Visit],
  reworded: Network,
  original: Network,
  criteria: Criteria,
) {
  require have_same_setting(reworded, original)
  require original.tries().all_distinct(attempt => attempt.id)
    and reworded.tries().size == original.tries().size
  require every i, attempt in reworded.tries() { says_the_same(attempt, original.tries()[i]) }
  require are_visits_of(these, reworded, criteria) and are_visits_of(those, original, criteria)
  claim are_judged_alike(these, those)

  same_sites(reworded, original)
  spec ours = these.map(visit => visit.attempts())
  spec theirs = those.map(visit => visit.attempts())
  prove every i, attempt in reworded.tries() {
    joining.looks_like(attempt, original.tries()[i], criteria)
  } by {
    same_energy(attempt, original.tries()[i], original, criteria)
  }

  joining.joins_alike(ours, theirs, reworded.tries(), original.tries(), criteria)
  prove every at, visit in these { is_judged_alike(visit, those[at]) } by {
    prove every k, tried in visit.tries {
      says_the_same(tried.attempt, those[at].tries[k].attempt)
    } by {
      paired_by_id(ours[at][k], theirs[at][k], reworded.tries(), original.tries())
    }

    same_verdict(visit, those[at], reworded, original, criteria)
  }
}

proof fn same_sites(reworded: Network, original: Network) {
  require have_same_setting(reworded, original)
  require reworded.tries().size == original.tries().size
  require every i, attempt in reworded.tries() { says_the_same(attempt, original.tries()[i]) }
  claim every site: Text {
    are_divided_alike(reworded.site_facts(site), original.site_facts(site))
  } by {
    prove every instant: Int {
      identical(
        reworded.site_facts(site).division(instant),
        original.site_facts(site).division(instant),
      )
    } by {
      same_cars(reworded.tries(), original.tries(), reworded, original, site, instant)
    }
  }
}

proof fn paired_by_id(a: Attempt, b: Attempt, reworded: [Attempt], original: [Attempt]) {
  require original.all_distinct(attempt => attempt.id) and reworded.size == original.size
  require every i, attempt in reworded { says_the_same(attempt, original[i]) }
  require reworded.has(a) and original.has(b) and a.id == b.id
  claim says_the_same(a, b)
}

proof fn same_verdict(
  a: Visit,
  b: Visit,
  reworded: Network,
  original: Network,
  criteria: Criteria,
) {
  require have_same_setting(reworded, original)
  require every site: Text {
    are_divided_alike(reworded.site_facts(site), original.site_facts(site))
  }

  require a.tries.size == b.tries.size
  require every k, tried in a.tries { says_the_same(tried.attempt, b.tries[k].attempt) }
  require reworded.judges_by_records(a, criteria) and original.judges_by_records(b, criteria)
  require a.has_right_verdict(criteria) and b.has_right_verdict(criteria)
  claim is_judged_alike(a, b)

  prove every k, tried in a.tries {
    tried.faults == b.tries[k].faults and tried.is_car_limited == b.tries[k].is_car_limited
  } by {
    same_faults(
      tried,
      b.tries[k],
      reworded.facts(tried.attempt),
      original.facts(b.tries[k].attempt),
      original.error_codes,
      criteria,
    )
  }

  prove every k, attempt in a.attempts() {
    attempt.delivered() == b.attempts()[k].delivered()
      and criteria.is_completed(attempt) == criteria.is_completed(b.attempts()[k])
  } by {
    same_energy(attempt, b.attempts()[k], original, criteria)
  }

  same_charge(a.attempts(), b.attempts(), criteria)
  same_list_of_faults(a.tries, b.tries)
}

// Only the attempts as they're judged decide a visit, and not as they were recorded.
pub proof fn tries_decide_visit(
  a: Visit,
  b: Visit,
  ours: Network,
  theirs: Network,
  criteria: Criteria,
) {
  require identical(ours, Network { ..theirs, attempts: ours.attempts })
  require identical(ours.tries(), theirs.tries()) and identical(a.attempts(), b.attempts())
  require ours.judges_by_records(a, criteria) and theirs.judges_by_records(b, criteria)
  require a.has_right_verdict(criteria) and b.has_right_verdict(criteria)
  claim a == b

  same_verdict(a, b, ours, theirs, criteria)
}

proof fn same_charge(a: [Attempt], b: [Attempt], criteria: Criteria) {
  require a.size == b.size
  require every k, attempt in a {
    attempt.delivered() == b[k].delivered()
      and criteria.is_completed(attempt) == criteria.is_completed(b[k])
  }

  claim visits.is_charged(a, criteria) == visits.is_charged(b, criteria)
}

proof fn same_list_of_faults(a: [Assessment], b: [Assessment]) {
  require a.size == b.size and every k, tried in a { tried.faults == b[k].faults }
  claim a.flat_map(tried => tried.faults) == b.flat_map(tried => tried.faults)

  if a.size > 0 { same_list_of_faults(a[..a.size - 1], b[..b.size - 1]) }
}

proof fn same_in_period(these: [Visit], those: [Visit], period: Period) {
  require are_judged_alike(these, those)
  claim are_judged_alike(period.among(these), period.among(those))

  if these.size > 0 {
    spec last = these.size - 1
    same_in_period(these[..last], those[..last], period)
  }
}

proof fn same_grades(
  ours: [SiteReport],
  theirs: [SiteReport],
  these: [Visit],
  those: [Visit],
  criteria: Criteria,
) {
  require are_judged_alike(these, those)
  require every report in ours {
    sites.sums_up(report, sites.visits_to(report.site, these), criteria)
  }

  require every report in theirs {
    sites.sums_up(report, sites.visits_to(report.site, those), criteria)
  }

  claim are_graded_alike(ours, theirs)

  prove every a in ours {
    every b in theirs {
      if a.site == b.site { a.at_best == b.at_best and a.at_worst == b.at_worst }
    }
  } by {
    same_grade(a.at_best, b.at_best, a.site, these, those, :at_best, criteria)
    same_grade(a.at_worst, b.at_worst, a.site, these, those, :at_worst, criteria)
  }
}

proof fn same_grade(
  a: Grade?,
  b: Grade?,
  site: Text,
  these: [Visit],
  those: [Visit],
  outlook: Outlook,
  criteria: Criteria,
) {
  require are_judged_alike(these, those)
  require grades.is_grade(a, sites.visits_to(site, these), outlook, criteria)
  require grades.is_grade(b, sites.visits_to(site, those), outlook, criteria)
  claim a == b

  same_costs(site, these, those, outlook, criteria)
}

proof fn same_costs(
  site: Text,
  these: [Visit],
  those: [Visit],
  outlook: Outlook,
  criteria: Criteria,
) {
  spec ours = sites.visits_to(site, these)
  spec theirs = sites.visits_to(site, those)

  require are_judged_alike(these, those)

  claim ours.size == theirs.size
  claim ours.sum(visit => grades.cost(visit, outlook, criteria))
    == theirs.sum(visit => grades.cost(visit, outlook, criteria))

  if these.size > 0 {
    spec last = these.size - 1
    same_costs(site, these[..last], those[..last], outlook, criteria)
    prove is_judged_alike(these[last], those[last])
    prove grades.is_blameless(these[last], outlook) == grades.is_blameless(those[last], outlook)
    prove grades.cost(these[last], outlook, criteria) == grades.cost(those[last], outlook, criteria)
  }
}
