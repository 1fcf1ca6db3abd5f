// Joins the claims about a network's visits to those about its reports.
part of rules

proof fn slow_car_is_blameless(visit: Visit, network: Network, criteria: Criteria) {
  require network.judges_by_records(visit, criteria)
  claim excuses_slow_cars(visit, network, criteria)
  claim if has_only_slow_cars(visit, network, criteria) { grades.is_blameless(visit, :at_worst) }

  prove every tried in visit.tries {
    every fault in tried.faults {
      is_fair_to_site(fault, network.facts(tried.attempt), criteria)
    }
  } by {
    only_car_is_blamed(fault, network.facts(tried.attempt), network.error_codes, criteria)
  }
}

spec fn is_fair_to_site(fault: Fault, facts: Facts, criteria: Criteria) -> Bool {
  (if facts.keeps_up_with(facts.at_car_limit(), criteria) { fault.problem != :slow })
    and if is_only_slow_by_car(facts, criteria) { fault.cause is :car_limit }
}

proof fn only_car_is_blamed(
  fault: Fault,
  facts: Facts,
  known: Map<Text, ErrorCode>,
  criteria: Criteria,
) {
  require assessment.is_justified(fault, facts, known, criteria)
  claim is_fair_to_site(fault, facts, criteria)
}

proof fn slow_car_is_credited(
  report: SiteReport,
  visits: [Visit],
  network: Network,
  criteria: Criteria,
) {
  spec own = sites.visits_to(report.site, visits)

  require every visit in visits { network.judges_by_records(visit, criteria) }
  require sites.sums_up(report, own, criteria)

  claim credits_slow_cars(report, visits, network, criteria)

  prove every visit in own {
    if has_only_slow_cars(visit, network, criteria) { grades.is_blameless(visit, :at_worst) }
  } by {
    slow_car_is_blameless(visit, network, criteria)
  }

  counts_in_full(
    report.at_best,
    own,
    :at_best,
    criteria,
    visit => has_only_slow_cars(visit, network, criteria),
  )

  // The same goes for the score that supposes that every unexplained fault is the site's.
  counts_in_full(
    report.at_worst,
    own,
    :at_worst,
    criteria,
    visit => has_only_slow_cars(visit, network, criteria),
  )
}

proof fn counts_in_full(
  given: Grade?,
  visits: [Visit],
  outlook: Outlook,
  criteria: Criteria,
  is_free: fn(Visit) -> Bool,
) {
  require grades.is_grade(given, visits, outlook, criteria)
  require every visit in visits {
    if is_free(visit) { grades.is_blameless(visit, :at_worst) }
  }

  claim is_at_least(given, visits.count(is_free), visits.size)

  prove visits.sum(visit => grades.cost(visit, outlook, criteria))
    <= 100 * (visits.size - visits.count(is_free))
}

proof fn own_limit_is_enough(facts: Facts, criteria: Criteria) {
  claim if is_metered_at_its_limit(facts) {
    not facts.has_problem(:slow, criteria) and not facts.has_problem(:late_start, criteria)
  }

  if is_metered_at_its_limit(facts) {
    // A draw that counts as 0 is at least the car's limit, so that counts as 0 too.
    prove every instant in facts.began()..facts.ended() {
      facts.car_allows(instant) <= facts.watts(instant)
        and if facts.is_waiting(instant) { facts.is_car_paused(instant) }
    }

    prove 0 <= facts.at_car_limit() <= facts.delivered()
  }
}

proof fn loss_is_shown(
  report: SiteReport,
  visit: Visit,
  own: [Visit],
  records: Network,
  criteria: Criteria,
) {
  require records.judges_by_records(visit, criteria) and network.verdict_fits_tries(visit, criteria)
  require sites.sums_up(report, own, criteria) and own.has(visit)
  claim shows_loss(report, visit)

  prove sites.lists_causes(report.causes, own) and sites.lists_connectors(report.connectors, own)

  every_try_failed(records, criteria, visit)
}

proof fn every_try_failed(records: Network, criteria: Criteria, visit: Visit) {
  require records.judges_by_records(visit, criteria) and network.verdict_fits_tries(visit, criteria)
  claim if visit.verdict is :failed(_) {
    every tried in visit.tries {
      any fault in sites.failures(visit) { fault.connector == tried.attempt.connector.name }
    }
  }

  prove if visit.verdict is :failed(_) {
    every tried in visit.tries {
      any fault in tried.faults {
        fault.problem.is_fatal and fault.connector == tried.attempt.connector.name
      }
    }
  } by {
    prove every tried in visit.tries {
      any fault in tried.faults { fault.problem.is_fatal }
    } by {
      spec facts = records.facts(tried.attempt)
      prove facts.has_problem(:no_start, criteria)
        or facts.has_problem(:interrupted, criteria)
        or facts.has_problem(:too_little, criteria)
    }
  }
}

proof fn shares_add_up(
  records: Network,
  attempts: [Attempt],
  site: Text,
  row: Budget,
  instant: Int,
) {
  spec rule = records.site_facts(site).division(instant)
  claim attempts.sum(attempt => {
    is_under_row = attempt.connector.site == site and is_under(attempt.connector.name, row)
    if is_under_row { records.facts(attempt).share(instant) } else { 0 }
  })
    == facts.cars_among(records.facts_at(site, attempts), instant)
      .sum(car => if is_under(car.connector, row) { rule.share(car) } else { 0 })

  if attempts.size > 0 {
    spec last = attempts[attempts.size - 1]
    shares_add_up(records, attempts[..attempts.size - 1], site, row, instant)
    network.one_more_car(attempts, records, site, instant)
    prove identical(records.facts(last).car(instant), records.own_facts(last).car(instant))
  }
}

proof fn only_causes_differ(
  a: Visit,
  b: Visit,
  ours: Network,
  theirs: Network,
  criteria: Criteria,
) {
  require identical(theirs, Network { ..ours, budgets: theirs.budgets })
  require identical(a.attempts(), b.attempts())
  require ours.judges_by_records(a, criteria) and theirs.judges_by_records(b, criteria)
  require (a.verdict is :failed(_)) == not visits.is_charged(a.attempts(), criteria)
  require (b.verdict is :failed(_)) == not visits.is_charged(b.attempts(), criteria)
  claim differ_only_in_causes(a, b)

  prove every i, tried in a.tries { have_same_problems(tried, b.tries[i]) } by {
    equivalence.same_problems(ours.facts(tried.attempt), theirs.facts(tried.attempt), criteria)
  }
}

proof fn closed_alike(attempts: [Attempt], moved: [Attempt], index: Int, ended: Moment) {
  require 0 <= index < attempts.size

  spec open = attempts[index]

  require open.ended <= ended and any other in attempts { other.cuts_short(open) }
  require identical(moved, attempts.with_item_at(index, Attempt { ..open, ended }))

  claim identical(closing.closed(attempts), closing.closed(moved))

  prove every i, attempt in attempts {
    moved[i].began == attempt.began and moved[i].connector == attempt.connector
  }

  prove every i, attempt in attempts {
    closing.first_cut(attempt, attempts) == closing.first_cut(moved[i], moved)
  }

  prove every i, attempt in attempts {
    identical(closing.as_closed(attempt, attempts), closing.as_closed(moved[i], moved))
  }
}
