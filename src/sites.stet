// Sums up each site's visits, and names the connectors and causes behind those that it lost.
part proofs/sites

import ./criteria { Criteria }
import ./faults { Cause, Fault, Holder }
import ./grades { Grade }
import ./periods { Period }
import ./visits { Visit }

pub data SiteReport {
  site: Text,
  smooth: Int,
  troubled: Int,
  failed: Int,
  // Visits with any unexplained fault, including those that are put down to a fault of the site's.
  unexplained: Int,
  at_best: Grade?,
  at_worst: Grade?,
  causes: List<CauseLosses>,  // Each lost visit is under one of these. The worst comes first.
  connectors: List<ConnectorLosses>,  // A lost visit is under every connector that it tried.
  budgets: List<BudgetVisits> = [],  // A visit is under each that a fault of its is put down to.
}

pub data CauseLosses { cause: Cause, lost_visits: Int }
pub data ConnectorLosses { connector: Text, lost_visits: Int = 0, causes: Set<Cause> = Set() }
pub data BudgetVisits { budget: Holder, visits: Int }

// Reports on every site that was visited or is in `names`, in order of name. A site that's offline
// records no attempts, and shouldn't vanish from the report for that. Only the period's visits are
// counted, but the same sites are listed for every period.
pub fn report(
  names: [Text],
  visits: [Visit],
  criteria: Criteria,
  period: Period = Period {},
) -> List<SiteReport> {
  spec counted = period.among(visits)
  claim every visit in visits { result.any(summary => summary.site == visit.site()) }
  claim every name in names { result.any(summary => summary.site == name) }
  claim result.all_distinct(summary => summary.site)
  claim every summary in result { sums_up(summary, visits_to(summary.site, counted), criteria) }

  // This follows from `sums_up`, and states README.md's rule that a lost visit is counted once.
  claim every summary in result { counts_losses_once(summary, counted) }

  by_site = group_by_site(names, visits, period)
  var summaries = List<SiteReport>()
  for site, its_visits in by_site {
    invariant every summary in summaries { counts_losses_once(summary, counted) }
    invariant every summary in summaries {
      sums_up(summary, visits_to(summary.site, counted), criteria)
    }

    invariant every summary in summaries {
      by_site.has(summary.site) and not _rest.has(summary.site)
    }

    summaries.push(summarize(site, its_visits, criteria))
  }

  summaries.sort_by(summary => summary.site[..])
  summaries
}

spec fn counts_losses_once(summary: SiteReport, visits: [Visit]) -> Bool {
  lost = visits.count(visit => visit.site() == summary.site and visit.verdict is :failed(_))
  summary.failed == lost and summary.causes.sum(losses => losses.lost_visits) == lost
}

pub spec fn visits_to(site: Text, visits: [Visit]) -> [Visit] {
  visits.filter(visit => visit.site() == site)
}

pub spec fn sums_up(summary: SiteReport, visits: [Visit], criteria: Criteria) -> Bool {
  opaque
  summary.smooth == visits.count(visit => visit.verdict is :smooth)
    and summary.troubled == visits.count(visit => visit.verdict is :troubled(_))
    and summary.failed == visits.count(visit => visit.verdict is :failed(_))
    and summary.unexplained == visits.count(visit => has_unexplained_fault(visit))
    and grades.is_grade(summary.at_best, visits, :at_best, criteria)
    and grades.is_grade(summary.at_worst, visits, :at_worst, criteria)
    and lists_causes(summary.causes, visits)
    and lists_connectors(summary.connectors, visits)
    and lists_budgets(summary.budgets, visits)
}

spec fn has_unexplained_fault(visit: Visit) -> Bool {
  any tried in visit.tries {
    any fault in tried.faults { fault.cause is :unexplained(_) }
  }
}

// Each cause that lost a visit is listed once, with the number that it lost, and no other is.
pub spec fn lists_causes(causes: [CauseLosses], visits: [Visit]) -> Bool {
  causes.all_distinct(losses => losses.cause)
    and (every losses in causes {
      losses.lost_visits > 0
        and losses.lost_visits == visits.count(visit => is_lost_to(visit, losses.cause))
    })
    and every visit in visits {
      if visit.verdict is :failed(fault) {
        any losses in causes { losses.cause == fault.cause }
      }
    }
}

spec fn is_lost_to(visit: Visit, cause: Cause) -> Bool {
  visit.verdict is :failed(fault) and fault.cause == cause
}

// Each connector that failed in a lost visit is listed once, with the number of those visits and
// the causes of those failures, and no other is.
pub spec fn lists_connectors(connectors: [ConnectorLosses], visits: [Visit]) -> Bool {
  connectors.all_distinct(losses => losses.connector)
    and (every losses in connectors { tallies(losses, visits) })
    and every visit in visits {
      every fault in failures(visit) {
        any losses in connectors { losses.connector == fault.connector }
      }
    }
}

spec fn tallies(losses: ConnectorLosses, visits: [Visit]) -> Bool {
  losses.lost_visits > 0
    and losses.lost_visits == visits.count(visit => failed_on(failures(visit), losses.connector))
    and every cause: Cause {
      losses.causes.has(cause)
        == any visit in visits { failed_by(failures(visit), losses.connector, cause) }
    }
}

// The faults that left a lost visit without a charge.
pub spec fn failures(visit: Visit) -> [Fault] {
  if visit.verdict is not :failed(_) { return [] }
  visit.tries.flat_map(tried => tried.faults).filter(fault => fault.problem.is_fatal)
}

spec fn failed_on(faults: [Fault], connector: Text) -> Bool {
  any fault in faults { fault.connector == connector }
}

spec fn failed_by(faults: [Fault], connector: Text, cause: Cause) -> Bool {
  any fault in faults { fault.connector == connector and fault.cause == cause }
}

// Each budget that a fault is put down to is listed once, with the number of visits that have such
// a fault, and no other is.
pub spec fn lists_budgets(budgets: [BudgetVisits], visits: [Visit]) -> Bool {
  budgets.all_distinct(held => held.budget)
    and (every held in budgets {
      held.visits > 0 and held.visits == visits.count(visit => is_held_back(visit, held.budget))
    })
    and every budget: Holder {
      visits.count(visit => is_held_back(visit, budget)) == 0
        or any held in budgets { held.budget == budget }
    }
}

spec fn is_held_back(visit: Visit, budget: Holder) -> Bool {
  any tried in visit.tries {
    any fault in tried.faults { fault.cause == :shared_power(budget) }
  }
}

fn group_by_site(names: [Text], visits: [Visit], period: Period) -> Map<Text, List<Visit>> {
  claim every visit in visits { result.has(visit.site()) }
  claim every name in names { result.has(name) }
  claim every site, group in result { group == visits_to(site, period.among(visits)) }

  var by_site = Map<Text, List<Visit>>()
  for index, visit in visits {
    invariant every i in 0..index { by_site.has(visits[i].site()) }
    invariant every site: Text {
      (by_site.get(site) else []) == visits_to(site, period.among(visits[..index]))
    }

    edit group = by_site.get_or_insert(visit.site(), [])
    if period.has(visit) { group.push(visit) }
  }

  for name in names { _ = by_site.get_or_insert(name, []) }

  by_site
}

fn summarize(site: Str, visits: [Visit], criteria: Criteria) -> SiteReport {
  claim result.site == site and sums_up(result, visits, criteria)

  // The claim above is the contract. The proof of `counts_losses_once` needs these two as well.
  claim result.failed == visits.count(visit => visit.verdict is :failed(_))
  claim result.causes.sum(losses => losses.lost_visits) == result.failed

  SiteReport {
    site,
    smooth: visits.count(visit => visit.verdict is :smooth),
    troubled: visits.count(visit => visit.verdict is :troubled(_)),
    failed: visits.count(visit => visit.verdict is :failed(_)),
    unexplained: visits.count(visit => visit.has_fault(fault => fault.is_unexplained())),
    at_best: grades.grade(visits, :at_best, criteria),
    at_worst: grades.grade(visits, :at_worst, criteria),
    causes: losses_by_cause(visits),
    connectors: losses_by_connector(visits),
    budgets: visits_by_budget(visits),
  }
}

fn losses_by_cause(visits: [Visit]) -> List<CauseLosses> {
  claim lists_causes(result, visits)
  claim result.sum(losses => losses.lost_visits)
    == visits.count(visit => visit.verdict is :failed(_))

  var counts = Map<Cause, Int>()
  for index, visit in visits {
    invariant counts.values().sum() == visits[..index].count(seen => seen.verdict is :failed(_))

    invariant every cause: Cause {
      (counts.get(cause) else 0) == visits[..index].count(seen => is_lost_to(seen, cause))
    }

    invariant every _, lost in counts { lost > 0 }
    invariant every i in 0..index {
      if visits[i].verdict is :failed(fault) { counts.has(fault.cause) }
    }

    if visit.verdict is :failed(fault) { counts.increment(fault.cause) }
  }

  var ranked = counts.map((cause, lost_visits) => CauseLosses { cause, lost_visits })
  ranked.sort_by(losses => -losses.lost_visits)
  ranked
}

fn losses_by_connector(visits: [Visit]) -> List<ConnectorLosses> {
  claim lists_connectors(result, visits)

  var by_name = Map<Text, ConnectorLosses>()
  for index, visit in visits {
    invariant is_keyed(by_name)
    invariant every name: Text {
      lost_on(by_name, name) == visits[..index].count(seen => failed_on(failures(seen), name))
    }

    invariant every name: Text {
      every cause: Cause {
        names_cause(by_name, name, cause)
          == any i in 0..index { failed_by(failures(visits[i]), name, cause) }
      }
    }

    if visit.verdict is not :failed(_) { continue }
    add_lost_visit(edit by_name, visit.faults().filter(fault => fault.problem.is_fatal))
  }

  prove every _, losses in by_name { tallies(losses, visits) }
  prove every visit in visits {
    every fault in failures(visit) { by_name.has(fault.connector) }
  } by {
    prove names_cause(by_name, fault.connector, fault.cause)
  }

  prove lists_connectors(by_name.values(), visits)
  by_name.values().sorted_by(losses => (-losses.lost_visits, losses.connector[..]))
}

// Counts the visit once for each connector, however often it failed there.
fn add_lost_visit(edit by_name: Map<Text, ConnectorLosses>, fatal: [Fault]) {
  proved require is_keyed(by_name)
  claim is_keyed(by_name)
  claim every name: Text {
    lost_on(by_name, name)
      == lost_on(old by_name, name) + if failed_on(fatal, name) { 1 } else { 0 }
  }

  claim every name: Text {
    every cause: Cause {
      names_cause(by_name, name, cause)
        == (names_cause(old by_name, name, cause) or failed_by(fatal, name, cause))
    }
  }

  var counted = Set<Text>()
  for index, fault in fatal {
    invariant is_keyed(by_name)
    invariant every name: Text { counted.has(name) == failed_on(fatal[..index], name) }
    invariant every name in counted { by_name.has(name) }
    invariant every name: Text {
      lost_on(by_name, name) == lost_on(old by_name, name) + if counted.has(name) { 1 } else { 0 }
    }

    invariant every name: Text {
      every cause: Cause {
        names_cause(by_name, name, cause)
          == (names_cause(old by_name, name, cause) or failed_by(fatal[..index], name, cause))
      }
    }

    connector = fault.connector
    edit losses = by_name.get_or_insert(connector, ConnectorLosses { connector })
    losses.causes.add(fault.cause)
    if not counted.has(connector) { losses.lost_visits += 1 }
    counted.add(connector)
  }
}

fn visits_by_budget(visits: [Visit]) -> List<BudgetVisits> {
  claim lists_budgets(result, visits)

  var counts = Map<Holder, Int>()
  for index, visit in visits {
    invariant every budget: Holder {
      (counts.get(budget) else 0) == visits[..index].count(seen => is_held_back(seen, budget))
    }

    invariant every _, held_back in counts { held_back > 0 }

    blamed = budgets_blamed(visit)
    spec before = counts
    for budget in blamed {
      invariant every _, held_back in counts { held_back > 0 }
      invariant every other: Holder {
        (counts.get(other) else 0)
          == (before.get(other) else 0)
            + if blamed.has(other) and not _rest.has(other) { 1 } else { 0 }
      }

      counts.increment(budget)
    }
  }

  var ranked = counts.map((budget, held_back) => BudgetVisits { budget, visits: held_back })
  ranked.sort_by(held => (-held.visits, held.budget.name[..]))
  ranked
}

fn budgets_blamed(visit: Visit) -> Set<Holder> {
  claim every budget: Holder { result.has(budget) == is_held_back(visit, budget) }

  var blamed = Set<Holder>()
  for tried in visit.tries {
    for fault in tried.faults {
      if fault.cause is :shared_power(budget) { blamed.add(budget) }
    }
  }

  blamed
}
