// Sums up each site's visits, and names the connectors and causes behind those that it lost.
import ./criteria { Criteria }
import ./faults { Cause }
import ./grades { Grade }
import ./visits { Visit }

pub data SiteReport {
  site: Text,
  smooth: Int,
  troubled: Int,
  failed: Int,
  // Visits with any unexplained fault, including those that are put down to a fault of the site's.
  unexplained: Int,
  at_best: Grade?,
  at_worst: Grade?,
  causes: List<CauseLosses>,  // Each lost visit is under one of these. The worst comes first.
  connectors: List<ConnectorLosses>,  // A lost visit is under every connector that it tried.
}

pub data CauseLosses { cause: Cause, lost_visits: Int }
pub data ConnectorLosses { connector: Text, lost_visits: Int = 0, causes: List<Cause> = [] }

// Reports on every site that was visited or is in `names`, in order of name. A site that's offline
// records no attempts, and shouldn't vanish from the report for that.
pub fn report(names: [Text], visits: [Visit], criteria: Criteria) -> List<SiteReport> {
  claim every visit in visits { result.any(summary => summary.site == visit.site()) }
  claim every summary in result { counts_losses_once(summary, visits) }

  by_site = group_by_site(names, visits)
  var summaries = List<SiteReport>()
  for site, its_visits in by_site {
    invariant every summary in summaries { counts_losses_once(summary, visits) }

    summaries.push(summarize(site, its_visits, criteria))
  }

  summaries.sort_by(summary => summary.site[..])
  summaries
}

spec fn counts_losses_once(summary: SiteReport, visits: [Visit]) -> Bool {
  lost = visits.count(visit => visit.site() == summary.site and visit.verdict is :failed(_))
  summary.failed == lost and summary.causes.sum(losses => losses.lost_visits) == lost
}

fn group_by_site(names: [Text], visits: [Visit]) -> Map<Text, List<Visit>> {
  claim every visit in visits { result.has(visit.site()) }
  claim every site, group in result { group == visits.filter(visit => visit.site() == site) }

  var by_site = visits.group_by(visit => Text(visit.site()))
  for name in names { _ = by_site.get_or_insert(name, []) }

  by_site
}

fn summarize(site: Str, visits: [Visit], criteria: Criteria) -> SiteReport {
  claim result.site == site
  claim result.failed == visits.count(visit => visit.verdict is :failed(_))
  claim result.smooth + result.troubled + result.failed == visits.size
  claim result.causes.sum(losses => losses.lost_visits) == result.failed

  SiteReport {
    site,
    smooth: visits.count(visit => visit.verdict is :smooth),
    troubled: visits.count(visit => visit.verdict is :troubled(_)),
    failed: visits.count(visit => visit.verdict is :failed(_)),
    unexplained: visits.count(visit => visit.has_fault(fault => fault.is_unexplained())),
    at_best: grades.grade(visits, :at_best, criteria),
    at_worst: grades.grade(visits, :at_worst, criteria),
    causes: losses_by_cause(visits),
    connectors: losses_by_connector(visits),
  }
}

fn losses_by_cause(visits: [Visit]) -> List<CauseLosses> {
  claim result.sum(losses => losses.lost_visits)
    == visits.count(visit => visit.verdict is :failed(_))

  var counts = Map<Cause, Int>()
  for index, visit in visits {
    invariant counts.values().sum() == visits[..index].count(seen => seen.verdict is :failed(_))

    if visit.verdict is :failed(fault) { counts.increment(fault.cause) }
  }

  var ranked = counts.map((cause, lost_visits) => CauseLosses { cause, lost_visits })
  ranked.sort_by(losses => -losses.lost_visits)
  ranked
}

fn losses_by_connector(visits: [Visit]) -> List<ConnectorLosses> {
  var by_name = Map<Text, ConnectorLosses>()
  for visit in visits {
    if visit.verdict is not :failed(_) { continue }

    var counted = Set<Text>()
    for fault in visit.faults() {
      if not fault.problem.is_fatal { continue }
      connector = fault.connector
      edit losses = by_name.get_or_insert(connector, ConnectorLosses { connector })
      losses.causes.push_unique(fault.cause)
      if not counted.has(connector) { losses.lost_visits += 1 }
      counted.add(connector)
    }
  }

  by_name.values().sorted_by(losses => (-losses.lost_visits, losses.connector[..]))
}
