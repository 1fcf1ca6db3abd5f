// Sums up each site's visits, and names the connectors and causes behind those that it lost.
import ./criteria { Criteria }
import ./faults { Cause }
import ./grades { Grade }
import ./visits { Visit }

pub data SiteReport {
  site: Text,
  smooth: Int,
  troubled: Int,
  failed: Int,
  // Visits with any unexplained fault, including those that are put down to a fault of the site's.
  unexplained: Int,
  at_best: Grade?,
  at_worst: Grade?,
  causes: List<CauseLosses>,  // Each lost visit is under one of these. The worst comes first.
  connectors: List<ConnectorLosses>,  // A lost visit is under every connector that it tried.
}

pub data CauseLosses { cause: Cause, lost_visits: Int }
pub data ConnectorLosses { connector: Text, lost_visits: Int = 0, causes: List<Cause> = [] }

// Reports on every site that was visited or is in `names`, in order of name. A site that's offline
// records no attempts, and shouldn't vanish from the report for that.
pub fn report(names: [Text], visits: [Visit], criteria: Criteria) -> List<SiteReport> {
  var by_site = visits.group_by(visit => Text(visit.site()))
  for name in names { _ = by_site.get_or_insert(name, []) }
  by_site
    .map((site, its_visits) => summarize(site, its_visits, criteria))
    .sorted_by(summary => summary.site[..])
}

fn summarize(site: Str, visits: [Visit], criteria: Criteria) -> SiteReport {
  SiteReport {
    site,
    smooth: visits.count(visit => visit.verdict is :smooth),
    troubled: visits.count(visit => visit.verdict is :troubled(_)),
    failed: visits.count(visit => visit.verdict is :failed(_)),
    unexplained: visits.count(visit => visit.has_fault(fault => fault.is_unexplained())),
    at_best: grades.grade(visits, :at_best, criteria),
    at_worst: grades.grade(visits, :at_worst, criteria),
    causes: losses_by_cause(visits),
    connectors: losses_by_connector(visits),
  }
}

fn losses_by_cause(visits: [Visit]) -> List<CauseLosses> {
  var counts = Map<Cause, Int>()
  for visit in visits {
    if visit.verdict is :failed(fault) { counts.increment(fault.cause) }
  }

  counts
    .map((cause, lost_visits) => CauseLosses { cause, lost_visits })
    .sorted_by(losses => -losses.lost_visits)
}

fn losses_by_connector(visits: [Visit]) -> List<ConnectorLosses> {
  var by_name = Map<Text, ConnectorLosses>()
  for visit in visits {
    if visit.verdict is not :failed(_) { continue }

    var counted = Set<Text>()
    for fault in visit.faults() {
      if not fault.problem.is_fatal { continue }
      connector = fault.connector
      edit losses = by_name.get_or_insert(connector, ConnectorLosses { connector })
      losses.causes.push_unique(fault.cause)
      if not counted.has(connector) { losses.lost_visits += 1 }
      counted.add(connector)
    }
  }

  by_name.values().sorted_by(losses => (-losses.lost_visits, losses.connector[..]))
}
