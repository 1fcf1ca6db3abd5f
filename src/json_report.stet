// Writes the verdicts for programs, as one JSON object on each line.
import json { Json }
import time { Timestamp }
import ./assessment { Assessment }
import ./faults { Cause, Fault, Problem }
import ./grades { Grade }
import ./sites { SiteReport }
import ./units { KilowattHours }
import ./visits { Visit }

pub fn of_sites(reports: [SiteReport]) -> Text {
  reports.map(report => json.encode(site_json(report)) + "\n").join("")
}

pub fn of_visits(visits: [Visit]) -> Text {
  visits.map(visit => json.encode(visit_json(visit)) + "\n").join("")
}

data SiteJson is Json {
  site: Text,
  smooth: Int,
  troubled: Int,
  failed: Int,
  with_unexplained: Int,
  at_best: Grade?,
  at_worst: Grade?,
  causes: List<CauseLossesJson>,
  connectors: List<ConnectorLossesJson>,
  budgets: List<BudgetVisitsJson>?,  // Left out if no budget held a visit back.
}

data CauseLossesJson { cause: CauseJson, lost_visits: Int }
data ConnectorLossesJson { connector: Text, lost_visits: Int, causes: List<CauseJson> }
data BudgetVisitsJson { cause: CauseJson, visits: Int }

fn site_json(report: SiteReport) -> SiteJson {
  budgets = report.budgets.map(held => {
    BudgetVisitsJson { cause: cause_json(:shared_power(held.budget)), visits: held.visits }
  })

  SiteJson {
    site: report.site,
    smooth: report.smooth,
    troubled: report.troubled,
    failed: report.failed,
    with_unexplained: report.unexplained,
    at_best: report.at_best,
    at_worst: report.at_worst,
    causes: report.causes.map(lost => {
      CauseLossesJson { cause: cause_json(lost.cause), lost_visits: lost.lost_visits }
    }),
    connectors: report.connectors.map(lost => {
      causes = lost.causes.map(cause_json)
      ConnectorLossesJson { connector: lost.connector, lost_visits: lost.lost_visits, causes }
    }),
    budgets: if budgets.is_empty() { none } else { budgets },
  }
}

data VisitJson is Json {
  site: Text,
  began: Timestamp,
  verdict: Text,
  main_fault: FaultJson?,
  attempts: List<AttemptJson>,
}

fn visit_json(visit: Visit) -> VisitJson {
  VisitJson {
    site: visit.site(),
    began: Timestamp.of(visit.began()),
    verdict: visit.verdict.word(),
    main_fault: visit.verdict.fault().map(fault => fault_json(fault)),
    attempts: visit.tries.map(attempt_json),
  }
}

data AttemptJson {
  id: Text,
  connector: Text,
  kwh: KilowattHours,
  car_limited: Bool,
  faults: List<FaultJson>,
}

fn attempt_json(tried: Assessment) -> AttemptJson {
  AttemptJson {
    id: tried.attempt.id,
    connector: tried.attempt.connector.name,
    kwh: units.to_kwh(tried.attempt.energy()),
    car_limited: tried.is_car_limited,
    faults: tried.faults.map(fault_json),
  }
}

data FaultJson { connector: Text, problem: Problem, cause: CauseJson }

fn fault_json(fault: Fault) -> FaultJson {
  FaultJson { connector: fault.connector, problem: fault.problem, cause: cause_json(fault.cause) }
}

data CauseJson { responsibility: Text, description: Text }

fn cause_json(cause: Cause) -> CauseJson {
  CauseJson { responsibility: cause.responsibility(), description: cause.words() }
}
