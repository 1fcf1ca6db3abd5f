// The rules that span the whole library, from a network's records to its sites' reports. Nothing
// calls these: `stet prove` proves them of the calls that the command makes.
part proofs/rules

import ./assessment { Assessment }
import ./attempts { Attempt }
import ./budgets { Budget }
import ./closing
import ./criteria { Criteria }
import ./division { is_under, is_within }
import ./facts { Facts, is_enough }
import ./faults { ErrorCode, Fault }
import ./grades { Grade, Outlook }
import ./joining
import ./network { Network }
import ./periods { Period }
import ./equivalence
import ./sites { SiteReport }
import ./vehicles { step_in_force }
import ./visits { Visit }

// Slow charging that the car's own limit explains never counts against the site, whatever was
// logged and whatever the grid did.
pub proof fn slow_cars_cost_nothing(network: Network, criteria: Criteria, period: Period) {
  claim if network.visits(criteria) returns visits {
    if sites.report(network.sites, visits, criteria, period) returns reports {
      (every visit in visits { excuses_slow_cars(visit, network, criteria) })
        and every report in reports {
          credits_slow_cars(report, period.among(visits), network, criteria)
        }
    }
  }

  if network.visits(criteria) returns visits {
    if sites.report(network.sites, visits, criteria, period) returns reports {
      prove every visit in visits { excuses_slow_cars(visit, network, criteria) } by {
        slow_car_is_blameless(visit, network, criteria)
      }

      prove every report in reports {
        credits_slow_cars(report, period.among(visits), network, criteria)
      } by {
        slow_car_is_credited(report, period.among(visits), network, criteria)
      }
    }
  }
}

// A try that kept up with its car's limit, over the whole charge, isn't found slow,
// even in a visit in which something else went wrong.
spec fn excuses_slow_cars(visit: Visit, network: Network, criteria: Criteria) -> Bool {
  every tried in visit.tries {
    facts = network.facts(tried.attempt)
    if facts.keeps_up_with(facts.at_car_limit(), criteria) {
      every fault in tried.faults { fault.problem != :slow }
    }
  }
}

// A visit with nothing wrong but a slow car counts in full toward both of its site's scores.
spec fn credits_slow_cars(
  report: SiteReport,
  visits: [Visit],
  network: Network,
  criteria: Criteria,
) -> Bool {
  own = sites.visits_to(report.site, visits)
  credited = own.count(visit => has_only_slow_cars(visit, network, criteria))
  is_at_least(report.at_best, credited, own.size)
    and is_at_least(report.at_worst, credited, own.size)
}

// The score is at least `part` out of `whole`, before it's rounded down.
spec fn is_at_least(given: Grade?, part: Int, whole: Int) -> Bool {
  if given is some(grade) { (grade.score.units + 1) * whole > 10_000 * part } else { whole == 0 }
}

// Power came in time, the charge ended normally, and over the whole of it the car kept up with its
// own limit. If it's too small, that's because of the limit and not for lack of time.
spec fn is_only_slow_by_car(facts: Facts, criteria: Criteria) -> Bool {
  is_kept_small = is_enough(facts.on_offer(), criteria)
    and not (is_enough(facts.at_car_limit(), criteria)
      and facts.keeps_up_with(facts.on_offer(), criteria))
  facts.delivered() > 0
    and facts.wait() <= criteria.max_start_wait.micros()
    and facts.attempt.ending is :driver | :vehicle
    and facts.keeps_up_with(facts.at_car_limit(), criteria)
    and (is_enough(facts.delivered(), criteria) or is_kept_small)
}

spec fn has_only_slow_cars(visit: Visit, network: Network, criteria: Criteria) -> Bool {
  every tried in visit.tries { is_only_slow_by_car(network.facts(tried.attempt), criteria) }
}

// A car whose meter shows at least its own limit throughout is never found slow or late, however
// small that limit is.
pub proof fn cars_at_their_limit_are_never_slow_or_late(network: Network, criteria: Criteria) {
  claim if network.visits(criteria) returns visits {
    every visit in visits {
      every tried in visit.tries {
        if is_metered_at_its_limit(network.facts(tried.attempt)) {
          every fault in tried.faults { fault.problem is not :slow | :late_start }
        }
      }
    }
  }

  if network.visits(criteria) returns visits {
    prove every visit in visits {
      every tried in visit.tries {
        if is_metered_at_its_limit(network.facts(tried.attempt)) {
          every fault in tried.faults { fault.problem is not :slow | :late_start }
        }
      }
    } by {
      own_limit_is_enough(network.facts(tried.attempt), criteria)
    }
  }
}

// This goes by the numbers as they're written, so it doesn't depend on which of them count as 0.
spec fn is_metered_at_its_limit(facts: Facts) -> Bool {
  every instant in facts.began()..facts.ended() {
    reading = facts.attempt.latest_reading(instant)
    step = step_in_force(facts.curve, facts.attempt.connector.current, facts.level(instant))
    metered = reading?.kw else 0
    (reading?.requested_kw is some(asked) and asked <= metered)
      or (step?.max_kw is some(most) and most <= metered)
  }
}

// A lost visit is in its own site's report for its period, under its cause, with every connector
// that it tried.
pub proof fn lost_visits_are_reported(network: Network, criteria: Criteria, period: Period) {
  claim if network.visits(criteria) returns visits {
    if sites.report(network.sites, visits, criteria, period) returns reports {
      every visit in period.among(visits) {
        any report in reports { report.site == visit.site() and shows_loss(report, visit) }
      }
    }
  }

  if network.visits(criteria) returns visits {
    if sites.report(network.sites, visits, criteria, period) returns reports {
      spec counted = period.among(visits)
      prove every visit in counted {
        every report in reports {
          if report.site == visit.site() { shows_loss(report, visit) }
        }
      } by {
        loss_is_shown(report, visit, sites.visits_to(report.site, counted), network, criteria)
      }
    }
  }
}

spec fn shows_loss(report: SiteReport, visit: Visit) -> Bool {
  if visit.verdict is :failed(main) {
    (any losses in report.causes { losses.cause == main.cause }) and every tried in visit.tries {
      any losses in report.connectors { losses.connector == tried.attempt.connector.name }
    }
  }
}

// The shares under a row never add up to more than it allows. These are the shares that
// `Network.visits` judges each attempt by.
pub proof fn shares_fit_their_rows(network: Network, site: Text, row: Budget, instant: Int) {
  require network.budgets.get(site) is some(rows) and rows.has(row)
  require is_within(instant, row.from, row.until)

  claim network.tries().sum(attempt => {
    is_under_row = attempt.connector.site == site and is_under(attempt.connector.name, row)
    if is_under_row { network.facts(attempt).share(instant) } else { 0 }
  }) <= row.max_kw.units

  division.shares_fit(network.site_facts(site).division(instant), row)
  shares_add_up(network, network.tries(), site, row, instant)
}

// With any other budgets, or none, each visit has the same attempts, problems and verdict.
pub proof fn budgets_change_only_causes(
  network: Network,
  budgets: Map<Text, List<Budget>>,
  criteria: Criteria,
) {
  spec other = Network { ..network, budgets }

  claim if network.visits(criteria) returns these {
    if other.visits(criteria) returns those {
      these.size == those.size
        and every i, visit in these { differ_only_in_causes(visit, those[i]) }
    }
  }

  if network.visits(criteria) returns these {
    if other.visits(criteria) returns those {
      prove every i, visit in these { differ_only_in_causes(visit, those[i]) } by {
        only_causes_differ(visit, those[i], network, other, criteria)
      }
    }
  }
}

spec fn differ_only_in_causes(a: Visit, b: Visit) -> Bool {
  a.attempts() == b.attempts()
    and (a.verdict is :smooth) == (b.verdict is :smooth)
    and (a.verdict is :failed(_)) == (b.verdict is :failed(_))
    and every i, tried in a.tries { have_same_problems(tried, b.tries[i]) }
}

spec fn have_same_problems(a: Assessment, b: Assessment) -> Bool {
  a.faults.map(fault => fault.problem) == b.faults.map(fault => fault.problem)
    and a.is_car_limited == b.is_car_limited
}

// Once a later attempt has cut an open one short, moving that one's end later changes no visit.
// The reports are made from the visits alone.
pub proof fn later_end_changes_nothing(
  network: Network,
  index: Int,
  ended: Moment,
  criteria: Criteria,
) {
  require 0 <= index < network.attempts.size

  spec open = network.attempts[index]

  require open.ended <= ended and any other in network.attempts { other.cuts_short(open) }

  spec attempts = network.attempts.with_item_at(index, Attempt { ..open, ended })
  spec moved = Network { ..network, attempts }
  claim if network.visits(criteria) returns these {
    if moved.visits(criteria) returns those { these == those }
  }

  closed_alike(network.attempts, attempts, index, ended)
  if network.visits(criteria) returns these {
    if moved.visits(criteria) returns those {
      prove identical(these.map(visit => visit.attempts()), those.map(visit => visit.attempts()))
      prove every i, visit in these { visit == those[i] } by {
        equivalence.tries_decide_visit(visit, those[i], network, moved, criteria)
      }
    }
  }
}

// No attempt is reported in two periods that don't overlap.
pub proof fn periods_share_no_attempt(network: Network, criteria: Criteria, a: Period, b: Period) {
  require every instant: Int {
    not (is_within(instant, a.from, a.until) and is_within(instant, b.from, b.until))
  }

  claim if network.visits(criteria) returns visits {
    every id: Text {
      times_listed(id, a.among(visits)) + times_listed(id, b.among(visits))
        <= joining.occurrences(network.attempts, id)
    }
  }
}

// No attempt falls between one period and the next.
pub proof fn next_period_misses_nothing(visits: [Visit], a: Period, b: Period, both: Period) {
  require a.until is not none and a.until == b.from
  require both.from == a.from and both.until == b.until

  claim every id: Text {
    times_listed(id, a.among(visits)) + times_listed(id, b.among(visits))
      == times_listed(id, both.among(visits))
  }
}

spec fn times_listed(id: Text, visits: [Visit]) -> Int {
  visits.sum(visit => visit.tries.count(tried => tried.attempt.id == id))
}

// What happened before a period never counts in it. A try that began in it is left out only with a
// visit that had begun earlier.
pub proof fn periods_have_their_own_tries(network: Network, criteria: Criteria, period: Period) {
  claim if network.visits(criteria) returns visits {
    every visit in visits {
      period.among(visits).has(visit)
        == ((any tried in visit.tries { period.covers(tried.attempt) })
          and not any tried in visit.tries {
            period.from is some(from) and tried.attempt.began < from
          })
    }
  }
}

// A period that covers all of the records has every visit, and each site's report sums up all of
// its own, just as with no period.
pub proof fn whole_period_changes_nothing(network: Network, criteria: Criteria, period: Period) {
  require every attempt in network.attempts { period.covers(attempt) }

  claim if network.visits(criteria) returns visits {
    identical(period.among(visits), visits)
      and if sites.report(network.sites, visits, criteria, period) returns reports {
        every report in reports {
          sites.sums_up(report, sites.visits_to(report.site, visits), criteria)
        }
      }
  }

  if network.visits(criteria) returns visits {
    prove every visit in visits { period.covers(visit.tries[0].attempt) } by {
      prove network.tries().has(visit.attempts()[0])
    }

    prove identical(period.among(visits), visits)
  }
}
