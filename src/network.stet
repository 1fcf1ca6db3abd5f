// The library's entry point: a network's records, and the verdicts on them.
part proofs/network

import ./assessment { Assessment }
import ./attempts { Attempt }
import ./budgets { Budget }
import ./circuits { Circuits }
import ./closing
import ./criteria { Criteria }
import ./facts { Facts, Site, cars_among }
import ./faults { ErrorCode }
import ./grid { Schedule }
import ./joining
import ./supply { Supply, Want, cars_at }
import ./timeline { Timeline, alone }
import ./vehicles
import ./visits { Visit }

pub data Network {
  attempts: List<Attempt>,
  sites: List<Text> = [],
  error_codes: Map<Text, ErrorCode> = Map(),
  curves: Map<Text, List<vehicles.Step>> = Map(),  // By model.
  restrictions: Map<Text, Schedule> = Map(),       // By site.
  budgets: Map<Text, List<Budget>> = Map(),        // By site.
}

// Returns the visits in the order they began. An attempt that was left open is in its visit as it's
// taken to have ended.
pub fn Network.visits(self, criteria: Criteria) -> List<Visit> {
  // The first three claims are the contract. The attempts are joined in the one way that the rules
  // allow. Each is judged by its own readings, its model's curve, its site's restrictions and its
  // share of its site's budgets. The verdict follows from that.
  claim joining.is_join_of(result.map(visit => visit.attempts()), @tries(), criteria)
  claim every visit in result { @judges_by_records(visit, criteria) }
  claim every visit in result { visit.has_right_verdict(criteria) }

  // The proofs in rules.stet need these two. Only the attempts and the criteria decide which
  // attempts make a visit, and a visit begins with its earliest try, which decides its period.
  claim identical(result.map(visit => visit.attempts()), joining.join(@tries(), criteria))
  claim every visit in result { joining.has_earliest_first(visit.attempts()) }

  // Each of the rest states a rule of README.md in its own words, so that a mistake in the contract
  // can't break it unseen. Every attempt is in exactly one visit, and nothing else is in any.
  claim every id: Text {
    result.sum(visit => visit.tries.count(tried => tried.attempt.id == id))
      == @attempts.count(attempt => attempt.id == id)
  }

  // A driver's repeated tries are one visit, and unrelated attempts aren't.
  claim joining.joins_retries(result.map(visit => visit.attempts()), @tries(), criteria)
  claim joining.joins_nothing_else(result.map(visit => visit.attempts()), @tries(), criteria)

  // One driver's lost visit never hides in another's because an anonymous try came between them.
  claim every visit in result { joining.has_no_strangers(visit.attempts()) }

  // Nor does one car's hide in another's because they share a card.
  claim every visit in result { joining.keeps_cars_apart(visit.attempts()) }

  // No try whose ending is unknown outlasts the start of a later attempt on its connector.
  claim every visit in result {
    every attempt in visit.attempts() {
      every other in @attempts { not other.cuts_short(attempt) }
    }
  }

  // No site answers for an attempt at another.
  claim every visit in result {
    every tried in visit.tries { tried.attempt.connector.site == visit.site() }
  }

  // A visit with a failed try isn't smooth, and it's lost exactly when the driver got no charge.
  claim every visit in result { verdict_fits_tries(visit, criteria) }
  claim every visit in result {
    (visit.verdict is :failed(_)) == not visits.is_charged(visit.attempts(), criteria)
  }

  tries = closing.close(@attempts)
  supplies = @supplies(tries)
  joined = joining.join(tries, criteria)
  judged = joined.map(related => @judge(related, supplies, criteria))
  prove identical(judged.map(visit => visit.attempts()), joined)

  // Judging a visit neither loses a try nor adds one.
  prove every id: Text {
    judged.sum(visit => visit.tries.count(tried => tried.attempt.id == id))
      == joined.sum(related => joining.occurrences(related, id))
  }

  prove every related in joined {
    every attempt in related { attempt.connector.site == related[0].connector.site }
  } by {
    joining.stays_at_one_site(joined, @tries(), criteria, related[0].connector.site)
  }

  judged
}

// The attempts as they're judged.
pub spec fn Network.tries(self) -> [Attempt] { closing.closed(@attempts) }

pub spec fn Network.facts(self, attempt: Attempt) -> Facts {
  Facts { ..@own_facts(attempt), site: @site_facts(attempt.connector.site) }
}

pub spec fn Network.own_facts(self, attempt: Attempt) -> Facts {
  curve = if attempt.model is some(model) { @curves.get(model) else [] } else { [] }
  Facts {
    attempt,
    curve,
    schedule: @restrictions.get(attempt.connector.site) else Schedule.unrestricted(),
  }
}

pub spec fn Network.site_facts(self, site: Text) -> Site {
  Site { attempts: @facts_at(site, @tries()), budgets: @budgets.get(site) else [] }
}

pub spec fn Network.facts_at(self, site: Text, attempts: [Attempt]) -> [Facts] {
  attempts.filter(attempt => attempt.connector.site == site).map(attempt => @own_facts(attempt))
}

spec fn Network.is_divided_by(self, supplies: Map<Text, Circuits>) -> Bool {
  every site: Text {
    if supplies.get(site) is some(divided) {
      divided.divides(@site_facts(site))
    } else {
      not @budgets.has(site)
    }
  }
}

pub spec fn Network.judges_by_records(self, visit: Visit, criteria: Criteria) -> Bool {
  every tried in visit.tries { tried.follows(@facts(tried.attempt), @error_codes, criteria) }
}

// A visit with a failed try isn't smooth, and one with a completed charge isn't lost.
pub spec fn verdict_fits_tries(visit: Visit, criteria: Criteria) -> Bool {
  every tried in visit.tries {
    if criteria.is_completed(tried.attempt) {
      visit.verdict is not :failed(_)
    } else {
      visit.verdict is not :smooth
    }
  }
}

// Divides the budgets of each site that has any among all of that site's attempts.
fn Network.supplies(self, tries: [Attempt]) -> Map<Text, Circuits> {
  from self
  proved require identical(tries, @tries())
  claim @is_divided_by(result)

  wants = @wants(tries)
  var supplies = Map<Text, Circuits>()
  for site, rows in @budgets {
    invariant every name, divided in supplies { divided.divides(@site_facts(name)) }
    invariant every name, _ in @budgets { _rest.has(name) or supplies.has(name) }

    supplies[site] = Circuits(wants.get(site) else [], rows, proof_only(@site_facts(site)))
  }

  supplies
}

fn Network.wants(self, tries: [Attempt]) -> Map<Text, List<Want>> {
  claim every site, _ in @budgets { @are_wants(result.get(site) else [], site, tries) }

  var wants = Map<Text, List<Want>>()
  for index, attempt in tries {
    invariant every site, _ in @budgets {
      @are_wants(wants.get(site) else [], site, tries[..index])
    }

    name = attempt.connector.site
    proof others_want_nothing(self, tries, index)
    if not @budgets.has(name) { continue }

    added = @timeline(attempt).wants(attempt.connector)
    proof wants_are_added(self, wants.get(name) else [], added, tries, index)
    wants.get_or_insert(name, []).append(added)
  }

  wants
}

fn Network.judge(
  self,
  related: [Attempt],
  supplies: Map<Text, Circuits>,
  criteria: Criteria,
) -> Visit {
  proved require @is_divided_by(supplies)
  claim identical(result.attempts(), related)
  claim result.has_right_verdict(criteria)
  claim @judges_by_records(result, criteria)

  // The claims above are the contract. The proof of `visits` needs these two as well.
  claim verdict_fits_tries(result, criteria)
  claim (result.verdict is :failed(_)) == not visits.is_charged(related, criteria)

  Visit(related.map(attempt => @assess(attempt, supplies, criteria)), criteria)
}

fn Network.assess(
  self,
  attempt: Attempt,
  supplies: Map<Text, Circuits>,
  criteria: Criteria,
) -> Assessment {
  proved require @is_divided_by(supplies)
  claim result.attempt == attempt and result.follows(@facts(attempt), @error_codes, criteria)
  claim result.faults.any(fault => fault.problem.is_fatal) == not criteria.is_completed(attempt)

  supply =
    supplies.get(attempt.connector.site)?.supply_of(attempt.connector.name) else Supply.unshared()
  site: ProofOnly<Site> = proof_only(@site_facts(attempt.connector.site))
  assessment.assess(attempt, @timeline(attempt, supply, site), @error_codes, criteria, supply)
}

fn Network.timeline(
  self,
  attempt: Attempt,
  supply: Supply = Supply.unshared(),
  site: ProofOnly<Site> = alone(),
) -> Timeline {
  proved require supply.divides(site, attempt.connector.name)
  claim identical(result.facts, Facts { ..@own_facts(attempt), site })

  curve = @curve_of(attempt) else []
  schedule = @restrictions.get(attempt.connector.site) else Schedule.unrestricted()
  Timeline(attempt, curve, schedule, supply, site)
}

fn Network.curve_of(self, attempt: Attempt) -> [vehicles.Step]? {
  (try @curves.get(try attempt.model))[..]
}
