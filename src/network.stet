// The library's entry point: a network's records, and the verdicts on them.
import ./assessment { Assessment }
import ./attempts { Attempt }
import ./criteria { Criteria }
import ./faults { ErrorCode }
import ./grid { Schedule }
import ./joining
import ./timeline { Timeline }
import ./vehicles
import ./visits { Visit }

pub data Network {
  attempts: List<Attempt>,
  sites: List<Text> = [],
  error_codes: Map<Text, ErrorCode> = Map(),
  curves: Map<Text, List<vehicles.Step>> = Map(),  // By model.
  restrictions: Map<Text, Schedule> = Map(),       // By site.
}

// Returns the visits in the order they began.
pub fn Network.visits(self, criteria: Criteria) -> List<Visit> {
  // Every attempt is in exactly one visit, and nothing else is in any.
  claim every id: Text {
    result.sum(visit => visit.tries.count(tried => tried.attempt.id == id))
      == @attempts.count(attempt => attempt.id == id)
  }

  claim every visit in result { is_fair(visit, criteria) }

  joining.join(@attempts, criteria).map(related => @judge(related, criteria))
}

// A visit with a failed try isn't smooth, and one with a completed charge isn't lost.
spec fn is_fair(visit: Visit, criteria: Criteria) -> Bool {
  every tried in visit.tries {
    if criteria.is_completed(tried.attempt) {
      visit.verdict is not :failed(_)
    } else {
      visit.verdict is not :smooth
    }
  }
}

fn Network.judge(self, related: [Attempt], criteria: Criteria) -> Visit {
  claim every id: Text {
    result.tries.count(tried => tried.attempt.id == id) == joining.occurrences(related, id)
  }

  claim is_fair(result, criteria)

  Visit(related.map(attempt => @assess(attempt, criteria)), criteria)
}

fn Network.assess(self, attempt: Attempt, criteria: Criteria) -> Assessment {
  assessment.assess(attempt, @timeline(attempt), @error_codes, criteria)
}

fn Network.timeline(self, attempt: Attempt) -> Timeline {
  curve = @curve_of(attempt) else []
  Timeline(attempt, curve, @restrictions.get(attempt.connector.site) else Schedule([]))
}

fn Network.curve_of(self, attempt: Attempt) -> [vehicles.Step]? {
  (try @curves.get(try attempt.model))[..]
}
