// Records that say the same thing get the same answers. They may be *reworded* in two ways: by
// leaving out a battery level that only repeats the last one, and by writing 0 for a reading, a
// request or a curve's step that's below 0.05 kW. Nothing calls this: `stet prove` proves it of the
// calls that the command makes.
//
// An attempt also says the same as itself. So rules.stet borrows two of the lemmas:
// `tries_decide_visit` for attempts that were left open, and `same_problems` for budgets.
part proofs/equivalent_faults, proofs/equivalent_visits

import ./assessment { Assessment }
import ./attempts { Attempt, Current, Reading }
import ./blame
import ./closing
import ./criteria { Criteria }
import ./facts { Facts, Site, as_counted, cars_among }
import ./faults { Cause, ErrorCode, Holder, Problem }
import ./grades { Grade, Outlook }
import ./joining
import ./network { Network }
import ./periods { Period }
import ./sites { SiteReport }
import ./units { Percent, Power }
import ./vehicles { Step, step_in_force }
import ./visits { Visit }

// The two networks have the same visits, with the same energy, faults, causes and verdicts, and
// each site has the same grades for any period. The command refuses records in which two attempts
// have one id.
pub proof fn rewording_changes_nothing(
  original: Network,
  attempts: List<Attempt>,
  curves: Map<Text, List<Step>>,
  criteria: Criteria,
  period: Period,
) {
  spec reworded = Network { ..original, attempts, curves }

  require original.attempts.all_distinct(attempt => attempt.id)
  require attempts.size == original.attempts.size
  require every i, attempt in attempts { says_the_same(attempt, original.attempts[i]) }
  require curves_say_the_same(curves, original.curves)

  claim if reworded.visits(criteria) returns these {
    if original.visits(criteria) returns those {
      are_judged_alike(these, those)
        and if sites.report(reworded.sites, these, criteria, period) returns ours {
          if sites.report(original.sites, those, criteria, period) returns theirs {
            are_graded_alike(ours, theirs)
          }
        }
    }
  }

  if reworded.visits(criteria) returns these {
    if original.visits(criteria) returns those {
      same_tries(attempts, original.attempts)
      same_visits(these, those, reworded, original, criteria)
      if sites.report(reworded.sites, these, criteria, period) returns ours {
        if sites.report(original.sites, those, criteria, period) returns theirs {
          same_in_period(these, those, period)
          same_grades(ours, theirs, period.among(these), period.among(those), criteria)
        }
      }
    }
  }
}

spec fn are_judged_alike(these: [Visit], those: [Visit]) -> Bool {
  these.size == those.size and every i, visit in these { is_judged_alike(visit, those[i]) }
}

spec fn is_judged_alike(a: Visit, b: Visit) -> Bool {
  a.site() == b.site()
    and a.began() == b.began()
    and a.verdict == b.verdict
    and a.tries.size == b.tries.size
    and every i, tried in a.tries {
      tried.attempt.id == b.tries[i].attempt.id
        and tried.attempt.delivered() == b.tries[i].attempt.delivered()
        and tried.faults == b.tries[i].faults
        and tried.is_car_limited == b.tries[i].is_car_limited
    }
}

spec fn are_graded_alike(ours: [SiteReport], theirs: [SiteReport]) -> Bool {
  every a in ours {
    every b in theirs {
      if a.site == b.site { a.at_best == b.at_best and a.at_worst == b.at_worst }
    }
  }
}

// `reworded` is `original`, but some readings may leave out a level that repeats the last one
// reported, and some powers and requests that were below 0.05 kW may be 0.
spec fn says_the_same(reworded: Attempt, original: Attempt) -> Bool {
  (reworded.id, reworded.connector, reworded.began, reworded.ended, reworded.ending)
      == (original.id, original.connector, original.began, original.ended, original.ending)
    and (reworded.card, reworded.car, reworded.model, reworded.error_codes)
      == (original.card, original.car, original.model, original.error_codes)
    and readings_say_the_same(reworded.readings, original.readings)
}

spec fn readings_say_the_same(reworded: [Reading], original: [Reading]) -> Bool {
  reworded.size == original.size and every i, reading in original {
    other = reworded[i]
    other.at == reading.at
      and is_same_or_zeroed(other.kw, reading.kw)
      and is_same_or_zeroed(other.requested_kw, reading.requested_kw)
      and (other.battery_percent == reading.battery_percent
        or (other.battery_percent is none and reading.battery_percent == last_level(original[..i])))
  }
}

spec fn curves_say_the_same(
  reworded: Map<Text, List<Step>>,
  original: Map<Text, List<Step>>,
) -> Bool {
  every model: Text {
    steps_say_the_same(reworded.get(model) else [], original.get(model) else [])
  }
}

spec fn steps_say_the_same(reworded: [Step], original: [Step]) -> Bool {
  reworded.size == original.size and every i, step in original {
    other = reworded[i]
    other.current == step.current
      and other.from_percent == step.from_percent
      and is_same_or_zeroed(other.max_kw, step.max_kw)
  }
}

spec fn is_same_or_zeroed(reworded: Power?, original: Power?) -> Bool {
  reworded == original or (reworded == 0 and original is some(written) and written < 0.05)
}

spec fn last_level(readings: [Reading]) -> Percent? {
  readings.last_where(reading => reading.battery_percent is not none)?.battery_percent
}
