// Judges a visit as its driver experienced it.
import ./assessment { Assessment }
import ./attempts { Attempt }
import ./criteria { Criteria }
import ./faults { Fault }
import ./units

// A bad visit holds the one fault that it's put down to.
pub type Verdict = smooth | troubled(Fault) | failed(Fault)

pub fn Verdict.word(self) -> Text {
  match self {
    :smooth => "smooth"
    :troubled(_) => "troubled"
    :failed(_) => "failed"
  }
}

pub fn Verdict.fault(self) -> Fault? {
  match self {
    :smooth => none
    :troubled(fault) | :failed(fault) => fault
  }
}

pub type Visit { pub readonly tries: List<Assessment>, pub readonly verdict: Verdict }
  where tries.size > 0
  claim (@verdict is :smooth) == @tries.all(tried => tried.faults.is_empty())
  claim if @verdict.fault() is some(main) { @tries.any(tried => tried.faults.has(main)) }

  // An unexplained failure never hides behind the fault of a party other than the site.
  claim if @verdict is :failed(main) and not (main.is_sites() or main.is_unexplained()) {
    every tried in @tries {
      every fault in tried.faults { not (fault.problem.is_fatal and fault.is_unexplained()) }
    }
  }

pub fn Visit.new(take tries: List<Assessment>, criteria: Criteria) -> Visit {
  require tries.size > 0
  claim result.tries == old tries
  claim (result.verdict is :failed(_)) == not got_a_charge(old tries, criteria)
  claim result.has_right_verdict(criteria)

  verdict = verdict_of(tries, criteria)
  Visit { tries, verdict }
}

// The verdict, and the fault that it's put down to, are exactly those that the rules below give.
pub spec fn Visit.has_right_verdict(self, criteria: Criteria) -> Bool {
  @verdict == verdict_for(@tries.flat_map(tried => tried.faults), is_charged(@attempts(), criteria))
}

// A visit fails unless it has a completed charge, or enough energy in all.
pub spec fn is_charged(attempts: [Attempt], criteria: Criteria) -> Bool {
  (any attempt in attempts { criteria.is_completed(attempt) })
    or attempts.sum(attempt => attempt.delivered()) >= criteria.enough_kwh.units * 3600 * 1_000_000
}

// It's put down to its last fault of the site's, or else its last unexplained one, or else its
// last.
spec fn verdict_for(faults: [Fault], has_charge: Bool) -> Verdict {
  candidates = if has_charge { faults } else { faults.filter(fault => fault.problem.is_fatal) }
  chosen = candidates.last_where(fault => fault.cause.party() == :site)
    else candidates.last_where(fault => fault.cause.party() is none)
    else candidates.last()
  main = chosen else return :smooth
  if has_charge { :troubled(main) } else { :failed(main) }
}

fn verdict_of(tries: [Assessment], criteria: Criteria) -> Verdict {
  claim result == verdict_for(tries.flat_map(tried => tried.faults), got_a_charge(tries, criteria))

  all_faults = tries.flat_map(tried => tried.faults)
  if got_a_charge(tries, criteria) { return :troubled(main_fault(all_faults) else return :smooth) }

  fatal = all_faults.filter(fault => fault.problem.is_fatal)
  :failed(main_fault(fatal) else panic("an attempt that wasn't completed has a fatal fault"))
}

fn got_a_charge(tries: [Assessment], criteria: Criteria) -> Bool {
  claim result == is_charged(tries.map(tried => tried.attempt), criteria)

  tries.any(tried => criteria.is_completed(tried.attempt))
    or tries.sum(tried => tried.attempt.energy()) >= units.from_kwh(criteria.enough_kwh)
}

// The site's own faults come first. Unexplained ones come next, since they may be the site's too,
// and mustn't hide behind another party's. Among equals, it's the last thing that went wrong.
fn main_fault(candidates: [Fault]) -> Fault? {
  candidates.last_where(fault => fault.is_sites())
    else candidates.last_where(fault => fault.is_unexplained())
    else candidates.last()
}

pub spec fn Visit.attempts(self) -> List<Attempt> { @tries.map(tried => tried.attempt) }

pub fn Visit.site(self) -> Str { @tries[0].attempt.connector.site }
pub fn Visit.began(self) -> Moment { @tries[0].attempt.began }
pub fn Visit.faults(self) -> List<Fault> { @tries.flat_map(tried => tried.faults) }

pub fn Visit.has_fault(self, matches: fn(Fault) -> Bool) -> Bool {
  @tries.any(tried => tried.faults.any(fault => matches(fault)))
}
