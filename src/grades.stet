// Grades a site by the percentage of its visits that it didn't spoil.
import ./criteria { Criteria, GradeFloors, Points, Score }
import ./faults { Fault }
import ./units { Percent }
import ./visits { Visit }

pub type Letter = a | b | c | d | e
pub data Grade { letter: Letter, score: Score }

// What to suppose about unexplained faults: at best none is the site's, and at worst all are.
pub type Outlook = at_best | at_worst

// Returns none if there are no visits to go by.
pub fn grade(visits: [Visit], outlook: Outlook, criteria: Criteria) -> Grade? {
  // This is the contract. The two claims after it follow from it, and are kept because they state
  // rules of README.md in its own words, without `cost`.
  claim is_grade(result, visits, outlook, criteria)

  // Only a visit with a fault that counts costs anything, and it never costs more than one visit.
  claim if result is some(given) {
    (given.score.units + 1) * visits.size
      > 10_000 * visits.count(visit => is_blameless(visit, outlook))
  }

  // A visit that the site lost costs all of one visit.
  claim if result is some(given) {
    given.score.units * visits.size <= 10_000 * visits.count(visit => not is_lost_by_site(visit))
  }

  if visits.is_empty() { return none }

  kept = visits.sum(visit => 100 - penalty(visit, outlook, criteria))

  // This rounds down, so that a site never reaches a grade by rounding.
  score: Score = Points.units(kept * 100 / visits.size)
  Grade { letter: letter_for(score, criteria.grades), score }
}

// The score is the percentage that the visits' costs leave, rounded down to a hundredth.
pub spec fn is_grade(given: Grade?, visits: [Visit], outlook: Outlook, criteria: Criteria) -> Bool {
  Grade { letter, score } = given else return visits.size == 0
  kept = 100 * visits.size - visits.sum(visit => cost(visit, outlook, criteria))
  score.units * visits.size <= 100 * kept < (score.units + 1) * visits.size
    and is_letter(letter, score, criteria.grades)
}

spec fn is_letter(letter: Letter, score: Score, floors: GradeFloors) -> Bool {
  match letter {
    :a => floors.a <= score
    :b => floors.b <= score < floors.a
    :c => floors.c <= score < floors.b
    :d => floors.d <= score < floors.c
    :e => score < floors.d
  }
}

// What a visit costs its site, as a percentage of one visit.
pub spec fn cost(visit: Visit, outlook: Outlook, criteria: Criteria) -> Int {
  if is_blameless(visit, outlook) { return 0 }
  if visit.verdict is :failed(fault)
      and (if fault.cause.party() is some(party) { party == :site } else { outlook == :at_worst }) {
    return 100
  }

  criteria.troubled_weight_percent
}

spec fn is_lost_by_site(visit: Visit) -> Bool {
  visit.verdict is :failed(fault) and fault.cause.party() == :site
}

pub spec fn is_blameless(visit: Visit, outlook: Outlook) -> Bool {
  every tried in visit.tries {
    every fault in tried.faults {
      if fault.cause.party() is some(party) { party != :site } else { outlook == :at_best }
    }
  }
}

// A visit that another party lost still counts as troubled if the site did something else wrong.
fn penalty(visit: Visit, outlook: Outlook, criteria: Criteria) -> Percent {
  claim result == cost(visit, outlook, criteria)

  if visit.verdict is :failed(fault) and counts(fault, outlook) { return 100 }
  if visit.has_fault(fault => counts(fault, outlook)) {
    criteria.troubled_weight_percent
  } else {
    0
  }
}

fn counts(fault: Fault, outlook: Outlook) -> Bool {
  fault.is_sites() or (outlook is :at_worst and fault.is_unexplained())
}

fn letter_for(score: Score, floors: GradeFloors) -> Letter {
  if score >= floors.a { return :a }
  if score >= floors.b { return :b }
  if score >= floors.c { return :c }
  if score >= floors.d { :d } else { :e }
}
