// Why a timeline agrees with the records.
part of timeline

// Nothing changes between one start and the next.
proof fn stays_steady(facts: Facts, starts: [Moment], stretch: Stretch, index: Int, instant: Int) {
  require are_starts(starts, facts.attempt, facts.schedule)
  require 0 <= index < starts.size and stretch.shows(facts, starts[index].micros())
  require starts[index].micros() <= instant <= facts.ended()
  require index + 1 == starts.size or instant < starts[index + 1].micros()
  claim stretch.shows(facts, instant)
  decreases instant - starts[index].micros()

  if instant > starts[index].micros() {
    stays_steady(facts, starts, stretch, index, instant - 1)
    prove every start in starts { start.micros() != instant }
    prove every reading in facts.attempt.readings { reading.at.micros() != instant }
    prove facts.attempt.latest_reading(instant) == facts.attempt.latest_reading(instant - 1)
    prove facts.level(instant) == facts.level(instant - 1)
  }
}

// Every reading makes a start, so the level at a start is its reading's, or else the one before.
proof fn level_carries(facts: Facts, starts: [Moment], index: Int) {
  require are_starts(starts, facts.attempt, facts.schedule) and 0 <= index < starts.size
  claim facts.level(starts[index].micros())
    == (facts.attempt.latest_reading(starts[index].micros())?.battery_percent
      else level_before(facts, starts, index))

  spec start = starts[index]
  prove every reading in facts.attempt.readings {
    if reading.at < start { index > 0 and reading.at <= starts[index - 1] }
  }

  readings_rise(facts.attempt)
}

spec fn level_before(facts: Facts, starts: [Moment], index: Int) -> Percent? {
  facts.level((try starts.get(index - 1)).micros())
}

proof fn readings_rise(attempt: Attempt) {
  claim every j in 0..attempt.readings.size {
    every i in 0..j { attempt.readings[i].at < attempt.readings[j].at }
  }
}
