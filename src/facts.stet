// What the records say about one attempt, a microsecond at a time. Only claims use this. It's
// written from README.md's rules and shares no working with the timeline, so that it can judge it.
import ./attempts { Attempt }
import ./grid { Schedule }
import ./units { Percent, Power }
import ./vehicles { Step }

pub spec data Facts { attempt: Attempt, curve: List<Step>, schedule: Schedule }

pub spec fn Facts.began(self) -> Int { @attempt.began.micros() }
pub spec fn Facts.ended(self) -> Int { @attempt.ended.micros() }
pub spec fn Facts.watts(self, instant: Int) -> Int { @attempt.watts_at(instant) }

// A request lasts only as long as its reading.
pub spec fn Facts.request(self, instant: Int) -> Power? {
  @attempt.latest_reading(instant)?.requested_kw
}

// A battery level lasts until the next one that's reported.
pub spec fn Facts.level(self, instant: Int) -> Percent? {
  @attempt.readings.last_where(reading => {
    reading.at.micros() <= instant and reading.battery_percent is not none
  })?.battery_percent
}

pub spec fn Facts.model_limit(self, instant: Int) -> Power? {
  vehicles.step_in_force(@curve, @attempt.connector.current, @level(instant))?.max_kw
}

pub spec fn Facts.grid_limit(self, instant: Int) -> Power? { @schedule.limit_in_force(instant) }
