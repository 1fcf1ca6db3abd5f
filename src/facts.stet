// What the records say about one attempt, a microsecond at a time. Only claims use this. It's
// written from README.md's rules and shares no working with the timeline, so that it can judge it.
import ./attempts { Attempt }
import ./grid { Schedule }
import ./units { Percent, Power }
import ./vehicles { Step }

pub spec data Facts { attempt: Attempt, curve: List<Step>, schedule: Schedule }

pub spec fn Facts.began(self) -> Int { @attempt.began.micros() }
pub spec fn Facts.ended(self) -> Int { @attempt.ended.micros() }
pub spec fn Facts.watts(self, instant: Int) -> Int { @attempt.watts_at(instant) }

// A request lasts only as long as its reading.
pub spec fn Facts.request(self, instant: Int) -> Power? {
  @attempt.latest_reading(instant)?.requested_kw
}

// A battery level lasts until the next one that's reported.
pub spec fn Facts.level(self, instant: Int) -> Percent? {
  @attempt.readings.last_where(reading => {
    reading.at.micros() <= instant and reading.battery_percent is not none
  })?.battery_percent
}

pub spec fn Facts.model_limit(self, instant: Int) -> Power? {
  vehicles.step_in_force(@curve, @attempt.connector.current, @level(instant))?.max_kw
}

pub spec fn Facts.grid_limit(self, instant: Int) -> Power? { @schedule.limit_in_force(instant) }
pub spec fn Facts.is_grid_off(self, instant: Int) -> Bool { @grid_limit(instant) == 0 }

// No power has flowed yet.
pub spec fn Facts.is_waiting(self, instant: Int) -> Bool {
  every earlier in @began()..instant + 1 { @watts(earlier) == 0 }
}

// The car takes power, or asks for some.
pub spec fn Facts.is_active(self, instant: Int) -> Bool {
  @watts(instant) > 0 or (@request(instant) is some(asked) and asked > 0)
}

// Power has begun, and the car is active now or later, or else the grid has been off since it was.
// Any other time after the wait is parking.
pub spec fn Facts.is_charging(self, instant: Int) -> Bool {
  not @is_waiting(instant) and any active in @began()..@ended() + 1 {
    @is_active(active) and every since in active + 1..instant + 1 { @is_grid_off(since) }
  }
}
