// Lines up an attempt's readings with the limits of its car and of the grid.
import ./attempts { Attempt, Reading }
import ./grid { Schedule }
import ./units { Percent, Power }
import ./vehicles

pub type Length = Duration where it >= 0s

// A time in which neither the power nor a limit changes. A limit is none if we know of none.
pub data Stretch {
  length: Length,
  kw: Power,
  requested_kw: Power? = none,
  model_limit: Power? = none,
  grid_limit: Power? = none,
}

// The lower of what the car asked for and what its model can take.
pub fn Stretch.car_limit(self) -> Power? {
  requested = @requested_kw else return @model_limit
  min(requested, @model_limit else requested)
}

pub fn Stretch.is_grid_off(self) -> Bool { @grid_limit == 0 }
pub fn Stretch.is_car_paused(self) -> Bool { @car_limit() == 0 }

// Covers the whole attempt, in order. A change at its very end makes a stretch of no length.
pub type Timeline { pub readonly stretches: List<Stretch> }
  claim @stretches.size > 0

pub fn Timeline.new(attempt: Attempt, curve: [vehicles.Step], schedule: Schedule) -> Timeline {
  var starts = schedule.changes_in(attempt.began, attempt.ended)
  starts.push(attempt.began)
  for reading in attempt.readings { starts.push(reading.at) }
  starts.sort()
  starts.dedup()

  var stretches = List<Stretch>(), battery: Percent? = none
  for index, start in starts {
    reading = reading_at(attempt.readings, start)

    // Every reading starts a stretch, so this is the last level that was reported.
    battery = reading.battery_percent else battery
    stretches.push(Stretch {
      length: (starts.get(index + 1) else attempt.ended) - start,
      kw: reading.kw,
      requested_kw: reading.requested_kw,
      model_limit: vehicles.limit(curve, attempt.connector.current, battery),
      grid_limit: schedule.limit_at(start),
    })
  }

  Timeline { stretches }
}

// No power flows before the first reading.
fn reading_at(readings: [Reading], at: Moment) -> Reading {
  taken = readings.partition_point(reading => reading.at <= at)
  readings[..taken].last() else Reading { at, kw: 0 }
}

// The time before any power flowed, which is the whole attempt if none did.
pub fn Timeline.waiting(self) -> [Stretch] {
  @stretches[..@stretches.find_where(stretch => stretch.kw > 0) else @stretches.size]
}

// From the first power until the car last took or asked for any, or else sat through the grid
// outage that cut it off. After that the car is only parked, which mustn't look like slow charging.
pub fn Timeline.charging(self) -> [Stretch] {
  rest = @stretches[@waiting().size..]
  last = rest.find_last_where(is_active) else return rest
  var end = last + 1
  while end < rest.size and rest[end].is_grid_off() { end += 1 }
  rest[..end]
}

fn is_active(stretch: Stretch) -> Bool {
  stretch.kw > 0 or (stretch.requested_kw is some(requested) and requested > 0)
}

pub fn Timeline.ends_with_grid_off(self) -> Bool {
  @stretches.last() is some(last) and last.is_grid_off()
}

pub fn Timeline.is_grid_off_throughout(self) -> Bool {
  @stretches.all(stretch => stretch.is_grid_off())
}
