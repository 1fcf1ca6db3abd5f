// What the network records each time someone tries to charge.
import ./units { Energy, Percent, Power }

pub type Current = ac | dc

// A connector's name only has to be unique within its site.
pub data Connector { site: Text, name: Text, current: Current, rated_kw: Power }

// What ended an attempt. `driver` and `vehicle` are normal stops.
pub table Ending | is_normal: Bool {
  driver         | true
  vehicle        | true
  fault          | false
  unknown        | false
}

// A meter reading, which holds until the next one or the end of the attempt. Its battery level goes
// on holding through later readings that have none, but its request doesn't.
pub data Reading {
  at: Moment,
  kw: Power,
  battery_percent: Percent? = none,
  requested_kw: Power? = none,  // The most that the car said it would take.
}

// The power and the request that count. Use these for every purpose, and not `kw` and
// `requested_kw`, which are as the charger gave them.
pub fn Reading.power(self) -> Power { units.ignoring_standby(@kw) }
pub fn Reading.request(self) -> Power? { units.ignoring_standby(try @requested_kw) }

pub data Attempt {
  id: Text,
  connector: Connector,
  began: Moment,
  ended: Moment,
  ending: Ending,
  card: Text? = none,  // The charge card or account.
  car: Text? = none,   // The car's own id.
  model: Text? = none,
  error_codes: List<Text> = [],
  readings: List<Reading> = [],
} where began <= ended and are_in_order(readings, began, ended)

fn are_in_order(readings: [Reading], began: Moment, ended: Moment) -> Bool {
  readings.all(reading => began <= reading.at <= ended)
    and every i in 1..readings.size { readings[i - 1].at < readings[i].at }
}

pub fn Attempt.is_anonymous(self) -> Bool { @card is none and @car is none }

// `open` never got its stop message, and this one began on its connector while it seemed to last.
pub spec fn Attempt.cuts_short(self, open: Attempt) -> Bool {
  open.ending is :unknown
    and @connector.site == open.connector.site
    and @connector.name == open.connector.name
    and open.began < @began < open.ended
}

pub fn Attempt.energy(self) -> Energy {
  claim never panics
  claim result == @delivered()

  var total: Energy = 0
  for index, reading in @readings {
    invariant total
      == range_list(@began.micros(), @start_of(index)).sum(instant => @watts_at(instant))
    invariant 0 <= total <= 10_000_000 * (@start_of(index) - @began.micros())

    until = @readings.get(index + 1)?.at else @ended
    prove every instant in reading.at.micros()..until.micros() {
      @latest_reading(instant) == reading
    }

    proof sum_bounds(
      range_list(reading.at.micros(), until.micros()),
      instant => @watts_at(instant),
      reading.power().units,
      reading.power().units,
    )
    total += units.energy(reading.power(), until - reading.at)
  }

  total
}

// Claims describe an attempt one microsecond at a time, straight from its readings. An `instant` is
// a moment in microseconds, so watts that are added up over instants make microjoules.
pub spec fn Attempt.instants(self) -> [Int] { range_list(@began.micros(), @ended.micros()) }

pub spec fn Attempt.latest_reading(self, instant: Int) -> Reading? {
  @readings.last_where(reading => reading.at.micros() <= instant)
}

// A reading below 50 watts is a standby draw, and counts as 0.
pub spec fn Attempt.watts_at(self, instant: Int) -> Int {
  metered = @latest_reading(instant)?.kw.units else 0
  if metered < 50 { 0 } else { metered }
}

pub spec fn Attempt.delivered(self) -> Int { @instants().sum(instant => @watts_at(instant)) }

spec fn Attempt.start_of(self, index: Int) -> Int {
  (@readings.get(index)?.at else @ended).micros()
}
