// The operator's service criteria. Meeting a limit exactly always passes.
import json { Json }
import time
import ./attempts { Attempt }
import ./facts
import ./units { KilowattHours, Percent }

pub type Wait = time.Seconds where it >= 0s, "can't be negative"
pub type Charge = KilowattHours where it > 0
pub type Points = Decimal(2)
pub type Score = Points where 0 <= it <= 100

pub data Criteria is Json {
  // How soon after an attempt another by the same driver is part of the same visit.
  retry_window: Wait = 15m,
  // The same for a retry on one connector, when either try has no card and no car.
  anonymous_retry_window: Wait = 2m,
  // How long a driver may have to wait for power.
  max_start_wait: Wait = 1m,
  // How much of the possible energy has to be delivered while the car is charging.
  min_speed_percent: Percent = 80,
  // An attempt that delivers less than this isn't a charge.
  min_kwh: Charge = 0.5,
  // A visit that delivers this much isn't lost, even if no attempt ended normally.
  enough_kwh: Charge = 20,
  // What a troubled visit costs the site, as a percentage of what a failed one does.
  troubled_weight_percent: Percent = 50,
  grades: GradeFloors = GradeFloors {},
}

// The lowest score that earns each grade. Anything lower is an E.
pub data GradeFloors { a: Score = 98, b: Score = 95, c: Score = 90, d: Score = 80 }
  where a >= b >= c >= d, "a better grade can't need a lower score"

pub fn Criteria.is_completed(self, attempt: Attempt) -> Bool {
  claim result
    == (attempt.ending is :driver | :vehicle and facts.is_enough(attempt.delivered(), self))

  attempt.ending.is_normal and attempt.energy() >= units.from_kwh(@min_kwh)
}
