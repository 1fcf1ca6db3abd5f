// How much power a model of car can take.
import ./attempts { Current }
import ./facts { as_counted }
import ./units { Percent, Power }

// One step of a model's charging curve, which holds until the next step for the same current.
pub data Step { current: Current, from_percent: Percent, max_kw: Power }

// The limit that counts, where `max_kw` is as it's written.
fn Step.power(self) -> Power { units.ignoring_standby(@max_kw) }

// Without a battery level, or below the first step, the limit is the curve's peak, since nothing
// shows that it was lower. Returns none if the curve has no step for the current.
pub fn limit(curve: [Step], current: Current, battery: Percent?) -> Power? {
  claim result == as_counted(step_in_force(curve, current, battery)?.max_kw)

  // No battery level lets a car take more than its curve's peak.
  claim if any step in curve { step.current == current } {
    result is some(most) and any step in curve { step.current == current and most <= step.max_kw }
  }

  steps = curve.filter(step => step.current == current)
  peak = steps.max_by(step => step.max_kw)?.power()
  level = battery else return peak
  reached = steps.filter(step => step.from_percent <= level)
  reached.max_by(step => step.from_percent)?.power() else peak
}

pub spec fn step_in_force(curve: [Step], current: Current, battery: Percent?) -> Step? {
  top_step(curve, current, battery) else top_step(curve, current, none)
}

// The highest step that the battery has reached, or the most powerful one if its level is unknown.
spec fn top_step(curve: [Step], current: Current, battery: Percent?) -> Step? {
  curve.first_where(step => {
    is_reached(step, current, battery) and every other in curve {
      if is_reached(other, current, battery) {
        if battery is none {
          other.max_kw <= step.max_kw
        } else {
          other.from_percent <= step.from_percent
        }
      }
    }
  })
}

spec fn is_reached(step: Step, current: Current, battery: Percent?) -> Bool {
  step.current == current and if battery is some(level) { step.from_percent <= level }
}

test "the limit follows the current and the battery level" {
  curve = [
    Step { current: :dc, from_percent: 80, max_kw: 30 },
    Step { current: :dc, from_percent: 5, max_kw: 120 },
    Step { current: :ac, from_percent: 0, max_kw: 11 },
  ]

  expect limit(curve, :dc, 79) == 120
  expect limit(curve, :dc, 80) == 30
  expect limit(curve, :dc, none) == 120
  expect limit(curve, :dc, 4) == 120
  expect limit(curve, :ac, 90) == 11
  expect limit(curve[..2], :ac, none) is none
}

test "a step below 0.05 kW counts as 0, even if it's the peak" {
  (max_kw, counted) = each<(Power, Power)>((0.001, 0), (0.049, 0), (0.05, 0.05))
  expect limit([Step { current: :ac, from_percent: 50, max_kw }], :ac, each(none, 49, 50))
    == counted
}
