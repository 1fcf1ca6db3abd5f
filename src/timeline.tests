import ./grid { Restriction }
import ./samples { at, charge, dud }

fn minutes(stretches: [Stretch]) -> List<Int> { stretches.map(stretch => stretch.length / 1m) }

test "a restriction splits a reading, and each part gets its limits" {
  schedule = Schedule([Restriction { from: at(10m), until: at(2h), max_kw: 20 }])
  curve = [vehicles.Step { current: :dc, from_percent: 0, max_kw: 50 }]
  expect Timeline(charge("a", kw: 20), curve, schedule).stretches == [
    Stretch { from: at(0m), length: 10m, kw: 20, model_limit: 50 },
    Stretch {
      from: at(10m),
      length: 20m,
      kw: 20,
      model_limit: 50,
      grid_limit: 20,
      grid_since: at(10m),
    },
  ]
}

fn stops_after_ten_minutes(requested_kw: Power?) -> Attempt {
  Attempt {
    ..charge("a"),
    readings: [Reading { at: at(1m), kw: 90 }, Reading { at: at(10m), kw: 0, requested_kw }],
  }
}

test "parking isn't charging, unless the car still asks for power" {
  parked = Timeline(stops_after_ten_minutes(each(none, 0)), [], Schedule([]))
  expect minutes(parked.waiting()) == [1]
  expect minutes(parked.charging()) == [9]
  expect minutes(Timeline(stops_after_ten_minutes(90), [], Schedule([])).charging()) == [9, 20]
}

test "an outage is charging time only if it cut the car off" {
  attempt = stops_after_ten_minutes(none)
  cut_off = Schedule([Restriction { from: at(10m), until: at(25m), max_kw: 0 }])
  later = Schedule([Restriction { from: at(20m), until: at(25m), max_kw: 0 }])
  expect minutes(Timeline(attempt, [], cut_off).charging()) == [9, 15]
  expect minutes(Timeline(attempt, [], later).charging()) == [9]
}

test "an attempt without power is all waiting" {
  timeline = Timeline(dud("a"), [], Schedule([]))
  expect minutes(timeline.waiting()) == [1]
  expect timeline.charging().is_empty()
}
