import ./budgets { Budget }
import ./grid { Restriction }
import ./samples { at, borrowed, charge, dud }

fn minutes(stretches: [Stretch]) -> List<Int> { stretches.map(stretch => stretch.length / 1m) }

test "a restriction splits a reading, and each part gets its limits" {
  schedule = Schedule([Restriction { from: at(10m), until: at(2h), max_kw: 20 }])
  curve = [vehicles.Step { current: :dc, from_percent: 0, max_kw: 50 }]
  expect Timeline(charge("a", kw: 20), curve, schedule).stretches == [
    Stretch { from: at(0m), length: 10m, kw: 20, model_limit: 50 },
    Stretch {
      from: at(10m),
      length: 20m,
      kw: 20,
      model_limit: 50,
      grid_limit: 20,
      grid_since: at(10m),
    },
  ]
}

fn stops_after_ten_minutes(requested_kw: Power?) -> Attempt {
  Attempt {
    ..charge("a"),
    readings: [Reading { at: at(1m), kw: 90 }, Reading { at: at(10m), kw: 0, requested_kw }],
  }
}

test "parking isn't charging, unless the car still asks for power" {
  parked = Timeline(stops_after_ten_minutes(each(none, 0)), [], Schedule([]))
  expect minutes(parked.waiting()) == [1]
  expect minutes(parked.charging()) == [9]
  expect minutes(Timeline(stops_after_ten_minutes(90), [], Schedule([])).charging()) == [9, 20]
}

test "an outage is charging time only if it cut the car off" {
  attempt = stops_after_ten_minutes(none)
  cut_off = Schedule([Restriction { from: at(10m), until: at(25m), max_kw: 0 }])
  later = Schedule([Restriction { from: at(20m), until: at(25m), max_kw: 0 }])
  expect minutes(Timeline(attempt, [], cut_off).charging()) == [9, 15]
  expect minutes(Timeline(attempt, [], later).charging()) == [9]
}

test "an attempt without power is all waiting" {
  timeline = Timeline(dud("a"), [], Schedule([]))
  expect minutes(timeline.waiting()) == [1]
  expect timeline.charging().is_empty()
}

// It takes power, asks for some without getting any, pauses, and then asks for less.
fn fickle() -> Attempt {
  Attempt {
    ..charge("a"),
    readings: [
      Reading { at: at(0m), kw: 30 },
      Reading { at: at(5m), kw: 0, requested_kw: 150 },
      Reading { at: at(10m), kw: 0 },
      Reading { at: at(15m), kw: 30 },
      Reading { at: at(20m), kw: 30, requested_kw: 30 },
    ],
  }
}

test "a car wants what its limits allow, while it takes or asks for power" {
  attempt = fickle()
  schedule = Schedule([Restriction { from: at(25m), until: at(2h), max_kw: 20 }])
  wants = Timeline(attempt, [], schedule).wants(attempt.connector)
  expect wants.map(want => (want.from, want.until, want.car.max_kw)) == [
    (at(0m), at(10m), 100),
    (at(15m), at(20m), 100),
    (at(20m), at(25m), 30),
    (at(25m), at(30m), 20),
  ]
}

test "a held share lasts while it stays at one power, whichever budget holds it" {
  attempt = fickle()
  rows = [
    Budget { name: "First", until: at(2m), max_kw: 30, party: :site },
    Budget { name: "Second", from: at(2m), max_kw: 30, party: :grid },
    Budget { name: "Dip", from: at(7m), until: at(8m), max_kw: 10, party: :grid },
  ]
  supply = Supply(Timeline(attempt, [], Schedule([])).wants(attempt.connector), borrowed(rows))
  stretches = Timeline(attempt, [], Schedule([]), supply).stretches
  expect stretches.map(stretch => (stretch.from, stretch.held_share, stretch.held_since)) == [
    (at(0m), 30, at(0m)),
    (at(2m), 30, at(0m)),
    (at(5m), 30, at(0m)),
    (at(7m), 10, at(7m)),
    (at(8m), 30, at(8m)),
    (at(10m), none, none),
    (at(15m), 30, at(15m)),
    (at(20m), none, none),
  ]
}
