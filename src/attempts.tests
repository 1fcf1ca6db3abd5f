import ./samples { at, charge, dud }

test "each reading holds until the next, and the last until the end" {
  readings: List<Reading> = [Reading { at: at(6m), kw: 100 }, Reading { at: at(18m), kw: 50 }]
  expect Attempt { ..charge("a"), readings }.energy() == units.from_kwh(30)
}

test "an attempt without readings delivered nothing" { expect dud("a").energy() == 0 }

test "a reading below 0.05 kW delivers nothing" {
  expect charge("a", kw: each(0.001, 0.049)).energy() == 0
  expect charge("a", kw: 0.05).energy() == units.from_kwh(0.025)
}
