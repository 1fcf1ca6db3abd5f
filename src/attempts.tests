import ./samples { at, charge, dud }

test "each reading holds until the next, and the last until the end" {
  readings: List<Reading> = [Reading { at: at(6m), kw: 100 }, Reading { at: at(18m), kw: 50 }]
  expect Attempt { ..charge("a"), readings }.energy() == units.from_kwh(30)
}

test "an attempt without readings delivered nothing" { expect dud("a").energy() == 0 }
