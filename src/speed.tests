import ./samples { at }

fn steady(kw: Power, car: Power? = none, grid: Power? = none) -> Speed {
  judge([Stretch { from: at(0m), length: 30m, kw, model_limit: car, grid_limit: grid }], 100, 80)
}

test "each limit explains speeds down to the required percentage, and no further" {
  expect steady(80) == :full
  expect steady(79.999) == :slow
  expect steady(40, car: 50) == :car_limited
  expect steady(39.999, car: 50) == :slow
  expect steady(16, car: 50, grid: 20) == :grid_limited
  expect steady(15.999, car: 50, grid: 20) == :slow
}

test "a restriction that the car wouldn't feel isn't blamed" {
  expect steady(50, car: 50, grid: each(50, 60)) == :car_limited
}

test "a car that could take more than the connector gives is charged at full speed" {
  expect steady(100, car: 250) == :full
}

test "the lower of the car's two limits applies" {
  expect judge(
    [Stretch { from: at(0m), length: 1m, kw: 30, requested_kw: 30, model_limit: 90 }],
    100,
    80,
  ) == :car_limited
  expect judge(
    [Stretch { from: at(0m), length: 1m, kw: 30, requested_kw: 90, model_limit: 30 }],
    100,
    80,
  ) == :car_limited
}

test "a short restriction doesn't excuse a long slow charge" {
  stretches = [
    Stretch { from: at(0m), length: 2m, kw: 20, grid_limit: 20 },
    Stretch { from: at(2m), length: 28m, kw: 20 },
  ]
  expect judge(stretches, 100, 80) == :slow
}

test "a short dip doesn't spoil a long fast charge" {
  expect judge(
    [Stretch { from: at(0m), length: 2m, kw: 5 }, Stretch { from: at(2m), length: 28m, kw: 95 }],
    100,
    80,
  ) == :full
}
