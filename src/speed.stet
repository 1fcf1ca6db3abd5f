// Judges how fast a car charged, by comparing the energy that it got with what was possible.
part proofs/speed

import ./timeline { Stretch, over_time }
import ./units { Percent, Power }

pub type Speed =
  | full          // Fast enough for the connector.
  | car_limited   // Slower than that, but fast enough for the car.
  | grid_limited  // Too slow for the car, but fast enough for what the grid allowed.
  | slow

// At every moment, the car got the required share of what it asked for, or of what its model can
// take, or of all that the connector has.
pub spec fn at_cars_limit(charging: [Stretch], rated: Power, share: Percent) -> Bool {
  every stretch in charging {
    reaches(stretch.kw, stretch.requested_kw, share)
      or reaches(stretch.kw, stretch.model_limit, share)
      or reaches(stretch.kw, rated, share)
  }
}

spec fn reaches(kw: Power, limit: Power?, share: Percent) -> Bool {
  limit is some(most) and 100 * kw.units >= share * most.units
}

// Over the whole charge, the car got the required share of what some limit allowed.
pub spec fn gets_share(charging: [Stretch], allowed: fn(Stretch) -> Power, share: Percent) -> Bool {
  100 * over_time(charging, stretch => stretch.kw.units)
    >= share * over_time(charging, stretch => allowed(stretch).units)
}

// `share` is how much of the possible energy is enough. The car's limit is tried before the grid's,
// so a restriction that the car would never have felt does no harm.
pub fn judge(charging: [Stretch], rated: Power, share: Percent) -> Speed {
  claim (result is :full) == gets_share(charging, _ => rated, share)
  claim (result is :full | :car_limited)
    == gets_share(charging, stretch => car_allows(stretch, rated), share)
  claim (result is :grid_limited)
    == (not gets_share(charging, stretch => car_allows(stretch, rated), share)
      and gets_share(charging, stretch => all_allow(stretch, rated), share)
      and felt_grid(charging, rated, share))
  claim if at_cars_limit(charging, rated, share) { result is :full | :car_limited }
  claim if result is :slow {
    any stretch in charging {
      stretch.length > 0s and stretch.kw < all_allow(stretch, rated)
    }
  }

  // A limit is given as the reason only if it was below the connector's power at some point.
  claim if result is :car_limited {
    any stretch in charging { stretch.car_limit() is some(limit) and limit < rated }
  }

  claim if result is :grid_limited {
    any stretch in charging { stretch.grid_limit is some(limit) and limit < rated }
  }

  proof surplus_adds_up(charging, _ => rated, share)
  proof surplus_adds_up(charging, stretch => car_allows(stretch, rated), share)
  proof surplus_adds_up(charging, stretch => all_allow(stretch, rated), share)
  proof less_is_easier(charging, stretch => car_allows(stretch, rated), _ => rated, share)
  if charging.sum(stretch => surplus(stretch, rated, share)) >= 0 {
    :full
  } else if charging.sum(stretch => surplus(stretch, car_allows(stretch, rated), share)) >= 0 {
    :car_limited
  } else if charging.sum(stretch => surplus(stretch, all_allow(stretch, rated), share)) >= 0
      and felt_grid(charging, rated, share) {
    :grid_limited
  } else {
    :slow
  }
}

// For some time, a restriction was below what the car could take, and the car was kept to it or was
// slow under it. One that the car charged straight through at a good speed explains nothing.
pub fn felt_grid(charging: [Stretch], rated: Power, share: Percent) -> Bool {
  charging.any(stretch => {
    possible = car_allows(stretch, rated)
    stretch.length > 0s
      and stretch.grid_limit is some(limit)
      and limit < possible
      and (stretch.kw <= limit or 100 * stretch.kw.units < share * possible.units)
  })
}

pub fn car_allows(stretch: Stretch, rated: Power) -> Power {
  min(rated, stretch.car_limit() else rated)
}

pub fn all_allow(stretch: Stretch, rated: Power) -> Power {
  min(car_allows(stretch, rated), stretch.grid_limit else rated)
}

// The energy delivered beyond the required share, times 100. A shortfall is negative.
fn surplus(stretch: Stretch, possible: Power, share: Percent) -> i128 {
  i128(100 * stretch.kw.units - share * possible.units) * stretch.length.micros()
}
