// Judges how fast a car charged, by comparing the energy that it got with what was possible.
import ./timeline { Stretch }
import ./units { Percent, Power }

pub type Speed =
  | full          // Fast enough for the connector.
  | car_limited   // Slower than that, but fast enough for the car.
  | grid_limited  // Too slow for the car, but fast enough for what the grid allowed.
  | slow

// `share` is how much of the possible energy is enough. The car's limit is tried before the grid's,
// so a restriction that the car would never have felt does no harm.
pub fn judge(charging: [Stretch], rated: Power, share: Percent) -> Speed {
  if charging.sum(stretch => surplus(stretch, rated, share)) >= 0 {
    :full
  } else if charging.sum(stretch => surplus(stretch, car_allows(stretch, rated), share)) >= 0 {
    :car_limited
  } else if charging.sum(stretch => surplus(stretch, all_allow(stretch, rated), share)) >= 0 {
    :grid_limited
  } else {
    :slow
  }
}

fn car_allows(stretch: Stretch, rated: Power) -> Power {
  min(rated, stretch.car_limit() else rated)
}

fn all_allow(stretch: Stretch, rated: Power) -> Power {
  min(car_allows(stretch, rated), stretch.grid_limit else rated)
}

// The energy delivered beyond the required share, times 100. A shortfall is negative.
fn surplus(stretch: Stretch, possible: Power, share: Percent) -> i128 {
  i128(100 * stretch.kw.units - share * possible.units) * stretch.length.micros()
}
