// Judges how fast a car charged, by comparing the energy that it got with what was possible.
part proofs/speed

import ./timeline { Stretch, over_time }
import ./units { Energy, Percent, Power }

pub type Speed =
  | full          // Fast enough for the connector.
  | car_limited   // Slower than that, but fast enough for the car.
  | grid_limited  // Too slow for the car, but fast enough for what the grid allowed.
  | slow

// At every moment, the car got the required percentage of what it asked for, or of what its model
// can take, or of all that the connector has.
pub spec fn at_cars_limit(charging: [Stretch], rated: Power, min_speed: Percent) -> Bool {
  every stretch in charging {
    reaches(stretch.kw, stretch.requested_kw, min_speed)
      or reaches(stretch.kw, stretch.model_limit, min_speed)
      or reaches(stretch.kw, rated, min_speed)
  }
}

spec fn reaches(kw: Power, limit: Power?, min_speed: Percent) -> Bool {
  limit is some(most) and 100 * kw.units >= min_speed * most.units
}

// Over the whole charge, the car got the required percentage of what some limit allowed.
pub spec fn keeps_up_with(
  charging: [Stretch],
  allowed: fn(Stretch) -> Power,
  min_speed: Percent,
) -> Bool {
  100 * over_time(charging, stretch => stretch.kw.units)
    >= min_speed * over_time(charging, stretch => allowed(stretch).units)
}

// `min_speed` is how much of the possible energy is enough. The car's limit is tried before the
// grid's, so a restriction that the car would never have felt does no harm.
pub fn judge(charging: [Stretch], rated: Power, min_speed: Percent) -> Speed {
  claim (result is :full) == keeps_up_with(charging, _ => rated, min_speed)
  claim (result is :full | :car_limited)
    == keeps_up_with(charging, stretch => car_allows(stretch, rated), min_speed)
  claim (result is :grid_limited)
    == (not keeps_up_with(charging, stretch => car_allows(stretch, rated), min_speed)
      and keeps_up_with(
        charging,
        stretch => felt_limits_allow(stretch, charging, rated, min_speed),
        min_speed,
      ))
  claim if at_cars_limit(charging, rated, min_speed) { result is :full | :car_limited }
  claim if result is :slow {
    any stretch in charging {
      stretch.length > 0s and stretch.kw < all_allow(stretch, rated)
    }
  }

  // A limit is given as the reason only if it was below the connector's power at some point.
  claim if result is :car_limited {
    any stretch in charging { stretch.car_limit() is some(limit) and limit < rated }
  }

  claim if result is :grid_limited {
    any stretch in charging { stretch.grid_limit is some(limit) and limit < rated }
  }

  proof less_is_easier(charging, stretch => car_allows(stretch, rated), _ => rated, min_speed)
  proof surplus_adds_up(charging, stretch => car_allows(stretch, rated), min_speed)
  delivered = energy_at(charging, stretch => stretch.kw)
  if is_fast_enough(delivered, energy_at(charging, _ => rated), min_speed) { return :full }

  at_car_limit = energy_at(charging, stretch => car_allows(stretch, rated))
  if is_fast_enough(delivered, at_car_limit, min_speed) { return :car_limited }

  proof slow_falls_short(charging, rated, min_speed)
  allowed = at_felt_limits(charging, rated, min_speed)
  if is_fast_enough(delivered, allowed, min_speed) { :grid_limited } else { :slow }
}

// The criterion for speed, wherever it's applied. It compares two energies, or two powers in watts.
pub fn is_fast_enough(got: i128, possible: i128, min_speed: Percent) -> Bool {
  100 * got >= min_speed * possible
}

// The energy that some power would deliver over the stretches.
pub fn energy_at(stretches: [Stretch], power: fn(Stretch) -> Power) -> Energy {
  claim result == over_time(stretches, stretch => power(stretch).units)

  stretches.sum(stretch => units.energy(power(stretch), stretch.length))
}

// The energy that the car's limit allowed, under the restrictions that it felt.
pub fn at_felt_limits(charging: [Stretch], rated: Power, min_speed: Percent) -> Energy {
  claim result
    == over_time(charging, stretch => felt_limits_allow(stretch, charging, rated, min_speed).units)

  restrictions = felt(:restriction, charging, rated, min_speed)
  energy_at(charging, stretch => allowed_under(restrictions, stretch, rated))
}

// The same, with the shares that it felt as further limits.
pub fn at_felt_shares(charging: [Stretch], rated: Power, min_speed: Percent) -> Energy {
  claim result
    == over_time(charging, stretch => felt_shares_allow(stretch, charging, rated, min_speed).units)

  restrictions = felt(:restriction, charging, rated, min_speed)
  shares = felt(:share, charging, rated, min_speed)
  energy_at(charging, stretch => shared_under(restrictions, shares, stretch, rated))
}

// The energy that the car is known to have wanted, and could have had. Without a request, that's
// just what it got: its model's curve is no proof of more, since its battery may have been cold.
pub fn shown_demand(charging: [Stretch], rated: Power, min_speed: Percent) -> Energy {
  claim result == over_time(charging, stretch => demand(stretch, charging, rated, min_speed).units)

  restrictions = felt(:restriction, charging, rated, min_speed)
  shares = felt(:share, charging, rated, min_speed)
  energy_at(charging, stretch => {
    if stretch.requested_kw is none {
      stretch.kw
    } else {
      shared_under(restrictions, shares, stretch, rated)
    }
  })
}

// The two kinds of limit that count only if the car felt them.
pub type Imposed = restriction | share

// The limits of one kind that the car felt. Each is named by the moment at which it began.
// This is inline so that the kind isn't tested again at every stretch.
pub inline fn felt(
  kind: Imposed,
  charging: [Stretch],
  rated: Power,
  min_speed: Percent,
) -> Set<Moment?> {
  claim every since: Moment? {
    result.has(since) == match kind {
      :restriction => is_restriction_felt(since, charging, rated, min_speed)
      :share => is_share_felt(since, charging, rated, min_speed)
    }
  }

  var found = Set<Moment?>()
  for stretch in charging {
    (limit, since) = match kind {
      :restriction => (stretch.grid_limit, stretch.grid_since)
      :share => (stretch.held_share, stretch.held_since)
    }

    if feels(stretch, limit, rated, min_speed) { found.add(since) }
  }

  found
}

// These two take the restrictions and the shares that were felt.
fn allowed_under(restrictions: Set<Moment?>, stretch: Stretch, rated: Power) -> Power {
  if restrictions.has(stretch.grid_since) {
    all_allow(stretch, rated)
  } else {
    car_allows(stretch, rated)
  }
}

fn shared_under(
  restrictions: Set<Moment?>,
  shares: Set<Moment?>,
  stretch: Stretch,
  rated: Power,
) -> Power {
  if stretch.held_share is some(most) and shares.has(stretch.held_since) { return most }
  allowed_under(restrictions, stretch, rated)
}

pub spec fn demand(
  stretch: Stretch,
  charging: [Stretch],
  rated: Power,
  min_speed: Percent,
) -> Power {
  if stretch.requested_kw is none {
    stretch.kw
  } else {
    felt_shares_allow(stretch, charging, rated, min_speed)
  }
}

// A held share is below the car's other limits, so it takes their place if the car felt it.
pub spec fn felt_shares_allow(
  stretch: Stretch,
  charging: [Stretch],
  rated: Power,
  min_speed: Percent,
) -> Power {
  if stretch.held_share is some(most)
      and is_share_felt(stretch.held_since, charging, rated, min_speed) {
    return most
  }

  felt_limits_allow(stretch, charging, rated, min_speed)
}

pub spec fn is_share_felt(
  since: Moment?,
  charging: [Stretch],
  rated: Power,
  min_speed: Percent,
) -> Bool {
  any stretch in charging {
    stretch.held_since == since and feels(stretch, stretch.held_share, rated, min_speed)
  }
}

// A restriction that the car charged straight through at a good speed explains nothing. One that it
// felt counts for all of its time, since meters lag.
pub spec fn felt_limits_allow(
  stretch: Stretch,
  charging: [Stretch],
  rated: Power,
  min_speed: Percent,
) -> Power {
  if is_restriction_felt(stretch.grid_since, charging, rated, min_speed) {
    all_allow(stretch, rated)
  } else {
    car_allows(stretch, rated)
  }
}

pub spec fn is_restriction_felt(
  since: Moment?,
  charging: [Stretch],
  rated: Power,
  min_speed: Percent,
) -> Bool {
  any stretch in charging {
    stretch.grid_since == since and feels(stretch, stretch.grid_limit, rated, min_speed)
  }
}

// For some time, a restriction or a held share was below what the car could take, and the car was
// kept to it or was slow under it.
fn feels(stretch: Stretch, imposed: Power?, rated: Power, min_speed: Percent) -> Bool {
  possible = car_allows(stretch, rated)
  stretch.length > 0s
    and imposed is some(limit)
    and limit < possible
    and (stretch.kw <= limit or not is_fast_enough(stretch.kw.units, possible.units, min_speed))
}

pub fn car_allows(stretch: Stretch, rated: Power) -> Power {
  min(rated, stretch.car_limit() else rated)
}

pub fn all_allow(stretch: Stretch, rated: Power) -> Power {
  min(car_allows(stretch, rated), stretch.grid_limit else rated)
}
