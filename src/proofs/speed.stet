// Why a charge that's fast enough at every moment is fast enough as a whole.
part of speed

// The energy delivered beyond the required percentage, times 100. A shortfall is negative.
spec fn surplus(stretch: Stretch, possible: Power, min_speed: Percent) -> Int {
  (100 * stretch.kw.units - min_speed * possible.units) * stretch.length.micros()
}

proof fn surplus_adds_up(charging: [Stretch], allowed: fn(Stretch) -> Power, min_speed: Percent) {
  claim charging.sum(stretch => surplus(stretch, allowed(stretch), min_speed))
    == 100 * over_time(charging, stretch => stretch.kw.units)
      - min_speed * over_time(charging, stretch => allowed(stretch).units)

  if charging.size > 0 {
    surplus_adds_up(charging[..charging.size - 1], allowed, min_speed)
  }
}

proof fn less_is_easier(
  charging: [Stretch],
  lower: fn(Stretch) -> Power,
  higher: fn(Stretch) -> Power,
  min_speed: Percent,
) {
  require every stretch in charging { lower(stretch) <= higher(stretch) }
  claim if keeps_up_with(charging, higher, min_speed) { keeps_up_with(charging, lower, min_speed) }
}

proof fn slow_falls_short(charging: [Stretch], rated: Power, min_speed: Percent) {
  claim keeps_up_with(
    charging,
    stretch => felt_limits_allow(stretch, charging, rated, min_speed),
    min_speed,
  )
    or any stretch in charging {
      stretch.length > 0s and stretch.kw < all_allow(stretch, rated)
    }

  surplus_adds_up(
    charging,
    stretch => felt_limits_allow(stretch, charging, rated, min_speed),
    min_speed,
  )
}
