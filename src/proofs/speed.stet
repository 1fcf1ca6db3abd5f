// Why adding up surpluses compares the energy of the whole charge.
part of speed

proof fn surplus_adds_up(charging: [Stretch], allowed: fn(Stretch) -> Power, min_speed: Percent) {
  claim charging.sum(stretch => surplus(stretch, allowed(stretch), min_speed))
    == 100 * over_time(charging, stretch => stretch.kw.units)
      - min_speed * over_time(charging, stretch => allowed(stretch).units)

  if charging.size > 0 {
    surplus_adds_up(charging[..charging.size - 1], allowed, min_speed)
  }
}

proof fn less_is_easier(
  charging: [Stretch],
  lower: fn(Stretch) -> Power,
  higher: fn(Stretch) -> Power,
  min_speed: Percent,
) {
  require every stretch in charging { lower(stretch) <= higher(stretch) }
  claim if keeps_up_with(charging, higher, min_speed) { keeps_up_with(charging, lower, min_speed) }
}

proof fn slow_falls_short(charging: [Stretch], rated: Power, min_speed: Percent) {
  claim keeps_up_with(
    charging,
    stretch => felt_limits_allow(stretch, charging, rated, min_speed),
    min_speed,
  )
    or any stretch in charging {
      stretch.length > 0s and stretch.kw < all_allow(stretch, rated)
    }

  surplus_adds_up(
    charging,
    stretch => felt_limits_allow(stretch, charging, rated, min_speed),
    min_speed,
  )
  prove every stretch in charging {
    if stretch.length == 0s or stretch.kw >= all_allow(stretch, rated) {
      surplus(stretch, felt_limits_allow(stretch, charging, rated, min_speed), min_speed) >= 0
    }
  }
}
