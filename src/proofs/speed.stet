// Why adding up surpluses compares the energy of the whole charge.
part of speed

proof fn surplus_adds_up(charging: [Stretch], allowed: fn(Stretch) -> Power, share: Percent) {
  claim charging.sum(stretch => surplus(stretch, allowed(stretch), share))
    == 100 * over_time(charging, stretch => stretch.kw.units)
      - share * over_time(charging, stretch => allowed(stretch).units)

  if charging.size > 0 {
    surplus_adds_up(charging[..charging.size - 1], allowed, share)
  }
}

proof fn less_is_easier(
  charging: [Stretch],
  lower: fn(Stretch) -> Power,
  higher: fn(Stretch) -> Power,
  share: Percent,
) {
  require every stretch in charging { lower(stretch) <= higher(stretch) }
  claim if gets_share(charging, higher, share) { gets_share(charging, lower, share) }
}

proof fn slow_falls_short(charging: [Stretch], rated: Power, share: Percent) {
  claim gets_share(charging, stretch => felt_limits_allow(stretch, charging, rated, share), share)
    or any stretch in charging {
      stretch.length > 0s and stretch.kw < all_allow(stretch, rated)
    }

  surplus_adds_up(charging, stretch => felt_limits_allow(stretch, charging, rated, share), share)
  prove every stretch in charging {
    if stretch.length == 0s or stretch.kw >= all_allow(stretch, rated) {
      surplus(stretch, felt_limits_allow(stretch, charging, rated, share), share) >= 0
    }
  }
}
