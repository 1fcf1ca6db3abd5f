// Power and energy, kept exact so that no verdict depends on rounding.

pub type Kilowatts = Decimal(3)
pub type KilowattHours = Decimal(3)

// No charger comes near 10 MW, so a larger number is a mistake, such as watts given as kilowatts.
pub type Power = Kilowatts where 0 <= it <= 10_000

// Anything less is a charger's or a car's standby draw.
const least_power: Power = 0.05

// What a reading, a request or a curve's step counts as. Other limits are taken as written.
pub fn ignoring_standby(power: Power) -> Power {
  if power < least_power { 0 } else { power }
}

pub type Percent = Int where 0 <= it <= 100

// In microjoules, which are watts times microseconds.
pub type Energy = i128

const microjoules_per_watt_hour = 3_600_000_000

pub fn energy(power: Power, length: Duration) -> Energy { i128(power.units) * length.micros() }

pub fn from_kwh(amount: KilowattHours) -> Energy { i128(amount.units) * microjoules_per_watt_hour }

// Rounds down, so that an amount just short of a threshold is never shown as reaching it.
pub fn to_kwh(amount: Energy) -> KilowattHours {
  KilowattHours.units(Int(amount / microjoules_per_watt_hour))
}

expect energy(50, 30m) == from_kwh(25)
expect to_kwh(energy(11, 1m)) == 0.183
