// Pressures are exact. They're whole numbers of counts, and a count is a thousandth of a pascal.

pub type Pascals = Decimal(3)

// An absolute pressure. Ten atmospheres is several times what any air data instrument takes.
pub type Pressure = Pascals where 0 <= it <= 1_000_000

// The pitot pressure less the static pressure.
pub type Difference = Pascals where -1_000_000 <= it <= 1_000_000

// Either of those: the static pressure for an altitude, or the difference for an airspeed. Even a
// static pressure may be below zero, since a table can give one and the test set has to refuse it.
pub type SignedPressure = Pascals where -1_000_000 <= it <= 1_000_000

// The pressures in the two hoses.
pub data Hoses { static: Pressure, pitot: Pressure }

// This is what an airspeed indicator measures, and what can burst it.
pub fn Hoses.difference(self) -> Difference {
  claim result.units == @pitot.units - @static.units

  @pitot - @static
}
