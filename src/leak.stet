// Simulated leaks. A hose leaks toward ground pressure, and faster the further it is from there.
import json { Json }
import ./pressure { Pressure }
import ./tick

pub type Percent = Decimal(3)

// How much of the gap to ground pressure leaks away, in percent per minute. The largest closes the
// whole gap in a tick.
pub type Leak = Percent where 0 <= it <= 100 * 60 * tick.per_second

const whole_gap = 1000 * 100 * 60 * tick.per_second  // the largest leak, in Percent's units

pub data Leaks { static: Leak = 0, pitot: Leak = 0 }

pub Leaks is Json {
  static as "static_percent_per_min"
  pitot as "pitot_percent_per_min"
}

// The counts that a leak adds to a hose's pressure in one tick. It's rounded to the nearest, since
// always rounding down would make a leak check read low.
pub fn drift(leak: Leak, pressure: Pressure, ground: Pressure) -> Int {
  claim min(pressure, ground).units <= pressure.units + result <= max(pressure, ground).units

  // It's within half a count of that percentage of the gap, shared among a minute's 600 ticks.
  spec scale = 1000 * 100 * 600  // A Percent is kept in thousandths.
  claim 2 * (result * scale - (ground.units - pressure.units) * leak.units).abs() <= scale

  ((ground - pressure).units * leak.units + whole_gap / 2).floor_div(whole_gap)
}

// The drift falls as the pressure rises, and never by more than the pressure rose.
pub proof fn drift_is_gradual(leak: Leak, a: Pressure, b: Pressure, ground: Pressure) {
  spec fall = drift(leak, a, ground) - drift(leak, b, ground)
  spec rise = b.units - a.units
  claim 0 <= fall <= rise or rise <= fall <= 0
}

// 6% of 60,000 Pa is 3600 Pa in a minute, or 6 Pa in a tick.
expect drift(6, 40_000, 100_000) == 6000 and drift(6, 160_000, 100_000) == -6000
expect drift(0, 40_000, 100_000) == 0 and drift(6, 100_000, 100_000) == 0
expect drift(60_000, 40_000, 100_000) == 60_000_000
