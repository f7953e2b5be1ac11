// The rates of climb and acceleration that clients set, and how far they let a ramp go in a tick.
//
// The table is read unrounded here. A thousandth of a knot can be 200 counts, and a rate has to be
// kept to within two.
import ./air_table { AirTable, Amount, Scale }
import ./curve { Fraction }
import ./pressure { Difference, Hoses }
import ./ramp { Share, whole_way }
import ./tick

// Feet or knots per minute, in either direction.
pub type PerMinute = Amount where it > 0

// A rate that's none is `max`, which leaves the pace to the bench.
pub data Rates { altitude: PerMinute? = none, airspeed: PerMinute? = none }

// Returns how much of the way the tighter rate lets one tick go.
pub fn Rates.share(self, air: AirTable, from: Hoses, to: Hoses) -> Share {
  climb = share_at(@altitude, air.altitude, from.static, to.static)
  speed = share_at(@airspeed, air.airspeed, from.difference(), to.difference())
  if climb.part * speed.whole <= speed.part * climb.whole { climb } else { speed }
}

// Finds the fewest counts that use up a tick's worth of the rate. That's never 0, so no rate can
// stall a ramp.
fn share_at(limit: PerMinute?, scale: Scale, from: Difference, to: Difference) -> Share {
  rate = limit else return whole_way
  if from == to { return whole_way }

  left = (to - from).units
  start = scale.exact_amount_at(from.units)
  var too_few = 0, enough = left.abs()
  while enough - too_few > 1 {
    counts = (too_few + enough) / 2
    end = scale.exact_amount_at(from.units + left.sign() * counts)
    if uses_up(rate, start, end) { enough = counts } else { too_few = counts }
  }

  Share { part: enough, whole: left.abs() }
}

// Whether this change in one tick is as fast as the rate, or faster.
fn uses_up(rate: PerMinute, start: Fraction, end: Fraction) -> Bool {
  change = i128(end.numerator) * start.denominator - i128(start.numerator) * end.denominator
  change.abs() * 60 * tick.per_second >= i128(rate.units) * start.denominator * end.denominator
}
