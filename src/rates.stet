// The rates of climb and acceleration that clients set, and how far they let a ramp go in a tick.
//
// The table is read unrounded here. A thousandth of a knot can be 200 counts, and a rate has to be
// kept to within two.
import ./air_table { AirTable, Amount, Scale, amount_is_between }
import ./curve { Fraction, lies_between }
import ./pressure { Hoses, SignedPressure }
import ./ramp { Share, has_used_share, is_on_the_way, is_within_share, whole_way }
import ./tick

// A rate that a client has set, in feet or knots per minute, and in either direction.
pub type ClientRate = Amount where it > 0

// A rate that's none is `max`, which leaves the pace to the bench.
pub data ClientRates { altitude: ClientRate? = none, airspeed: ClientRate? = none }

// Whether this change, in each of a minute's 600 ticks, would come to less than the rate.
spec fn is_under(rate: ClientRate, start: Fraction, end: Fraction) -> Bool {
  change = end.numerator * start.denominator - start.numerator * end.denominator
  600 * change.abs() < rate.units * start.denominator * end.denominator
}

// Whether a tick's move is slower than the rate, once its last count is left out for rounding.
spec fn keeps_to_client_rate(
  chosen: ClientRate?,
  scale: Scale,
  from: SignedPressure,
  to: SignedPressure,
) -> Bool {
  rate = chosen else return true
  short = to.units - (to.units - from.units).sign()
  is_under(rate, scale.exact_amount_at(from.units), scale.exact_amount_at(short))
}

// Whether a tick's move is at least as fast as the rate.
spec fn reaches_client_rate(
  chosen: ClientRate?,
  scale: Scale,
  from: SignedPressure,
  to: SignedPressure,
) -> Bool {
  rate = chosen else return false
  not is_under(rate, scale.exact_amount_at(from.units), scale.exact_amount_at(to.units))
}

pub spec fn keeps_to_both(rates: ClientRates, air: AirTable, from: Hoses, to: Hoses) -> Bool {
  keeps_to_client_rate(rates.altitude, air.altitude, from.static, to.static)
    and keeps_to_client_rate(rates.airspeed, air.airspeed, from.difference(), to.difference())
}

pub spec fn reaches_either(rates: ClientRates, air: AirTable, from: Hoses, to: Hoses) -> Bool {
  reaches_client_rate(rates.altitude, air.altitude, from.static, to.static)
    or reaches_client_rate(rates.airspeed, air.airspeed, from.difference(), to.difference())
}

// Returns how much of the way the tighter rate lets one tick go.
pub fn ClientRates.share(self, air: AirTable, from: Hoses, to: Hoses) -> Share {
  claim never panics
  claim if @altitude is none and @airspeed is none { result == whole_way }
  claim if from != to { not has_used_share(from, from, to, result) }
  claim every at: Hoses {
    if is_on_the_way(from, at, to) and is_within_share(from, at, to, result) {
      keeps_to_both(self, air, from, at)
        and if has_used_share(from, at, to, result) {
          at == to or reaches_either(self, air, from, at)
        }
    }
  }

  climb = share_at(@altitude, air.altitude, from.static, to.static)
  speed = share_at(@airspeed, air.airspeed, from.difference(), to.difference())
  if climb.part * speed.whole <= speed.part * climb.whole { climb } else { speed }
}

// Finds the fewest counts that use up a tick's worth of the rate. That's never 0, so no rate can
// stall a ramp.
fn share_at(chosen: ClientRate?, scale: Scale, from: SignedPressure, to: SignedPressure) -> Share {
  spec way = to.units - from.units
  claim never panics
  claim if chosen is none or from == to { result == whole_way } else { result.whole == way.abs() }
  claim every at: SignedPressure {
    gone = (at.units - from.units).abs()
    if (from <= at <= to or to <= at <= from) and gone * result.whole <= way.abs() * result.part {
      keeps_to_client_rate(chosen, scale, from, at)
        and if gone == result.part < result.whole { reaches_client_rate(chosen, scale, from, at) }
    }
  }

  rate = chosen else return whole_way
  if from == to { return whole_way }

  left = (to - from).units
  start = scale.exact_amount_at(from.units)
  var too_few = 0, enough = left.abs()
  while enough - too_few > 1 {
    invariant 0 <= too_few < enough <= left.abs()
    invariant is_under(rate, start, scale.exact_amount_at(from.units + left.sign() * too_few))
    invariant enough == left.abs()
      or not is_under(rate, start, scale.exact_amount_at(from.units + left.sign() * enough))

    counts = (too_few + enough) / 2
    end = scale.exact_amount_at(from.units + left.sign() * counts)
    if uses_up(rate, start, end) { enough = counts } else { too_few = counts }
  }

  spec furthest = from.units + left.sign() * too_few
  prove every at: SignedPressure {
    if (from <= at <= to or to <= at <= from) and (at.units - from.units).abs() <= enough {
      keeps_to_client_rate(chosen, scale, from, at)
    }
  } by {
    nearer_is_under(rate, scale, from.units, at.units - (at.units - from.units).sign(), furthest)
  }

  Share { part: enough, whole: left.abs() }
}

// Whether this change in one tick is as fast as the rate, or faster.
fn uses_up(rate: ClientRate, start: Fraction, end: Fraction) -> Bool {
  claim never panics
  claim result == not is_under(rate, start, end)

  change = i128(end.numerator) * start.denominator - i128(start.numerator) * end.denominator
  change.abs() * 60 * tick.per_second >= i128(rate.units) * start.denominator * end.denominator
}

// If a move is under the rate, then so is any part of it.
proof fn nearer_is_under(rate: ClientRate, scale: Scale, from: Int, at: Int, to: Int) {
  require from <= at <= to or to <= at <= from
  require is_under(rate, scale.exact_amount_at(from), scale.exact_amount_at(to))
  claim is_under(rate, scale.exact_amount_at(from), scale.exact_amount_at(at))

  amount_is_between(scale, from, at, to)
  between_is_under(
    rate,
    scale.exact_amount_at(from),
    scale.exact_amount_at(at),
    scale.exact_amount_at(to),
  )
}

proof fn between_is_under(rate: ClientRate, a: Fraction, b: Fraction, c: Fraction) {
  require lies_between(a, b, c), is_under(rate, a, c)
  claim is_under(rate, a, b)

  // This is what's given, over all three denominators.
  ac = c.numerator * a.denominator - a.numerator * c.denominator
  prove 600 * ac.abs() * b.denominator < rate.units * a.denominator * c.denominator * b.denominator
}
