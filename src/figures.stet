// The numbers that a client is shown, in feet, knots and pascals.
import ./air_table { AirTable, Amount }
import ./leak_check { CheckSeconds }
import ./pressure { Hoses, Pascals }

// An altitude or an airspeed is none if it's off the table.
pub data Figures {
  altitude: Amount?,
  airspeed: Amount?,
  static: Pascals,
  pitot: Pascals,
  difference: Pascals,
}

pub fn Figures.of(hoses: Hoses, air: AirTable) -> Figures {
  claim result.static == hoses.static and result.pitot == hoses.pitot
  claim result.difference == hoses.pitot - hoses.static

  Figures {
    altitude: air.altitude.amount_at(hoses.static),
    airspeed: air.airspeed.amount_at(hoses.difference()),
    static: hoses.static,
    pitot: hoses.pitot,
    difference: hoses.difference(),
  }
}

// Whether this is the nearest thousandth to the change per minute. The figures are in thousandths.
spec fn is_rate(rate: Int, start: Int, end: Int, seconds: Int) -> Bool {
  2 * (rate * seconds - (end - start) * 60).abs() <= seconds
}

// An altitude or an airspeed has a rate just when it's on the table at both ends.
spec fn is_amount_rate(rate: Amount?, start: Amount?, end: Amount?, seconds: Int) -> Bool {
  if start is some(from) and end is some(to) {
    rate is some(known) and is_rate(known.units, from.units, to.units, seconds)
  } else {
    rate is none
  }
}

// Returns how much each figure changes in a minute, if it reaches `end` in that many seconds.
pub fn Figures.rates_to(self, end: Figures, seconds: CheckSeconds) -> Figures {
  claim is_amount_rate(result.altitude, @altitude, end.altitude, seconds)
  claim is_amount_rate(result.airspeed, @airspeed, end.airspeed, seconds)
  claim is_rate(result.static.units, @static.units, end.static.units, seconds)
  claim is_rate(result.pitot.units, @pitot.units, end.pitot.units, seconds)
  claim is_rate(result.difference.units, @difference.units, end.difference.units, seconds)

  Figures {
    altitude: amount_per_minute(@altitude, end.altitude, seconds),
    airspeed: amount_per_minute(@airspeed, end.airspeed, seconds),
    static: per_minute(end.static - @static, seconds),
    pitot: per_minute(end.pitot - @pitot, seconds),
    difference: per_minute(end.difference - @difference, seconds),
  }
}

fn amount_per_minute(start: Amount?, end: Amount?, seconds: CheckSeconds) -> Amount? {
  per_minute((try end) - (try start), seconds)
}

fn per_minute<D: Decimal>(change: D, seconds: CheckSeconds) -> D {
  change.mul_div(60, seconds, :half_even) else panic("no figure is that large")
}
