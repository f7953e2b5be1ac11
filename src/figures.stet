// The numbers that a client is shown, in feet, knots and pascals.
import ./air_table { AirTable, Amount }
import ./leak_check { Length }
import ./pressure { Hoses, Pascals }

// An altitude or an airspeed is none if it's off the table.
pub data Figures {
  altitude: Amount?,
  airspeed: Amount?,
  static: Pascals,
  pitot: Pascals,
  difference: Pascals,
}

pub fn Figures.of(hoses: Hoses, air: AirTable) -> Figures {
  Figures {
    altitude: air.altitude.amount_at(hoses.static),
    airspeed: air.airspeed.amount_at(hoses.difference()),
    static: hoses.static,
    pitot: hoses.pitot,
    difference: hoses.difference(),
  }
}

// Returns how much each figure changes in a minute, if it reaches `end` in that many seconds.
pub fn Figures.rates_to(self, end: Figures, seconds: Length) -> Figures {
  Figures {
    altitude: amount_per_minute(@altitude, end.altitude, seconds),
    airspeed: amount_per_minute(@airspeed, end.airspeed, seconds),
    static: per_minute(end.static - @static, seconds),
    pitot: per_minute(end.pitot - @pitot, seconds),
    difference: per_minute(end.difference - @difference, seconds),
  }
}

fn amount_per_minute(start: Amount?, end: Amount?, seconds: Length) -> Amount? {
  per_minute((try end) - (try start), seconds)
}

fn per_minute<D: Decimal>(change: D, seconds: Length) -> D {
  change.mul_div(60, seconds, :half_even) else panic("no figure is that large")
}
