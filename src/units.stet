// Display units. They only change how numbers are typed and shown, since the test set keeps its
// targets and limits as pressures, and its rates in feet or knots per minute.
import ./air_table { Amount, Quantity }
import ./pressure { Pascals }

type Kind = altitude | airspeed | pressure

// A unit is `numerator / denominator` feet, knots or pascals.
pub table Unit        | label: Str | kind: Kind | numerator: Int | denominator: Int {
  feet                | "ft"       | :altitude  | 1              | 1
  meters              | "m"        | :altitude  | 10_000         | 3048
  knots               | "kt"       | :airspeed  | 1              | 1
  kilometers_per_hour | "km/h"     | :airspeed  | 1000           | 1852
  miles_per_hour      | "mph"      | :airspeed  | 1_609_344      | 1_852_000
  pascals             | "Pa"       | :pressure  | 1              | 1
  hectopascals        | "hPa"      | :pressure  | 100            | 1
  inches_of_mercury   | "inHg"     | :pressure  | 3_386_389      | 1000
}

pub fn Unit.from_label(label: Str) -> Unit? {
  for unit in Unit.all {
    if unit.label.equals_no_case_ascii(label) { return unit }
  }

  none
}

// Converts what a client typed to feet or knots. Returns none if that's too large to hold.
pub fn Unit.to_table_amount(self, typed: Amount) -> Amount? {
  typed.mul_div(@numerator, @denominator, :half_even)
}

type Tenths = Decimal(1)
type Thousandths = Decimal(3)

// Shows feet or knots in this unit.
pub fn Unit.show_amount(self, amount: Amount) -> Text { "{@convert<Tenths>(amount.units)}{@label}" }

// In pascals, this shows every count.
pub fn Unit.show_pressure(self, pressure: Pascals) -> Text {
  "{@convert<Thousandths>(pressure.units)}{@label}"
}

fn Unit.convert<D: Decimal>(self, thousandths: Int) -> D {
  D.from_ratio(thousandths * @denominator, 1000 * @numerator, :half_even)
    else panic("no figure is that large")
}

// The units that one connection has chosen.
pub type Units {
  pub readonly altitude: Unit = :feet,
  pub readonly airspeed: Unit = :knots,
  pub readonly pressure: Unit = :pascals,
}

pub fn Units.new() -> Units { Units {} }

pub fn Units.of_quantity(self, quantity: Quantity) -> Unit {
  match quantity {
    :altitude => @altitude
    :airspeed => @airspeed
  }
}

pub fn Units.choose(edit self, unit: Unit) {
  match unit.kind {
    :altitude => @altitude = unit
    :airspeed => @airspeed = unit
    :pressure => @pressure = unit
  }
}

expect Unit.meters.to_table_amount(3048) == 10_000
expect Unit.kilometers_per_hour.to_table_amount(185.2) == 100
expect Unit.miles_per_hour.to_table_amount(115.078) == 100
expect Unit.meters.to_table_amount(9e15) is none
expect Unit.miles_per_hour.show_amount(100) == "115.1mph"
expect Unit.feet.show_amount(-0.04) == "0.0ft"
expect Unit.inches_of_mercury.show_pressure(101_325) == "29.921inHg"

test "the fastest drift across the widest table can be shown" {
  unit = each(Unit.all)
  expect unit.show_amount(-120_000_000).ends_with(unit.label)
  expect unit.show_pressure(120_000_000).ends_with(unit.label)
}
