// The operator's table, which says what pressure stands for each altitude and each airspeed.
import csv
import ./curve { Curve, Fraction, Point, lies_between, stays_between }
import ./pressure { Pascals, SignedPressure }

// An altitude or an airspeed, or a minute's change in one. It's in feet or knots, except in a
// Command, where it's as the client typed it.
pub type Amount = Decimal(3)

type TableAmount = Amount where -1_000_000 <= it <= 1_000_000

// An altitude is a static pressure, and an airspeed is a difference between the hoses. The
// direction is the way that pressure goes as the quantity rises.
pub table Quantity | direction: Str {
  altitude         | "fall"
  airspeed         | "rise"
}

Quantity is csv.Csv

data Row { quantity: Quantity, value: TableAmount, pascals: SignedPressure }
Row is csv.Csv

// Converts one quantity to a pressure and back.
pub type Scale { to_pressure: Curve, to_amount: Curve } where to_amount.never_turns()
pub data AirTable { altitude: Scale, airspeed: Scale }

pub type BadTable =
  | no_last_newline
  | cell_runs_on(line: Int)
  | too_few_rows(Quantity)
  | wrong_direction(Quantity, from: Amount, to: Amount)

BadTable is Shown {
  fn text(self) -> LogLine {
    match self {
      :no_last_newline => {
        "its last line has no newline, so check that the file is whole, and then add one"
      }
      :cell_runs_on(line) => "a cell on line {line} runs over the line's end, so check its quotes"
      :too_few_rows(quantity) => "it needs at least two rows for {quantity.name}"
      :wrong_direction(quantity, from, to) => {
        "the pressure must {quantity.direction} as {quantity.name} rises, but doesn't from {from} to {to}"
      }
    }
  }
}

// Reads CSV with the columns `quantity`, `value` and `pascals`, whose rows may be in any order.
pub fn parse(text: Str) -> AirTable {
  check_lines(text)
  rows = csv.decode<Row>(text, ',')
  AirTable { altitude: scale_of(:altitude, rows), airspeed: scale_of(:airspeed, rows) }
}

// CSV allows a last line with no newline, which may have been cut short in a number. It also allows
// a quoted cell to run over several lines, which hides any rows among them.
fn check_lines(text: Str) {
  if not text.is_empty() and not text.ends_with("\n") { fail BadTable.no_last_newline }
  for i, line in text.lines() {
    if line.count(`"`) % 2 == 0 { continue }

    // A quote with no partner has either opened a cell, or is out of place.
    _ = csv.rows(line, ',') catch e {
      if e.kind is :unclosed_quote { fail BadTable.cell_runs_on(line: i + 1) }
      fail csv.ParseError { line: i + 1, kind: e.kind }
    }
  }
}

pub fn AirTable.of_quantity(self, quantity: Quantity) -> read Scale {
  match quantity {
    :altitude => @altitude
    :airspeed => @airspeed
  }
}

fn scale_of(quantity: Quantity, all_rows: [Row]) -> Scale {
  rows = all_rows.filter(row => row.quantity == quantity).sorted_by(row => row.value)
  if rows.size < 2 { fail BadTable.too_few_rows(quantity) }
  for i in 1..rows.size {
    if not follows(rows[i - 1], rows[i]) {
      fail BadTable.wrong_direction(quantity, from: rows[i - 1].value, to: rows[i].value)
    }
  }

  points = rows.map(row => Point { x: row.value.units, y: row.pascals.units })
  mirrored = points.map(point => Point { x: point.y, y: point.x }).sorted_by(point => point.x)
  Scale {
    to_pressure: Curve.through(points) else panic("no value is repeated"),
    to_amount: Curve.through(mirrored) else panic("no pressure is repeated"),
  }
}

// The table is read in both directions, so neither a value nor a pressure may repeat.
fn follows(lower: Row, higher: Row) -> Bool {
  lower.value < higher.value and match lower.quantity {
    :altitude => higher.pascals < lower.pascals
    :airspeed => higher.pascals > lower.pascals
  }
}

// Returns none if the amount is off the table.
pub fn Scale.pressure_for(self, amount: Amount) -> SignedPressure? {
  Pascals.units(try @to_pressure.y_at(amount.units))
}

// Returns none if the pressure is off the table.
pub fn Scale.amount_at(self, pressure: Pascals) -> Amount? {
  Amount.units(try @to_amount.y_at(pressure.units))
}

// In thousandths of a foot or a knot, and unrounded. Off the table, it's that of the nearer end.
pub fn Scale.exact_amount_at(self, counts: Int) -> Fraction { @to_amount.exact_y_at(counts) }

// A pressure between two others stands for an amount between theirs.
pub proof fn amount_is_between(scale: Scale, a: Int, b: Int, c: Int) {
  require a <= b <= c or c <= b <= a

  claim lies_between(scale.exact_amount_at(a), scale.exact_amount_at(b), scale.exact_amount_at(c))

  stays_between(scale.to_amount, a, b, c)
}
