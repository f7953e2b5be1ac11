type SomeAmount = Amount where -1_000_000 <= it <= 1_000_000

// How many feet, knots or pascals each unit is, from its definition.
const sizes: List<(Text, F64)> = [
  ("ft", 1.0),
  ("m", 1.0 / 0.3048),
  ("kt", 1.0),
  ("km/h", 1.0 / 1.852),
  ("mph", 5280.0 * 0.3048 / 1852.0),
  ("Pa", 1.0),
  ("hPa", 100.0),
  ("inHg", 3386.389),
]

fn number_in(shown: Str, label: Str) -> F64 {
  shown.strip_suffix(label)?.to_float() else panic("{shown} isn't a number of {label}")
}

test "every unit converts by its definition, to the nearest last digit" (amount: SomeAmount) {
  expect sizes.size == Unit.all.size
  for (label, size) in sizes {
    unit = Unit.from_label(label) else panic("{label} isn't a unit")
    if unit.kind is :pressure {
      shown = unit.show_pressure(Pascals.units(amount.units))
      expect (number_in(shown, label) - F64(amount) / size).abs() <= 0.000501
    } else {
      expect (number_in(unit.show_amount(amount), label) - F64(amount) / size).abs() <= 0.050001
      typed = unit.to_table_amount(amount) else panic("{amount} {label} isn't too large")
      expect (F64(typed) - F64(amount) * size).abs() <= 0.000501
    }
  }
}
