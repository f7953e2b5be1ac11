import ./examples { table_file }

const header = "quantity,value,pascals\n"
const altitudes = "altitude,0,100000\naltitude,1000,96000\n"
const airspeeds = "airspeed,0,0\nairspeed,100,1600\n"

test "values between rows are interpolated in both directions" {
  air = parse("{header}{altitudes}{airspeeds}")
  expect air.altitude.pressure_for(250) == 99_000 and air.altitude.amount_at(99_000) == 250
  expect air.airspeed.pressure_for(12.5) == 200 and air.airspeed.amount_at(200) == 12.5
}

test "nothing is guessed beyond the table" {
  air = parse("{header}{altitudes}{airspeeds}")
  expect air.altitude.pressure_for(1000) == 96_000 and air.altitude.pressure_for(1000.001) is none
  expect air.airspeed.amount_at(0) == 0 and air.airspeed.amount_at(-0.001) is none
}

test "rows may come in any order" {
  shuffled = "airspeed,100,1600\naltitude,1000,96000\nairspeed,0,0\naltitude,0,100000\n"
  expect parse("{header}{shuffled}") == parse("{header}{altitudes}{airspeeds}")
}

test "a table that can't be read in both directions is refused" {
  expect parse("{header}{altitudes}airspeed,0,0\n") fails BadTable.too_few_rows(:airspeed)
  row = each(
    "altitude,1000,95000",
    "altitude,2000,96000",
    "altitude,2000,97000",
    "airspeed,100,1700",
    "airspeed,200,1600",
    "airspeed,200,1500",
  )
  expect parse("{header}{altitudes}{airspeeds}{row}\n") fails BadTable.wrong_direction(_, _, _)
}

test "the widest table doesn't overflow" {
  air = parse("{header}{airspeeds}altitude,-1000000,1000000\naltitude,1000000,-1000000\n")
  expect air.altitude.pressure_for(999_999.999) == -999_999.999
}

test "wherever a table is cut short, it's refused or gives the whole table's pressures" {
  rows = "{header}{airspeeds}{altitudes}altitude,2000,92000.5\nairspeed,101,16325\n"
  text = rows.replace("\n", each("\n", "\r\n"))
  whole = parse(text)
  for size in 0..text.size {
    cut = parse(text[..size]) catch _ { continue }
    for quantity in Quantity.all {
      for amount in [Amount.units(100_500), 101, 200, 1500, 2000] {
        pressure = cut.of_quantity(quantity).pressure_for(amount)
        expect pressure is none or pressure == whole.of_quantity(quantity).pressure_for(amount)
      }
    }
  }
}

// What someone might type in a column of notes.
table Note  | cell: Str       | fault: Fault? {
  empty     | ""              | none
  plain     | "checked"       | none
  quoted    | `"a, 3"" hose"` | none
  ditto     | `"`             | :runs_on
  left_open | `"a 3"" hose`   | :runs_on
  two_lines | "\"a\nb\""      | :runs_on
  inches    | `3"`            | :stray_quote
}

type Fault = runs_on | stray_quote

test "whatever its notes are, a table keeps every row or is refused at the first bad one" (
  notes: List<Note>,
  has_crlf: Bool,
  are_notes_first: Bool,
) {
  var lines = "{header}{airspeeds}{altitudes}".lines().map(line => "{line}")
  for i in 2..notes.size { lines.push("altitude,{i * 1000},{96_000 - i * i}") }
  plain = parse("{lines.join("\n")}\n")

  // Lines go by their position here, so the first note heads the column.
  var text = ""
  for i, line in lines {
    note = (notes.get(i) else :empty).cell
    text.add(if are_notes_first { "{note},{line}\n" } else { "{line},{note}\n" })
  }

  if has_crlf { text = text.replace("\n", "\r\n") }
  first_bad = notes.find_where(note => note.fault is not none)
  air = parse(text) catch e {
    at = first_bad else panic("a good table was refused: {e}")
    expect "{e}".contains("line {at + 1}")
    if notes[at].fault == :runs_on { expect "{e}".contains("a cell on line {at + 1} runs over") }
    return
  }

  expect first_bad is none and air == plain
}

type Feet = Amount where -2000 <= it <= 60_000

test "an altitude in the standard atmosphere reads back within 0.002 ft" (feet: Feet) {
  scale = parse(table_file).altitude
  pressure = scale.pressure_for(feet) else panic("it's on the table")
  expect ((scale.amount_at(pressure) else panic("it's on the table")) - feet).abs() <= 0.002
}
