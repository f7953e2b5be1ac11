import ./examples { table_file }

const header = "quantity,value,pascals\n"
const altitudes = "altitude,0,100000\naltitude,1000,96000\n"
const airspeeds = "airspeed,0,0\nairspeed,100,1600\n"

test "values between rows are interpolated in both directions" {
  air = parse("{header}{altitudes}{airspeeds}")
  expect air.altitude.pressure_for(250) == 99_000 and air.altitude.amount_at(99_000) == 250
  expect air.airspeed.pressure_for(12.5) == 200 and air.airspeed.amount_at(200) == 12.5
}

test "nothing is guessed beyond the table" {
  air = parse("{header}{altitudes}{airspeeds}")
  expect air.altitude.pressure_for(1000) == 96_000 and air.altitude.pressure_for(1000.001) is none
  expect air.airspeed.amount_at(0) == 0 and air.airspeed.amount_at(-0.001) is none
}

test "rows may come in any order" {
  shuffled = "airspeed,100,1600\naltitude,1000,96000\nairspeed,0,0\naltitude,0,100000\n"
  expect parse("{header}{shuffled}") == parse("{header}{altitudes}{airspeeds}")
}

test "a table that can't be read in both directions is refused" {
  expect parse("{header}{altitudes}airspeed,0,0") fails BadTable.too_few_rows(:airspeed)
  row = each(
    "altitude,1000,95000",
    "altitude,2000,96000",
    "altitude,2000,97000",
    "airspeed,100,1700",
    "airspeed,200,1600",
    "airspeed,200,1500",
  )
  expect parse("{header}{altitudes}{airspeeds}{row}") fails BadTable.wrong_trend(_, _, _)
}

test "the widest table doesn't overflow" {
  air = parse("{header}{airspeeds}altitude,-1000000,1000000\naltitude,1000000,-1000000")
  expect air.altitude.pressure_for(999_999.999) == -999_999.999
}

type Feet = Amount where -2000 <= it <= 60_000

test "an altitude in the standard atmosphere reads back within 0.002 ft" (feet: Feet) {
  scale = parse(table_file).altitude
  pressure = scale.pressure_for(feet) else panic("it's on the table")
  expect ((scale.amount_at(pressure) else panic("it's on the table")) - feet).abs() <= 0.002
}
