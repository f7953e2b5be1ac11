import ./air_table
import ./examples { example_table }

fn counts_at(rate: PerMinute, scale: Scale, from: Difference, to: Difference) -> Int {
  share_at(rate, scale, from, to).part
}

test "a rate is in feet or knots at every height and speed, and is rounded up to a count" {
  air = example_table()
  expect counts_at(600, air.altitude, 101_325, 20_000) == 3609  // A foot is 3.6084 Pa here.
  expect counts_at(600, air.altitude, 101_325, 105_000) == 3716
  expect counts_at(600, air.altitude, 23_842.3, 20_000) == 1113
  expect counts_at(600, air.airspeed, 0, 30_000) == 1620
  expect counts_at(1, air.altitude, 11_597.2, 11_000) == 1  // This is 0.907 counts.

  // This is 262.2 counts, where a thousandth of a knot is 157.
  expect counts_at(1, air.airspeed, 28_394.567, 30_000) == 263
}

test "a tick can cross many rows" {
  air = example_table()
  expect counts_at(60_000, air.airspeed, 8.1, 30_000) == 1_802_650 - 8100  // from 5 kt to 105 kt
  expect counts_at(60_000, air.airspeed, 1802.65, 0) == 1_802_650 - 8100
}

test "the part of a move that's off the table is free" {
  scale = example_table().airspeed
  expect share_at(1, scale, -200, -1) == Share { part: 199_000, whole: 199_000 }
  expect counts_at(600, scale, -200, 100) == 200_000 + 1620
  expect counts_at(600, scale, 1.619, -200) == 1619 + 200_000
  expect counts_at(600, scale, 1.621, -200) == 1620
  expect counts_at(600, scale, 50_000, 0) == 3_351_000 + 209_260
}

test "the tighter rate sets the share" {
  air = example_table()
  from = Hoses { static: 101_325, pitot: 101_325 }
  to = Hoses { static: 101_144.58, pitot: 101_160.78 }  // 50 ft and 10 kt
  climb = Share { part: 3609, whole: 180_420 }
  expect Rates {}.share(air, from, to) == whole_way
  expect Rates { altitude: 600 }.share(air, from, to) == climb
  expect Rates { altitude: 600, airspeed: 600 }.share(air, from, to) == climb
  expect Rates { altitude: 600, airspeed: 60 }.share(air, from, to)
    == Share { part: 162, whole: 16_200 }
}

test "the widest table doesn't overflow" {
  rows = "altitude,-1000000,1000000\naltitude,1000000,-1000000\nairspeed,-1000000,-1000000\nairspeed,1000000,1000000"
  air = air_table.parse("quantity,value,pascals\n{rows}")
  from = Hoses { static: 0, pitot: 1_000_000 }
  to = Hoses { static: 1_000_000, pitot: 0 }
  expect Rates { altitude: 300_000, airspeed: 300_000 }.share(air, from, to)
    == Share { part: 500_000, whole: 2_000_000_000 }
}
