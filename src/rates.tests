import ./air_table
import ./examples { example_bench, example_table }
import ./leak { Leaks }
import ./pressure { Pascals }

fn counts_at(rate: ClientRate, scale: Scale, from: SignedPressure, to: SignedPressure) -> Int {
  share_at(rate, scale, from, to).part
}

test "a rate is in feet or knots at every height and speed, and is rounded up to a count" {
  air = example_table()
  expect counts_at(600, air.altitude, 101_325, 20_000) == 3609  // A foot is 3.6084 Pa here.
  expect counts_at(600, air.altitude, 101_325, 105_000) == 3716
  expect counts_at(600, air.altitude, 23_842.3, 20_000) == 1113
  expect counts_at(600, air.airspeed, 0, 30_000) == 1620
  expect counts_at(1, air.altitude, 11_597.2, 11_000) == 1  // This is 0.907 counts.

  // This is 262.2 counts, where a thousandth of a knot is 157.
  expect counts_at(1, air.airspeed, 28_394.567, 30_000) == 263
}

test "a tick can cross many rows" {
  air = example_table()
  expect counts_at(60_000, air.airspeed, 8.1, 30_000) == 1_802_650 - 8100  // from 5 kt to 105 kt
  expect counts_at(60_000, air.airspeed, 1802.65, 0) == 1_802_650 - 8100
}

test "the part of a move that's off the table is free" {
  scale = example_table().airspeed
  expect share_at(1, scale, -200, -1) == Share { part: 199_000, whole: 199_000 }
  expect counts_at(600, scale, -200, 100) == 200_000 + 1620
  expect counts_at(600, scale, 1.619, -200) == 1619 + 200_000
  expect counts_at(600, scale, 1.621, -200) == 1620
  expect counts_at(600, scale, 50_000, 0) == 3_351_000 + 209_260
}

test "the tighter rate sets the share" {
  air = example_table()
  from = Hoses { static: 101_325, pitot: 101_325 }
  to = Hoses { static: 101_144.58, pitot: 101_160.78 }  // 50 ft and 10 kt
  climb = Share { part: 3609, whole: 180_420 }
  expect ClientRates {}.share(air, from, to) == whole_way
  expect ClientRates { altitude: 600 }.share(air, from, to) == climb
  expect ClientRates { altitude: 600, airspeed: 600 }.share(air, from, to) == climb
  expect ClientRates { altitude: 600, airspeed: 60 }.share(air, from, to)
    == Share { part: 162, whole: 16_200 }
}

test "the widest table doesn't overflow" {
  rows = "altitude,-1000000,1000000\naltitude,1000000,-1000000\nairspeed,-1000000,-1000000\nairspeed,1000000,1000000"
  air = air_table.parse("quantity,value,pascals\n{rows}\n")
  from = Hoses { static: 0, pitot: 1_000_000 }
  to = Hoses { static: 1_000_000, pitot: 0 }
  expect ClientRates { altitude: 300_000, airspeed: 300_000 }.share(air, from, to)
    == Share { part: 500_000, whole: 2_000_000_000 }
}

// From 1 to 9,000,000, so that one row of a table can be far steeper than the next.
data Gap { digit: Int, zeros: Int } where 1 <= digit <= 9, 0 <= zeros <= 6

fn Gap.size(self) -> Int { @digit * 10.pow(@zeros) }

// A plain model of one quantity's rows, in thousandths of a foot or a knot, and in counts.
data Rows { amounts: List<Int>, counts: List<Int> }

fn Rows.from_gaps(gaps: [(Gap, Gap)], first_counts: Int, direction: Int) -> Rows {
  var rows = Rows { amounts: [0], counts: [first_counts] }
  for i, (amount, counts) in gaps {
    rows.amounts.push(rows.amounts[i] + amount.size())
    rows.counts.push(rows.counts[i] + direction * counts.size())
  }

  rows
}

fn Rows.csv(self, quantity: Str) -> Text {
  var lines = ""
  for i, amount in @amounts {
    lines.add("{quantity},{Amount.units(amount)},{Pascals.units(@counts[i])}\n")
  }

  lines
}

// Adds up the part of each row that lies between the two pressures.
fn Rows.distance(self, from: Int, to: Int) -> F64 {
  var total = 0.0
  for i in 1..@counts.size {
    low = min(@counts[i - 1], @counts[i])
    high = max(@counts[i - 1], @counts[i])
    overlap = min(high, max(from, to)) - max(low, min(from, to))
    if overlap > 0 {
      total += F64(overlap) / F64(high - low) * F64(@amounts[i] - @amounts[i - 1])
    }
  }

  total
}

// A place along the rows in percent, which may be off either end.
type Place = Int where -10 <= it <= 110

fn Rows.counts_at(self, place: Place) -> Int {
  @counts[0] + (@counts[@counts.size - 1] - @counts[0]) * place / 100
}

// A move of one quantity, with the rate that would take about so many ticks.
data Move { gaps: [(Gap, Gap); 6], from: Place, to: Place, ticks: u8 }

fn Move.rate(self, rows: Rows) -> ClientRate {
  distance = rows.distance(rows.counts_at(@from), rows.counts_at(@to))
  Amount.units(
    max((distance * 600.0 / F64(Int(@ticks) + 1)).to_int() else panic("it's small"), 540)
  )
}

// Whether the move keeps to the rate, apart from its last count.
fn Rows.keeps_to_client_rate(self, chosen: ClientRate?, from: Pascals, to: Pascals) -> Bool {
  rate = chosen else return true
  @distance(from.units, to.units - (to - from).units.sign()) * 600.0 <= F64(rate.units) * 1.000001
}

test "on any table, no tick outruns a rate, and a lone rate sets the time" (
  climb: Move,
  speed: Move,
) {
  heights = Rows.from_gaps(climb.gaps, 100_000_000, -1)
  speeds = Rows.from_gaps(speed.gaps, 0, 1)
  air = air_table.parse("quantity,value,pascals\n{heights.csv("altitude")}{speeds.csv("airspeed")}")
  rates = each(
    ClientRates { altitude: climb.rate(heights) },
    ClientRates { airspeed: speed.rate(speeds) },
    ClientRates { altitude: climb.rate(heights), airspeed: speed.rate(speeds) },
  )

  // This bench can cross a whole table in a tick or two.
  var bench = example_bench()
  bench.pump.static_rate = 1_000_000
  bench.pump.pitot_rate = 1_000_000
  bench.instrument.static_rate = 1_000_000
  bench.instrument.difference_rate = 1_000_000
  from = hoses_at(heights.counts_at(climb.from), speeds.counts_at(speed.from))
  to = hoses_at(heights.counts_at(climb.to), speeds.counts_at(speed.to))

  var hoses = from, ticks = 0
  while hoses != to {
    expect ramp.can_hold(bench, Leaks {}, hoses)
    next = ramp.step(bench, Leaks {}, hoses, to, rates.share(air, hoses, to))
    expect next != hoses
    expect heights.keeps_to_client_rate(rates.altitude, hoses.static, next.static)
    expect speeds.keeps_to_client_rate(rates.airspeed, hoses.difference(), next.difference())
    hoses = next
    ticks += 1
  }

  needed = match (rates.altitude, rates.airspeed) {
    (some(rate), none) => heights.distance(from.static.units, to.static.units) / F64(rate.units)
    (none, some(rate)) => {
      speeds.distance(from.difference().units, to.difference().units) / F64(rate.units)
    }
    else => return
  }

  expect F64(ticks) <= needed * 600.0 + 3.0
}

fn hoses_at(static: Int, difference: Int) -> Hoses {
  Hoses { static: Pascals.units(static), pitot: Pascals.units(static + difference) }
}
