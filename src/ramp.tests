import ./examples { example_bench }

fn ticks_to_arrive(bench: Bench, from: Hoses, to: Hoses, leaks: Leaks = Leaks {}) -> Int {
  var hoses = from, ticks = 0
  while hoses != to {
    expect can_hold(bench, leaks, hoses)
    hoses = step(bench, leaks, hoses, to)
    ticks += 1
  }

  ticks
}

test "the tightest of the four limits sets the pace" {
  var bench = example_bench()
  ground = bench.at_ground()
  climbed = Hoses { static: 97_325, pitot: 97_325 }
  expect ticks_to_arrive(bench, ground, climbed) == 100  // 4000 Pa at the instrument's 400 Pa/s
  expect ticks_to_arrive(bench, ground, Hoses { ..ground, pitot: 106_325 }) == 200

  bench.pump.static_rate = 200
  expect ticks_to_arrive(bench, ground, climbed) == 200
  bench.pump.pitot_rate = 100
  expect ticks_to_arrive(bench, climbed, ground) == 400
}

test "a fast static hose waits for a slow pitot hose" {
  var bench = example_bench()
  bench.pump.pitot_rate = 10
  expect step(bench, Leaks {}, bench.at_ground(), Hoses { static: 50_000, pitot: 50_000 })
    == Hoses { static: 101_324, pitot: 101_324 }
}

test "a ramp takes no longer than its slowest part needs" (from: Hoses, to: Hoses) {
  static_seconds = F64(to.static - from.static).abs() / 400.0
  difference_seconds = F64(to.difference() - from.difference()).abs() / 250.0
  expected = max(static_seconds, difference_seconds) * 10.0
  expect (F64(ticks_to_arrive(example_bench(), from, to)) - expected).abs() <= 1.0
}

test "each limit sets the pace of a fast bench too" {
  rate: BenchRate = each(2500, 40_000, 400_000)
  var bench = example_bench()
  bench.pump.static_rate = 1_000_000
  bench.pump.pitot_rate = 1_000_000
  bench.instrument.static_rate = 1_000_000
  bench.instrument.difference_rate = 1_000_000
  match each(0..4) {
    0 => bench.pump.static_rate = rate
    1 => bench.pump.pitot_rate = rate
    2 => bench.instrument.static_rate = rate
    else => bench.instrument.difference_rate = rate
  }

  // The static pressure falls 80,000 Pa and the pitot pressure doesn't move, or the other way
  // round.
  ground = bench.at_ground()
  to = if bench.pump.pitot_rate == rate {
    Hoses { ..ground, pitot: 21_325 }
  } else {
    Hoses { ..ground, static: 21_325 }
  }

  expect rate * ticks_to_arrive(bench, ground, to) == 800_000
}

type SomeRate = BenchRate where it >= 100

test "on any bench, a ramp takes as long as its tightest limit needs" (
  rates: [SomeRate; 4],
  from: Hoses,
  to: Hoses,
) {
  var bench = example_bench()
  bench.pump.static_rate = rates[0]
  bench.pump.pitot_rate = rates[1]
  bench.instrument.static_rate = rates[2]
  bench.instrument.difference_rate = rates[3]
  static = F64(to.static - from.static).abs()
  pitot = F64(to.pitot - from.pitot).abs()
  difference = F64((to.pitot - to.static) - (from.pitot - from.static)).abs()
  seconds = max(
    max(static / F64(rates[0]), pitot / F64(rates[1])),
    max(static / F64(rates[2]), difference / F64(rates[3])),
  )

  // A tick moves at least 10,000 counts, of which rounding may lose two.
  ticks = F64(ticks_to_arrive(bench, from, to))
  expect seconds * 10.0 - 0.001 <= ticks <= seconds * 10.0 * 1.0002 + 1.0
}

test "a leak slows the way out, and speeds the way back" {
  var bench = example_bench()
  bench.pump.static_rate = 100
  high = Hoses { static: 96_325, pitot: 96_325 }
  leaks = Leaks { static: 60 }  // At 5000 Pa from the ground, this is half of the pump's rate.
  expect ticks_to_arrive(bench, bench.at_ground(), high) == 500
  expect 690 <= ticks_to_arrive(bench, bench.at_ground(), high, leaks) <= 696  // 1000 ln 2
  expect 403 <= ticks_to_arrive(bench, high, bench.at_ground(), leaks) <= 409  // 1000 ln 1.5
}
