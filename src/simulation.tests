import ./examples { example_bench, example_table }

fn simulation_from(started: MonotonicTime) -> Simulation {
  Simulation.new(TestSet.new(example_bench()), Frozen.of(example_table()), started)
}

test "ticks keep to the time since the start, however unevenly they're run" (gaps_ms: List<u16>) {
  started = Clock.monotonic()
  var simulation = simulation_from(started), elapsed_ms = 0
  simulation.change(:other, set => set.aim(21_325, 0))  // This is 2000 ticks of 40 Pa.
  for gap_ms in gaps_ms {
    elapsed_ms += gap_ms
    now = started + Duration.from_ms(elapsed_ms)
    simulation.advance_to(now)
    expect simulation.set.hoses.static.units == 101_325_000 - 40_000 * min(elapsed_ms / 100, 2000)
    expect now < simulation.next_tick_at() <= now + 100ms
  }
}

test "stable readings are only kept for the waits that began before them" {
  started = Clock.monotonic()
  var simulation = simulation_from(started)
  simulation.change(:other, set => set.aim(101_300, 0))
  before = simulation.begin_wait()
  simulation.advance_to(started + 3s)
  stable = copy simulation.set
  simulation.change(:other, set => set.aim(21_325, 0))
  after = simulation.begin_wait()
  expect simulation.waits.progress(before) == :stable(stable)
  expect simulation.waits.progress(after) == :under_way
}
