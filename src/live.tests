// After a stall, a connection may run before the clock does. These tests have no clock task at all.
import sim
import ./examples { example_bench, example_table }

with Live = shared_state.new(
  Simulation.new(TestSet.new(example_bench()), Frozen.of(example_table()), Clock.monotonic())
)

test "a reading makes up the missed ticks first" {
  change(:other, set => set.aim(21_325, 0))
  sim.sleep(30_050ms)
  expect snapshot().hoses.static == 101_325 - 300 * 40
}

test "a change makes up the missed ticks first" {
  sim.sleep(30_050ms)
  change(:other, set => set.aim(21_325, 0))
  expect snapshot().hoses.static == 101_325

  sim.sleep(10s)
  change(:stop, set => set.hold())
  expect snapshot().target.static == 101_325 - 100 * 40
}

test "a change is still stored after a week up" {
  sim.sleep(24h * 7)
  change(:other, set => set.aim(21_325, 0))
  sim.sleep(10s)
  expect snapshot().hoses.static == 101_325 - 100 * 40
}
