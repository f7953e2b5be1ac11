// The test set on a clock. Ticks are counted from the start, so a late one never delays the rest.
import ./test_set { TestSet }
import ./tick

pub type Simulation {
  pub set: TestSet,
  started: MonotonicTime,
  pub readonly ticks: Int = 0,  // how many have run
}
  claim every method { @started == old @started }

pub fn Simulation.new(set: TestSet, now: MonotonicTime) -> Simulation {
  claim result.set == set and result.started == now and result.ticks == 0

  Simulation { set, started: now }
}

pub fn Simulation.is_behind(self, now: MonotonicTime) -> Bool {
  claim result == (@ticks < (now - @started).micros() / 100_000)

  @ticks < (now - @started) / tick.length
}

pub fn Simulation.next_tick_at(self) -> MonotonicTime { @started + tick.length * (@ticks + 1) }

// Runs every tick that's due, however many were missed.
pub fn Simulation.advance_to(edit self, now: MonotonicTime) {
  // The test set has then had one tick for each 100 ms since the start, and no more.
  claim @ticks == max(old @ticks, (now - @started).micros() / 100_000)
  claim TestSet.tick.calls.size == @ticks - old @ticks
  claim @set.target == old @set.target and @set.leaks == old @set.leaks

  while @is_behind(now) {
    @set.tick()
    @ticks += 1
  }
}
