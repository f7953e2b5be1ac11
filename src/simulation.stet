// The test set on a clock. Ticks are counted from the start, so a late one never delays the rest.
import ./test_set { TestSet }
import ./tick

pub type Simulation {
  pub set: TestSet,
  started: MonotonicTime,
  pub readonly ticks: Int = 0,  // how many have run
  last_stable: StableMoment? = none,
}
  claim if @last_stable is some(moment) { moment.set.is_stable() and moment.ticks <= @ticks }
  claim every method { @started == old @started }

// The test set as it was just after a tick that left it stable.
data StableMoment { ticks: Int, set: TestSet }

pub fn Simulation.new(set: TestSet, now: MonotonicTime) -> Simulation {
  claim result.set == set and result.started == now and result.ticks == 0

  Simulation { set, started: now }
}

pub fn Simulation.is_behind(self, now: MonotonicTime) -> Bool {
  claim result == (@ticks < (now - @started).micros() / 100_000)

  @ticks < (now - @started) / tick.length
}

pub fn Simulation.next_tick_at(self) -> MonotonicTime { @started + tick.length * (@ticks + 1) }

// Runs every tick that's due, however many were missed.
pub fn Simulation.advance_to(edit self, now: MonotonicTime) {
  // The test set has then had one tick for each 100 ms since the start, and no more.
  claim @ticks == max(old @ticks, (now - @started).micros() / 100_000)
  claim TestSet.tick.calls.size == @ticks - old @ticks
  claim @set.target == old @set.target and @set.leaks == old @set.leaks

  // Stable readings are kept for those who wait, and so are the last ones until there are more.
  claim if @ticks > old @ticks and @set.is_stable() {
    @last_stable == StableMoment { ticks: @ticks, set: @set }
  } else {
    @last_stable == old @last_stable
  }

  if not @is_behind(now) { return }
  while @is_behind(now) {
    @set.tick()
    @ticks += 1
  }

  if @set.is_stable() { @last_stable = StableMoment { ticks: @ticks, set: @set } }
}

// Returns the test set if it's stable now, or else as it was if a later tick than `ticks` left it
// stable. Another client may set a new target before a waiting one has had its turn to look.
pub fn Simulation.stable_since(self, ticks: Int) -> TestSet? {
  claim (result is not none)
    == (@set.is_stable() or (@last_stable is some(moment) and moment.ticks > ticks))
  claim if result is some(set) { set.is_stable() }

  if @set.is_stable() { return @set }
  moment = try @last_stable
  if moment.ticks > ticks { moment.set } else { none }
}
