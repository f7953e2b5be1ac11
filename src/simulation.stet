// The test set on a clock. Ticks are counted from the start, so a late one never delays the rest.
import shared_state { Visitor }
import ./refusal { Refusal }
import ./test_set { TestSet }
import ./tick
import ./waits { WaitId, Waits }

pub type Simulation {
  pub readonly set: TestSet,
  started: MonotonicTime,
  pub readonly ticks: Int = 0,  // how many have run
  pub readonly waits: Waits = Waits.new(),
}
  claim every method { @started == old @started }
  claim every method except [advance_to, change] { @set == old @set }

// `hold`, `ground` and `vent` are stops, which interrupt the waits that are under way even if the
// target stays the same. Any other command only does so by changing the target.
pub type ChangeKind = stop | other

pub fn Simulation.new(set: TestSet, now: MonotonicTime) -> Simulation {
  claim result.set == set and result.started == now and result.ticks == 0

  Simulation { set, started: now }
}

pub fn Simulation.visit_tables(edit self, edit visitor: Visitor) {
  @waits.visit_tables(edit visitor)
}

pub fn Simulation.is_behind(self, now: MonotonicTime) -> Bool {
  claim result == (@ticks < (now - @started).micros() / 100_000)

  @ticks < (now - @started) / tick.length
}

pub fn Simulation.next_tick_at(self) -> MonotonicTime { @started + tick.length * (@ticks + 1) }

// Runs every tick that's due, however many were missed.
pub fn Simulation.advance_to(edit self, now: MonotonicTime) {
  // The test set has then had one tick for each 100 ms since the start, and no more.
  claim @ticks == max(old @ticks, (now - @started).micros() / 100_000)
  claim TestSet.tick.calls.size == @ticks - old @ticks
  claim @set.target == old @set.target and @set.leaks == old @set.leaks

  if not @is_behind(now) { return }
  while @is_behind(now) {
    @set.tick()
    @ticks += 1
  }

  if @set.is_stable() { @waits.end_all(:stable(@set)) }
}

pub fn Simulation.change(edit self, kind: ChangeKind, action: pure fn(edit TestSet) fails Refusal) {
  target = @set.target
  action(edit @set)
  if kind is :stop or @set.target != target { @waits.end_all(:interrupted) }
}

pub fn Simulation.begin_wait(edit self) -> WaitId {
  id = @waits.begin()
  if @set.is_stable() { @waits.end_all(:stable(@set)) }
  id
}

pub fn Simulation.forget_wait(edit self, id: WaitId) { @waits.forget(id) }
