// The test set on a clock. Ticks are counted from the start, so a late one never delays the rest.
import shared_state { Visitor }
import ./air_table { AirTable }
import ./refusal { Refusal }
import ./test_set { TestSet }
import ./tick
import ./waits { WaitProgress, WaitId, Waits }

pub type Simulation {
  pub readonly set: TestSet,
  air: Frozen<AirTable>,  // Each change copies these fields, and a table can be large.
  started: MonotonicTime,
  pub readonly ticks: Int = 0,  // how many have run
  pub readonly waits: Waits = Waits.new(),
}
  claim every method { @started == old @started }
  claim every method except [advance_to, change] { @set == old @set }

  // No wait outlives the target that it began with, or is given readings at any other.
  claim every method {
    every id: WaitId {
      if (old @waits).progress(id) == :under_way {
        match @waits.progress(id) {
          some(:under_way) => @set.target == old @set.target
          some(:stable(set)) => set.is_stable() and set.hoses == old @set.target
          else => true
        }
      }
    }
  }

  // Whatever ends a wait first decides its answer.
  claim every method except [forget_wait] {
    every id: WaitId {
      if (old @waits).progress(id) is some(:stable(_) | :interrupted) {
        @waits.progress(id) == (old @waits).progress(id)
      }
    }
  }

// Whether this is what became of each wait that was under way.
spec fn all_became(before: Waits, after: Waits, progress: WaitProgress) -> Bool {
  every id: WaitId {
    if before.progress(id) == :under_way { after.progress(id) == progress }
  }
}

// `hold`, `ground` and `vent` are stops, which interrupt the waits that are under way even if the
// target stays the same. Any other command only does so by changing the target.
pub type ChangeKind = stop | other

pub fn Simulation.new(set: TestSet, air: Frozen<AirTable>, now: MonotonicTime) -> Simulation {
  claim result.set == set and result.started == now and result.ticks == 0

  Simulation { set, air, started: now }
}

pub fn Simulation.visit_tables(edit self, edit visitor: Visitor) {
  @waits.visit_tables(edit visitor)
}

pub fn Simulation.is_behind(self, now: MonotonicTime) -> Bool {
  claim result == (@ticks < (now - @started).micros() / 100_000)

  @ticks < (now - @started) / tick.length
}

pub fn Simulation.next_tick_at(self) -> MonotonicTime { @started + tick.length * (@ticks + 1) }

// Runs every tick that's due, however many were missed.
pub fn Simulation.advance_to(edit self, now: MonotonicTime) {
  // The test set has then had one tick for each 100 ms since the start, and no more.
  claim @ticks == max(old @ticks, (now - @started).micros() / 100_000)
  claim TestSet.tick.calls.size == @ticks - old @ticks
  claim @set.target == old @set.target and @set.leaks == old @set.leaks
  claim if @ticks > old @ticks and @set.is_stable() {
    all_became(old @waits, @waits, :stable(@set))
  } else {
    all_became(old @waits, @waits, :under_way)
  }

  if not @is_behind(now) { return }
  while @is_behind(now) {
    @set.tick(@air.value)
    @ticks += 1
  }

  if @set.is_stable() { @waits.end_all(:stable(@set)) }
}

pub fn Simulation.change(edit self, kind: ChangeKind, action: pure fn(edit TestSet) fails Refusal) {
  claim if fails { @set == old @set }
  claim if succeeds and (kind is :stop or @set.target != old @set.target) {
    all_became(old @waits, @waits, :interrupted)
  } else {
    all_became(old @waits, @waits, :under_way)
  }

  var changed = @set
  action(edit changed)
  if kind is :stop or changed.target != @set.target { @waits.end_all(:interrupted) }
  @set = changed
}

pub fn Simulation.begin_wait(edit self) -> WaitId {
  claim @waits.progress(result) == if @set.is_stable() { :stable(@set) } else { :under_way }
  claim all_became(old @waits, @waits, if @set.is_stable() { :stable(@set) } else { :under_way })

  id = @waits.begin()
  if @set.is_stable() { @waits.end_all(:stable(@set)) }
  id
}

pub fn Simulation.forget_wait(edit self, id: WaitId) {
  claim every other: WaitId {
    @waits.progress(other) is none or @waits.progress(other) == (old @waits).progress(other)
  }

  @waits.forget(id)
}
