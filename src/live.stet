// The one test set that all connections share, and the clock that drives it.
import shared_state { SharedState }
import tasks
import ./test_set { TestSet }
import ./tick

pub shared port Live = SharedState<TestSet>

// Woken by each tick that leaves the readings stable.
pub const settled = tasks.Notify.new()

pub fn snapshot() -> TestSet { shared_state.read(Live, set => set) }

// Runs until it's canceled. A late tick doesn't delay the next, so the simulation keeps real time.
pub fn run_clock() {
  var due = Clock.monotonic() + tick.length
  while tasks.sleep(max(due - Clock.monotonic(), 0s)) is :woke {
    shared_state.change(Live, (set, tx) => {
      set.tick()
      if set.is_stable() { tx.wake_all(settled) }
    })

    due += tick.length
  }
}
