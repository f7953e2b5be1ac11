// The one test set that all connections share, and the clock that drives it.
import shared_state { SharedState }
import tasks
import ./refusal { Refusal }
import ./simulation { Simulation }
import ./test_set { TestSet }

pub shared port Live = SharedState<Simulation>

// Woken by each tick that leaves the readings stable.
pub const settled = tasks.Notify.new()

pub fn present() -> Simulation {
  catch_up()
  shared_state.read(Live, simulation => simulation)
}

pub fn snapshot() -> TestSet { present().set }

pub fn change(action: pure fn(edit TestSet) fails Refusal) {
  catch_up()
  shared_state.change(Live, (simulation, _) => action(edit simulation.set))
}

// Runs until it's canceled.
pub fn run_clock() {
  while tasks.sleep(time_to_next_tick()) is :woke { catch_up() }
}

fn time_to_next_tick() -> Duration {
  max(shared_state.read(Live, simulation => simulation.next_tick_at()) - Clock.monotonic(), 0s)
}

// After a stall, a connection may run before the clock does. So it calls this too, or the ramp or
// the leak check that it starts would be given the ticks from before it began.
fn catch_up() {
  now = Clock.monotonic()
  if not shared_state.read(Live, simulation => simulation.is_behind(now)) { return }
  shared_state.change(Live, (simulation, tx) => {
    simulation.advance_to(now)
    if simulation.set.is_stable() { tx.wake_all(settled) }
  })
}
