// The one test set that all connections share, and the clock that drives it.
import shared_state { SharedState }
import tasks
import ./refusal { Refusal }
import ./simulation { ChangeKind, Simulation }
import ./test_set { TestSet }
import ./waits { WaitProgress, WaitId }

pub shared port Live = SharedState<Simulation>

// Woken by each tick or command that leaves no wait under way.
pub const waits_ended = tasks.Notify.new()

pub fn snapshot() -> TestSet {
  catch_up()
  shared_state.read(Live, simulation => simulation.set)
}

pub fn change(kind: ChangeKind, action: pure fn(edit TestSet) fails Refusal) {
  catch_up()
  shared_state.change(Live, (simulation, tx) => {
    simulation.change(kind, action)
    if not simulation.waits.any_under_way() { tx.wake_all(waits_ended) }
  })
}

// A connection's wait for stable readings, which is forgotten however the connection ends.
pub unique type Wait { id: WaitId } cleanup forget_wait(id)

pub fn begin_wait() -> Wait {
  catch_up()
  Wait { id: shared_state.change(Live, (simulation, _) => simulation.begin_wait()) }
}

pub fn Wait.progress(self) -> WaitProgress {
  catch_up()
  shared_state.read(Live, simulation => simulation.waits.progress(@id))
    else panic("a wait is only forgotten when it's dropped")
}

fn forget_wait(id: WaitId) {
  shared_state.change(Live, (simulation, _) => simulation.forget_wait(id))
}

// Runs until it's canceled.
pub fn run_clock() {
  while tasks.sleep(time_to_next_tick()) is :woke { catch_up() }
}

fn time_to_next_tick() -> Duration {
  max(shared_state.read(Live, simulation => simulation.next_tick_at()) - Clock.monotonic(), 0s)
}

// After a stall, a connection may run before the clock does. So it calls this too, or the ramp or
// the leak check that it starts would be given the ticks from before it began.
fn catch_up() {
  now = Clock.monotonic()
  if not shared_state.read(Live, simulation => simulation.is_behind(now)) { return }
  shared_state.change(Live, (simulation, tx) => {
    simulation.advance_to(now)
    if not simulation.waits.any_under_way() { tx.wake_all(waits_ended) }
  })
}
