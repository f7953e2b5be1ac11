// Holds a connection for as long as its `wait` lasts.
import server/listener
import ./live
import ./refusal { Refusal }
import ./test_set { TestSet }

// Returns the test set as it was when it became stable, unless another client interrupts first.
pub fn wait_until_stable(edit connection: listener.Connection, timeout: Duration) -> TestSet {
  claim if succeeds {
    result.is_stable() and last live.Wait.progress returned :stable(result)
  }

  claim if fails Refusal.timeout { last live.Wait.progress returned :under_way }
  claim if fails Refusal.interrupted { last live.Wait.progress returned :interrupted }
  claim if fails Refusal(_) { fails Refusal.timeout or fails Refusal.interrupted }
  claim live.begin_wait.calls.size == 1

  deadline = Clock.monotonic() + timeout
  wait = live.begin_wait()  // This comes before the flush, which may take long.
  connection.flush()
  loop {
    match wait.progress() {
      :stable(set) => return set
      :interrupted => fail Refusal.interrupted
      :under_way => {}
    }

    time_left = deadline - Clock.monotonic()
    if time_left <= 0s { fail Refusal.timeout }

    // A shutdown doesn't interrupt a wait, so each one is short. A client that has closed its
    // sending side may still want its answer, so that doesn't end the loop.
    if listener.is_draining() { fail listener.EndReason.draining }
    _ = connection.wait_for(live.waits_ended, min(time_left, 500ms), () => {
      wait.progress() is not :under_way
    })
  }
}
