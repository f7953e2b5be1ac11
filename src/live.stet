// The one test set that all connections share.
import shared_state { SharedState }
import ./test_set { TestSet }

pub shared port Live = SharedState<TestSet>

pub fn snapshot() -> TestSet { shared_state.read(Live, set => set) }
