// The state of the test set, and its rules. Nothing here waits or reads a clock.
import ./bench { Bench }
import ./pressure { Hoses }

pub type TestSet { pub readonly bench: Bench, pub readonly hoses: Hoses }

pub fn TestSet.new(bench: Bench) -> TestSet { TestSet { bench, hoses: bench.at_ground() } }
