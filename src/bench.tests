import ./examples { example_bench }

// The proofs hold for whatever Bench was read, so they wouldn't notice two names being swapped.
test "each name in the bench file sets its own field" {
  expect example_bench() == Bench {
    ground: 101_325,
    vent_window: 50,
    pump: Pump { min: 3000, max: 130_000, static_rate: 1500, pitot_rate: 1200 },
    instrument: Instrument {
      min_static: 11_000,
      max_static: 106_000,
      min_difference: -200,
      max_difference: 36_000,
      static_rate: 400,
      difference_rate: 250,
    },
    first_leaks: Leaks { static: 0.05, pitot: 0.08 },
  }
}
