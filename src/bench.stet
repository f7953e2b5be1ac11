// The bench: the pump, the attached instrument and the air around them, as the operator's file
// describes them.
import json { Json }
import ./leak { Leaks }
import ./pressure { Difference, Hoses, Pascals, Pressure }

// How fast the pump or the instrument lets a pressure change, in pascals per second.
pub type BenchRate = Pascals where 1 <= it <= 1_000_000

// The range of pressures that the pump can make, and how fast it can move each hose.
pub data Pump { min: Pressure, max: Pressure, static_rate: BenchRate, pitot_rate: BenchRate }

pub Pump is Json {
  min as "min_pa"
  max as "max_pa"
  static_rate as "static_pa_per_s"
  pitot_rate as "pitot_pa_per_s"
}

// What the instrument can take without harm.
pub data Instrument {
  min_static: Pressure,
  max_static: Pressure,
  min_difference: Difference,
  max_difference: Difference,
  static_rate: BenchRate,
  difference_rate: BenchRate,
}

pub Instrument is Json {
  min_static as "min_static_pa"
  max_static as "max_static_pa"
  min_difference as "min_difference_pa"
  max_difference as "max_difference_pa"
  static_rate as "static_pa_per_s"
  difference_rate as "difference_pa_per_s"
}

// A hose is near ground pressure when it's within `vent_window` of it.
pub data Bench {
  ground: Pressure,
  vent_window: Pressure,
  pump: Pump,
  instrument: Instrument,
  first_leaks: Leaks = Leaks {},
}
  where pump.min <= ground <= pump.max, "the pump's range must include ground pressure",
    instrument.min_static <= ground <= instrument.max_static,
    "the instrument's static range must include ground pressure",
    instrument.min_difference <= 0 <= instrument.max_difference,
    "the instrument's range of differences must include 0"

pub Bench is Json {
  ground as "ground_pa"
  vent_window as "vent_window_pa"
  first_leaks as "leaks"
}

pub fn Bench.at_ground(self) -> Hoses { Hoses { static: @ground, pitot: @ground } }
