// A leak check seals both hoses, with the pump off, and watches how far they drift.
import ./bench { Bench }
import ./leak { Leaks, drift }
import ./pressure { Hoses, Pascals }
import ./ramp
import ./tick

// How long a check lasts, which is at most a day.
pub type CheckSeconds = Int where 1 <= it <= 86_400

// A check that's under way, and how many ticks the hoses have been sealed for.
pub data CheckProgress { seconds: CheckSeconds, ticks: Int }
  where 0 <= ticks < seconds * tick.per_second

pub data Report { seconds: CheckSeconds, start: Hoses, end: Hoses }

// `:abandoned` means that the pump took over to protect the instrument.
pub type Outcome = finished(Report) | abandoned | canceled

// Returns where the leaks alone take the hoses in one tick.
pub fn drifted(bench: Bench, leaks: Leaks, hoses: Hoses) -> Hoses {
  claim never panics
  claim result.static.units == hoses.static.units + drift(leaks.static, hoses.static, bench.ground)
  claim result.pitot.units == hoses.pitot.units + drift(leaks.pitot, hoses.pitot, bench.ground)

  Hoses {
    static: hoses.static + Pascals.units(drift(leaks.static, hoses.static, bench.ground)),
    pitot: hoses.pitot + Pascals.units(drift(leaks.pitot, hoses.pitot, bench.ground)),
  }
}

// Whether a change in one tick is faster than the instrument can take.
pub fn is_too_sudden(bench: Bench, from: Hoses, to: Hoses) -> Bool {
  claim result == not ramp.is_gentle(bench, from, to)

  (to.static - from.static).abs() * tick.per_second > bench.instrument.static_rate
    or (to.difference() - from.difference()).abs() * tick.per_second
      > bench.instrument.difference_rate
}
