// Which pressures the hoses may have. The bench file sets the widest limits, and clients can
// tighten two of them.
import ./bench { Bench }
import ./pressure { Difference, SignedPressure }
import ./refusal { Refusal }

// The top of the instrument's scale, as clients have given it. A limit that's none is `max`, which
// leaves the bench file's in force.
pub data ClientLimits { min_static: SignedPressure? = none, max_difference: Difference? = none }

// Whether the bench file's instrument can take these pressures, and its pump can make them. They're
// in counts.
pub spec fn is_within_bench_limits(bench: Bench, static: Int, pitot: Int) -> Bool {
  instrument = bench.instrument
  instrument.min_difference.units <= pitot - static <= instrument.max_difference.units
    and instrument.min_static.units <= static <= instrument.max_static.units
    and bench.pump.min.units <= static <= bench.pump.max.units
    and bench.pump.min.units <= pitot <= bench.pump.max.units
}

pub spec fn is_within_client_limits(limits: ClientLimits, static: Int, pitot: Int) -> Bool {
  (if limits.min_static is some(lowest) { static >= lowest.units })
    and (if limits.max_difference is some(highest) { pitot - static <= highest.units })
}

// Whether the clients' limits are at least as tight as the bench file's.
pub spec fn is_no_looser(limits: ClientLimits, bench: Bench) -> Bool {
  (if limits.min_static is some(lowest) { lowest >= bench.instrument.min_static })
    and (if limits.max_difference is some(highest) { highest <= bench.instrument.max_difference })
}

// Returns why the hoses may not have these pressures, or none if they may.
pub fn refusal_for(
  bench: Bench,
  limits: ClientLimits,
  static: SignedPressure,
  difference: Difference,
) -> Refusal? {
  proved require is_no_looser(limits, bench)
  spec pitot_counts = static.units + difference.units
  claim (result is none)
    == (is_within_bench_limits(bench, static.units, pitot_counts)
      and is_within_client_limits(limits, static.units, pitot_counts))

  min_static = limits.min_static else bench.instrument.min_static
  if not (min_static <= static <= bench.instrument.max_static) { return :static_limit }

  max_difference = limits.max_difference else bench.instrument.max_difference
  if not (bench.instrument.min_difference <= difference <= max_difference) {
    return :difference_limit
  }

  pitot = static + difference
  if min(static, pitot) < bench.pump.min or max(static, pitot) > bench.pump.max {
    return :pump_range
  }

  none
}
