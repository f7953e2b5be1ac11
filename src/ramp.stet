// Moves both hoses toward a target, one tick at a time.
//
// A ramp is a straight line from where the hoses are to their target, at the pace of whichever
// limit is tightest. So the difference goes steadily from one allowed value to another, however
// unlike the pump's two rates are.
import ./bench { Bench, Rate }
import ./pressure { Hoses, Pascals }
import ./tick

spec fn is_between(from: Pascals, at: Pascals, to: Pascals) -> Bool {
  from <= at <= to or to <= at <= from
}

// Whether a change of this many counts in each tick keeps to the rate.
spec fn keeps_to(counts: Int, rate: Rate) -> Bool { counts.abs() * tick.per_second <= rate.units }

// Whether the instrument can take this change in one tick.
pub spec fn is_gentle(bench: Bench, from: Hoses, to: Hoses) -> Bool {
  keeps_to(to.static.units - from.static.units, bench.instrument.static_rate)
    and keeps_to(to.difference().units - from.difference().units, bench.instrument.difference_rate)
}

// Whether the pump can make this change in one tick.
pub spec fn is_pumpable(bench: Bench, from: Hoses, to: Hoses) -> Bool {
  keeps_to(to.static.units - from.static.units, bench.pump.static_rate)
    and keeps_to(to.pitot.units - from.pitot.units, bench.pump.pitot_rate)
}

// How many counts the static pressure and the difference have left to go.
pub spec fn distance(from: Hoses, to: Hoses) -> Int {
  (to.static.units - from.static.units).abs()
    + (to.difference().units - from.difference().units).abs()
}

// Returns where the hoses are one tick later.
pub fn step(bench: Bench, from: Hoses, to: Hoses) -> Hoses {
  claim never panics
  claim is_gentle(bench, from, result) and is_pumpable(bench, from, result)
  claim from == to or distance(result, to) < distance(from, to)

  // Nothing overshoots, or goes the wrong way.
  claim is_between(from.static, result.static, to.static)
  claim is_between(from.pitot, result.pitot, to.pitot)
  claim is_between(from.difference(), result.difference(), to.difference())

  // The static pressure and the difference arrive together.
  claim if from.static != to.static and result.static == to.static { result == to }
  claim if from.difference() != to.difference() and result.difference() == to.difference() {
    result == to
  }

  static_left = (to.static - from.static).units
  pitot_left = (to.pitot - from.pitot).units
  difference_left = pitot_left - static_left
  ticks = max(
    max(
      ticks_for(static_left, per_tick(bench.pump.static_rate)),
      ticks_for(pitot_left, per_tick(bench.pump.pitot_rate)),
    ),
    max(
      ticks_for(static_left, per_tick(bench.instrument.static_rate)),
      ticks_for(difference_left, per_tick(bench.instrument.difference_rate)),
    ),
  )

  proof shares_fit(static_left, 0, ticks, per_tick(bench.pump.static_rate))
  proof shares_fit(static_left, 0, ticks, per_tick(bench.instrument.static_rate))
  proof shares_fit(difference_left, 0, ticks, per_tick(bench.instrument.difference_rate))
  proof shares_fit(static_left, difference_left, ticks, per_tick(bench.pump.pitot_rate))

  // The pitot hose takes the rounding, so that the difference never moves backward by a count.
  static_step = static_left / ticks
  pitot_step = static_step + difference_left / ticks
  Hoses {
    static: from.static + Pascals.units(static_step),
    pitot: from.pitot + Pascals.units(pitot_step),
  }
}

// The most counts that a tick may move at this rate.
fn per_tick(rate: Rate) -> Int { rate.units / tick.per_second }

fn ticks_for(counts: Int, counts_per_tick: Int) -> Int {
  max(counts.abs().ceil_div(counts_per_tick), 1)
}

// If a move fits in so many ticks, then so do its two parts when each is rounded toward zero.
proof fn shares_fit(a: Int, b: Int, ticks: Int, limit: Int) {
  require limit >= 1 and ticks >= 1 and ticks >= (a + b).abs().ceil_div(limit)
  claim (a / ticks + b / ticks).abs() <= limit
}
