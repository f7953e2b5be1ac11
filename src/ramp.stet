// Moves both hoses toward a target, one tick at a time.
//
// A ramp is a straight line from where the hoses are to their target, at the pace of whichever
// limit is tightest. So the difference goes steadily from one allowed value to another, however
// unlike the pump's two rates are.
part proofs/ramp

import ./bench { Bench, BenchRate }
import ./leak { Leaks, drift, drift_is_gradual }
import ./pressure { Hoses, Pascals }
import ./tick

// A fraction of the way from the hoses to their target.
pub data Share { part: Int, whole: Int } where 1 <= part <= whole <= 2_000_000_000

pub const whole_way: Share = Share { part: 1, whole: 1 }

// This is rounded toward zero.
fn Share.of(self, counts: Int) -> Int { counts * @part / @whole }

// Whether this share of a move, unrounded, is no more than a tick may go.
fn Share.fits(self, counts: Int, counts_per_tick: Int) -> Bool {
  counts.abs() * @part <= i128(counts_per_tick) * @whole
}

spec fn is_between(from: Pascals, at: Pascals, to: Pascals) -> Bool {
  from <= at <= to or to <= at <= from
}

// Whether nothing has overshot or gone the wrong way, and neither the static pressure nor the
// difference has arrived ahead of the other.
pub spec fn is_on_the_way(from: Hoses, at: Hoses, to: Hoses) -> Bool {
  static_arrived = from.static != to.static and at.static == to.static
  difference_arrived = from.difference() != to.difference() and at.difference() == to.difference()
  is_between(from.static, at.static, to.static)
    and is_between(from.pitot, at.pitot, to.pitot)
    and is_between(from.difference(), at.difference(), to.difference())
    and (at == to or not (static_arrived or difference_arrived))
}

// Whether a change of this many counts in each tick keeps to the rate.
spec fn keeps_to_bench_rate(counts: Int, rate: BenchRate) -> Bool {
  counts.abs() * tick.per_second <= rate.units
}

// Whether the instrument can take this change in one tick.
pub spec fn is_gentle(bench: Bench, from: Hoses, to: Hoses) -> Bool {
  keeps_to_bench_rate(to.static.units - from.static.units, bench.instrument.static_rate)
    and keeps_to_bench_rate(
      to.difference().units - from.difference().units,
      bench.instrument.difference_rate,
    )
}

// Whether the pump can make this change in one tick, along with making up for the leaks.
pub spec fn is_pumpable(bench: Bench, leaks: Leaks, from: Hoses, to: Hoses) -> Bool {
  static_leaked = from.static.units + drift(leaks.static, from.static, bench.ground)
  pitot_leaked = from.pitot.units + drift(leaks.pitot, from.pitot, bench.ground)
  keeps_to_bench_rate(to.static.units - static_leaked, bench.pump.static_rate)
    and keeps_to_bench_rate(to.pitot.units - pitot_leaked, bench.pump.pitot_rate)
}

// Whether the pump could hold these pressures with two counts a tick to spare, for rounding.
pub spec fn is_within_reach(bench: Bench, leaks: Leaks, hoses: Hoses) -> Bool {
  keeps_to_bench_rate(
    drift(leaks.static, hoses.static, bench.ground).abs() + 2,
    bench.pump.static_rate,
  )
    and keeps_to_bench_rate(
      drift(leaks.pitot, hoses.pitot, bench.ground).abs() + 2,
      bench.pump.pitot_rate,
    )
}

// Whether a change of this many counts can be spread over so many ticks, and keep to the rate.
spec fn fits_in(counts: Int, ticks: Int, rate: BenchRate) -> Bool {
  counts.abs() <= ticks * (rate.units / tick.per_second)
}

// Whether all four rates would let the hoses arrive in so many ticks, at the leaks' present drift.
spec fn could_arrive(bench: Bench, leaks: Leaks, from: Hoses, to: Hoses, ticks: Int) -> Bool {
  static_left = to.static.units - from.static.units
  pitot_left = to.pitot.units - from.pitot.units
  static_leaked = ticks * drift(leaks.static, from.static, bench.ground)
  pitot_leaked = ticks * drift(leaks.pitot, from.pitot, bench.ground)
  fits_in(static_left, ticks, bench.instrument.static_rate)
    and fits_in(pitot_left - static_left, ticks, bench.instrument.difference_rate)
    and fits_in(static_left - static_leaked, ticks, bench.pump.static_rate)
    and fits_in(pitot_left - pitot_leaked, ticks, bench.pump.pitot_rate)
}

// Whether the static pressure and the difference have each gone the first of so many equal steps,
// or further. A step is rounded down to a whole count.
spec fn has_gone_equal_step(from: Hoses, at: Hoses, to: Hoses, ticks: Int) -> Bool {
  (at.static - from.static).units.abs() >= (to.static - from.static).units.abs() / ticks
    and (at.difference() - from.difference()).units.abs()
      >= (to.difference() - from.difference()).units.abs() / ticks
}

// Whether this tick keeps up with every steady ramp that the limits allow.
pub spec fn is_full_speed(bench: Bench, leaks: Leaks, from: Hoses, at: Hoses, to: Hoses) -> Bool {
  every ticks: Int {
    if ticks >= 1 and could_arrive(bench, leaks, from, to, ticks) {
      has_gone_equal_step(from, at, to, ticks)
    }
  }
}

// Whether the static pressure and the difference have each gone no more than that much of the way.
pub spec fn is_within_share(from: Hoses, at: Hoses, to: Hoses, share: Share) -> Bool {
  static_gone = (at.static - from.static).units.abs()
  difference_gone = (at.difference() - from.difference()).units.abs()
  static_gone * share.whole <= (to.static - from.static).units.abs() * share.part
    and difference_gone * share.whole
      <= (to.difference() - from.difference()).units.abs() * share.part
}

// Whether each has gone so far that one more count would be over that much of the way.
pub spec fn has_used_share(from: Hoses, at: Hoses, to: Hoses, share: Share) -> Bool {
  static_gone = (at.static - from.static).units.abs()
  difference_gone = (at.difference() - from.difference()).units.abs()
  (static_gone + 1) * share.whole > (to.static - from.static).units.abs() * share.part
    and (difference_gone + 1) * share.whole
      > (to.difference() - from.difference()).units.abs() * share.part
}

// How many counts the static pressure and the difference have left to go.
pub spec fn distance(from: Hoses, to: Hoses) -> Int {
  (to.static.units - from.static.units).abs()
    + (to.difference().units - from.difference().units).abs()
}

// Whether the pump can keep the hoses where they are.
pub fn can_hold(bench: Bench, leaks: Leaks, hoses: Hoses) -> Bool {
  claim result == is_pumpable(bench, leaks, hoses, hoses)

  drift(leaks.static, hoses.static, bench.ground).abs() <= per_tick(bench.pump.static_rate)
    and drift(leaks.pitot, hoses.pitot, bench.ground).abs() <= per_tick(bench.pump.pitot_rate)
}

// Returns where the hoses are one tick later, having gone no more than `most` of the way. A ramp
// stalls before a leak can beat the pump.
pub fn step(bench: Bench, leaks: Leaks, from: Hoses, to: Hoses, most: Share = whole_way) -> Hoses {
  proved require can_hold(bench, leaks, from)
  claim can_hold(bench, leaks, result)
  claim never panics
  claim is_gentle(bench, from, result)
  claim is_pumpable(bench, leaks, from, result)
  claim if from != to and is_within_reach(bench, leaks, to) {
    distance(result, to) < distance(from, to) or has_used_share(from, from, to, most)
  }

  claim is_on_the_way(from, result, to)
  claim is_within_share(from, result, to, most)
  claim is_full_speed(bench, leaks, from, result, to) or has_used_share(from, result, to, most)
  claim if most == whole_way { is_full_speed(bench, leaks, from, result, to) }

  static_drift = drift(leaks.static, from.static, bench.ground)
  pitot_drift = drift(leaks.pitot, from.pitot, bench.ground)
  static_pace = pump_pace(bench.pump.static_rate, static_drift, to.static - from.static)
  pitot_pace = pump_pace(bench.pump.pitot_rate, pitot_drift, to.pitot - from.pitot)
  proof drift_is_gradual(leaks.static, from.static, to.static, bench.ground)
  proof drift_is_gradual(leaks.pitot, from.pitot, to.pitot, bench.ground)

  // If a leak takes all that the pump has for one hose, the other has to wait with it.
  if static_pace == 0 or pitot_pace == 0 { return from }

  pace = Pace {
    static: min(static_pace, per_tick(bench.instrument.static_rate)),
    pitot: pitot_pace,
    difference: per_tick(bench.instrument.difference_rate),
  }

  // The pace allows every ramp that the bench does.
  prove every ticks: Int {
    if ticks >= 1 and could_arrive(bench, leaks, from, to, ticks) { pace.covers(from, to, ticks) }
  }

  next = along_line(from, to, pace, most)
  proof drift_is_gradual(leaks.static, from.static, next.static, bench.ground)
  proof drift_is_gradual(leaks.pitot, from.pitot, next.pitot, bench.ground)
  next
}

// The most counts that each pressure may move in this tick.
data Pace { static: Int, pitot: Int, difference: Int }
  where static >= 1, pitot >= 1, difference >= 1

spec fn Pace.covers(self, from: Hoses, to: Hoses, ticks: Int) -> Bool {
  (to.static - from.static).units.abs() <= ticks * @static
    and (to.pitot - from.pitot).units.abs() <= ticks * @pitot
    and (to.difference() - from.difference()).units.abs() <= ticks * @difference
}

// Whether one tick may go that share of a move, which is given in counts.
fn Pace.allows(self, static: Int, difference: Int, share: Share) -> Bool {
  share.fits(static, @static)
    and share.fits(difference, @difference)
    and share.fits(static + difference, @pitot)
}

// Returns how many ticks a move takes, at the pace of its slowest pressure.
fn Pace.fewest_ticks(self, static: Int, difference: Int) -> Int {
  max(
    max(ticks_for(static, @static), ticks_for(difference, @difference)),
    ticks_for(static + difference, @pitot),
  )
}

// Goes `most` of the way, if the pace allows that. Otherwise divides the way into as few equal
// steps as it does allow, and takes the first.
fn along_line(from: Hoses, to: Hoses, pace: Pace, most: Share) -> Hoses {
  claim never panics
  claim (result.static - from.static).units.abs() <= pace.static
  claim (result.pitot - from.pitot).units.abs() <= pace.pitot
  claim (result.difference() - from.difference()).units.abs() <= pace.difference
  claim is_on_the_way(from, result, to)
  claim if from != to and pace.static >= 2 and pace.pitot >= 2 and pace.difference >= 2 {
    result != from or has_used_share(from, from, to, most)
  }

  claim is_within_share(from, result, to, most)
  claim has_used_share(from, result, to, most) or every n: Int {
    if n >= 1 and pace.covers(from, to, n) { has_gone_equal_step(from, result, to, n) }
  }

  static_left = (to.static - from.static).units
  difference_left = (to.difference() - from.difference()).units
  if pace.allows(static_left, difference_left, most) {
    // Rounding can't take that share over the pace.
    proof share_keeps_to_pace(static_left, difference_left, most, pace)
    return part_way(from, to, most)
  }

  ticks = pace.fewest_ticks(static_left, difference_left)

  // That step keeps to the pace, no steady ramp's is longer, and it goes no further than `most`.
  proof first_step_is_right(static_left, difference_left, ticks, most, pace)
  part_way(from, to, Share { part: 1, whole: ticks })
}

fn part_way(from: Hoses, to: Hoses, share: Share) -> Hoses {
  claim never panics
  claim is_on_the_way(from, result, to)
  claim is_within_share(from, result, to, share) and has_used_share(from, result, to, share)

  static_left = (to.static - from.static).units
  difference_left = (to.difference() - from.difference()).units

  // The pitot hose takes the rounding, so that the difference never moves backward by a count.
  proof rounded_share_is_on_the_way(static_left, difference_left, share)
  static_step = share.of(static_left)
  pitot_step = static_step + share.of(difference_left)
  Hoses {
    static: from.static + Pascals.units(static_step),
    pitot: from.pitot + Pascals.units(pitot_step),
  }
}

// The most counts that a hose can move toward its target in a tick. Its leak may help or hinder.
fn pump_pace(rate: BenchRate, leaked: Int, left: Pascals) -> Int {
  per_tick(rate) + left.units.sign() * leaked
}

// The most counts that a tick may move at this rate.
fn per_tick(rate: BenchRate) -> Int { rate.units / tick.per_second }

fn ticks_for(counts: Int, counts_per_tick: Int) -> Int {
  max(counts.abs().ceil_div(counts_per_tick), 1)
}
