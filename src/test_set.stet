// The state of the test set, and its rules. Nothing here waits or reads a clock.
import ./bench { Bench }
import ./leak { Leak, Leaks }
import ./pressure { Difference, Hoses, Pressure }
import ./ramp
import ./refusal { Refusal }
import ./tick

const settling_ticks = 2 * tick.per_second

// What the hoses are connected to: the open air, or the pump.
type Mode = vented | pumping

pub type TestSet {
  pub readonly bench: Bench,
  pub readonly hoses: Hoses,
  pub readonly target: Hoses,
  // how long the hoses have been on target, up to settling_ticks
  pub readonly leaks: Leaks,
  mode: Mode = :vented,
  rested_ticks: Int = settling_ticks,
}
  // Neither the hoses nor their target is ever outside the instrument's limits or the pump's range.
  claim is_allowed(@bench, @hoses.static.units, @hoses.pitot.units)
  claim is_allowed(@bench, @target.static.units, @target.pitot.units)
  claim ramp.can_hold(@bench, @leaks, @hoses)
  claim every method { @bench == old @bench }
  claim every method except [tick, vent] { @hoses == old @hoses }

  // The vent is only open at ground pressure, and only opens when both hoses are near it.
  claim if @mode is :vented { @hoses == @bench.at_ground() and @target == @hoses }
  claim every method {
    if @mode is :vented { is_near_ground(@bench, old @hoses) }
  }

  // Rest only counts on target, and starts again whenever the hoses or their target move.
  claim 0 <= @rested_ticks <= settling_ticks and (@rested_ticks == 0 or @hoses == @target)
  claim every method {
    @rested_ticks == 0 or (@hoses == old @hoses and @target == old @target)
  }
  claim every method except [tick] { @rested_ticks <= old @rested_ticks }

pub type Status = vented | ramping | settling | stable

// The pressures are in counts.
spec fn is_allowed(bench: Bench, static: Int, pitot: Int) -> Bool {
  limits = bench.instrument
  limits.min_difference.units <= pitot - static <= limits.max_difference.units
    and limits.min_static.units <= static <= limits.max_static.units
    and bench.pump.min.units <= static <= bench.pump.max.units
    and bench.pump.min.units <= pitot <= bench.pump.max.units
}

spec fn is_near_ground(bench: Bench, hoses: Hoses) -> Bool {
  low = bench.ground.units - bench.vent_window.units
  high = bench.ground.units + bench.vent_window.units
  low <= hoses.static.units <= high and low <= hoses.pitot.units <= high
}

pub fn TestSet.new(bench: Bench) -> TestSet {
  TestSet { bench, hoses: bench.at_ground(), target: bench.at_ground(), leaks: bench.first_leaks }
}

pub fn TestSet.status(self) -> Status {
  if @mode is :vented { return :vented }
  if @is_stable() { :stable } else if @hoses == @target { :settling } else { :ramping }
}

pub fn TestSet.is_stable(self) -> Bool {
  claim result == (@hoses == @target and @rested_ticks >= 2 * tick.per_second)

  @rested_ticks == settling_ticks
}

// Returns the limit that these pressures would break, if there is one.
fn broken_limit(bench: Bench, static: Difference, difference: Difference) -> Refusal? {
  claim (result is none) == is_allowed(bench, static.units, static.units + difference.units)

  if not (bench.instrument.min_static <= static <= bench.instrument.max_static) {
    return :static_limit
  }

  if not (bench.instrument.min_difference <= difference <= bench.instrument.max_difference) {
    return :difference_limit
  }

  pitot = static + difference
  if min(static, pitot) < bench.pump.min or max(static, pitot) > bench.pump.max {
    return :pump_range
  }

  none
}

// Starts a ramp from wherever the hoses are. A part that's none keeps its present target.
pub fn TestSet.aim(edit self, new_static: Difference?, new_difference: Difference?) {
  spec static_asked = (new_static else (old @target).static).units
  spec difference_asked = (new_difference else (old @target).difference()).units
  claim succeeds == is_allowed(@bench, static_asked, static_asked + difference_asked)
  claim if succeeds {
    @target.static.units == static_asked and @target.difference().units == difference_asked
  } else {
    self == old self
  }

  static = new_static else @target.static
  difference = new_difference else @target.difference()
  if broken_limit(@bench, static, difference) is some(limit) { fail limit }
  @mode = :pumping
  @steer(Hoses { static, pitot: static + difference })
}

// Stops wherever the hoses are.
pub fn TestSet.hold(edit self) {
  claim @target == old @hoses

  @steer(@hoses)
}

// Starts a ramp to ground pressure, which is never refused.
pub fn TestSet.go_to_ground(edit self) {
  claim never panics
  claim @target.static == @bench.ground and @target.pitot == @bench.ground

  @steer(@bench.at_ground())
}

// Opens both hoses to the air, which evens out what little pressure is left at once.
pub fn TestSet.vent(edit self) {
  claim succeeds == is_near_ground(@bench, old @hoses)
  claim if succeeds { @mode is :vented } else { self == old self }

  furthest = max((@hoses.static - @bench.ground).abs(), (@hoses.pitot - @bench.ground).abs())
  if furthest > @bench.vent_window { fail Refusal.not_near_ground }
  @go_to_ground()
  @hoses = @target
  @mode = :vented
}

fn TestSet.steer(edit self, target: Hoses) {
  proved require is_allowed(@bench, target.static.units, target.pitot.units)
  proved require @mode is not :vented or target == @target

  if target != @target { @rested_ticks = 0 }
  @target = target
}

// A leak that's none stays as it is.
pub fn TestSet.set_leaks(edit self, static: Leak?, pitot: Leak?) {
  spec asked = Leaks {
    static: static else (old @leaks).static,
    pitot: pitot else (old @leaks).pitot,
  }

  claim succeeds == ramp.can_hold(@bench, asked, @hoses)
  claim @leaks == if succeeds { asked } else { old @leaks }

  leaks = Leaks { static: static else @leaks.static, pitot: pitot else @leaks.pitot }
  if not ramp.can_hold(@bench, leaks, @hoses) { fail Refusal.leak_too_large }
  @leaks = leaks
}

// Moves the simulation on by one tick.
pub fn TestSet.tick(edit self) {
  claim never panics
  claim @target == old @target
  claim ramp.is_gentle(@bench, old @hoses, @hoses)
  claim ramp.is_pumpable(@bench, @leaks, old @hoses, @hoses)

  // No leak can keep the hoses from the ground.
  claim if @target == @bench.at_ground() and old @hoses != @target {
    ramp.distance(@hoses, @target) < ramp.distance(old @hoses, @target)
  }

  claim @rested_ticks <= old @rested_ticks + 1

  if @hoses == @target { @rested_ticks = min(@rested_ticks + 1, settling_ticks) }
  @hoses = ramp.step(@bench, @leaks, @hoses, @target)
}
