// The state of the test set, and its rules. Nothing here waits or reads a clock.
import ./air_table { AirTable, Quantity }
import ./bench { Bench }
import ./leak { Leak, Leaks }
import ./leak_check { CheckProgress, CheckSeconds, Outcome, Report, drifted, is_too_sudden }
import ./limits {
  ClientLimits, is_no_looser, is_within_bench_limits, is_within_client_limits, refusal_for,
}
import ./pressure { Difference, Hoses, SignedPressure }
import ./ramp
import ./rates { ClientRate, ClientRates, keeps_to_both, reaches_either }
import ./refusal { Refusal }
import ./tick

const settling_ticks = 2 * tick.per_second

// What the hoses are connected to: the open air, the pump, or nothing during a leak check.
type Mode = vented | pumping | sealed(CheckProgress)

pub type TestSet {
  pub readonly bench: Bench,
  pub readonly hoses: Hoses,
  pub readonly target: Hoses,
  pub readonly leaks: Leaks,
  recent: [Hoses; tick.per_second],  // the hoses as each of the latest ticks began, newest first
  pub readonly limits: ClientLimits = ClientLimits {},
  pub readonly rates: ClientRates = ClientRates {},
  ignores_rates: Bool = false,  // from `ground` until the target next changes
  mode: Mode = :vented,
  last_check: Outcome? = none,
  rested_ticks: Int = settling_ticks,  // how long the hoses have been on target, up to that limit
}
  // Neither the hoses nor their target is ever outside the bench file's limits or the pump's range.
  claim is_within_bench_limits(@bench, @hoses.static.units, @hoses.pitot.units)
  claim is_within_bench_limits(@bench, @target.static.units, @target.pitot.units)
  claim ramp.can_hold(@bench, @leaks, @hoses)
  claim every method { @bench == old @bench }
  claim every method except [tick, tick_ramp, tick_check, vent] { @hoses == old @hoses }
  claim every method except [tick] { @recent == old @recent }
  claim every method except [set_leaks] { @leaks == old @leaks }
  claim every method except [aim, hold, go_to_ground, vent, steer] { @target == old @target }

  // Nor are they ever beyond a limit that a client has set, and no such limit shuts out the ground.
  claim is_within_client_limits(@limits, @hoses.static.units, @hoses.pitot.units)
  claim is_within_client_limits(@limits, @target.static.units, @target.pitot.units)
  claim is_within_client_limits(@limits, @bench.ground.units, @bench.ground.units)
  claim is_no_looser(@limits, @bench)
  claim every method except [set_limit] { @limits == old @limits }

  // Nothing else changes a rate. They're ignored from `ground` or `vent` until the target changes.
  claim every method except [set_rate] { @rates == old @rates }
  claim if @ignores_rates { @target == @bench.at_ground() }
  claim every method except [go_to_ground, vent] {
    @ignores_rates == (old @ignores_rates and @target == old @target)
  }

  // The vent is only open at ground pressure, and only opens when both hoses are near it.
  claim if @mode is :vented { @hoses == @bench.at_ground() and @target == @hoses }
  claim every method {
    if @mode is :vented { is_near_ground(@bench, old @hoses) }
  }

  // Nothing but `vent` opens it, and nothing but a new target closes it.
  claim every method except [vent] {
    if @mode is :vented { old @mode is :vented }
  }
  claim every method except [aim] {
    if old @mode is :vented { @mode is :vented }
  }

  // Rest only counts on target, and starts again whenever the hoses or their target move.
  claim 0 <= @rested_ticks <= settling_ticks and (@rested_ticks == 0 or @hoses == @target)
  claim every method {
    @rested_ticks == 0 or (@hoses == old @hoses and @target == old @target)
  }
  claim every method except [tick, tick_ramp] { @rested_ticks <= old @rested_ticks }

  // Nothing else starts it again, apart from a leak check.
  claim every method except [start_leak_check] {
    if @hoses == old @hoses and @target == old @target { @rested_ticks >= old @rested_ticks }
  }

  // While the hoses are sealed, they aren't stable, there's no report, and their target stays at
  // the pressures that the check began with. Only time can advance a check, or finish it.
  claim if @mode is :sealed(_) { @rested_ticks == 0 and @last_check is none }
  claim every method {
    if @mode is :sealed(_) { @target == old @target }
  }
  claim every method except [tick, tick_check, start_leak_check] {
    if @mode is :sealed(_) { @mode == old @mode }
  }
  claim every method except [tick, tick_check] {
    if @last_check is some(:finished(_)) { @last_check == old @last_check }
  }

  // Only these can stop a check, and its outcome is kept until the next one begins.
  claim every method except [tick, tick_check, hold, go_to_ground, vent, cut_check_short] {
    if old @mode is :sealed(_) { @mode == old @mode }
  }
  claim every method except [start_leak_check] {
    if old @mode is not :sealed(_) { @last_check == old @last_check }
  }

pub type Status = vented | ramping | settling | stable | checking

spec fn is_near_ground(bench: Bench, hoses: Hoses) -> Bool {
  low = bench.ground.units - bench.vent_window.units
  high = bench.ground.units + bench.vent_window.units
  low <= hoses.static.units <= high and low <= hoses.pitot.units <= high
}

pub fn TestSet.new(bench: Bench) -> TestSet {
  claim result.bench == bench and result.leaks == bench.first_leaks
  claim result.mode is :vented and result.last_check is none and result.is_stable()
  claim result.rates == ClientRates { altitude: none, airspeed: none }
  claim result.limits == ClientLimits { min_static: none, max_difference: none }
  claim every hoses in result.recent { hoses == result.hoses }

  ground = bench.at_ground()
  recent = [ground; tick.per_second]
  TestSet { bench, hoses: ground, target: ground, leaks: bench.first_leaks, recent }
}

pub fn TestSet.status(self) -> Status {
  claim (result is :stable) == (@is_stable() and @mode is :pumping)
  claim (result is :vented) == (@mode is :vented)
  claim (result is :checking) == (@mode is :sealed(_))
  claim (result is :ramping) == (@mode is :pumping and @hoses != @target)

  match @mode {
    :vented => :vented
    :sealed(_) => :checking
    :pumping if @is_stable() => :stable
    :pumping => if @hoses == @target { :settling } else { :ramping }
  }
}

pub fn TestSet.is_stable(self) -> Bool {
  claim result == (@hoses == @target and @rested_ticks >= 2 * tick.per_second)

  @rested_ticks == settling_ticks
}

pub fn TestSet.hoses_a_second_ago(self) -> Hoses {
  claim result == @recent[9]

  @recent[tick.per_second - 1]
}

// Starts a ramp from wherever the hoses are. A part that's none keeps its present target.
pub fn TestSet.aim(edit self, new_static: SignedPressure?, new_difference: Difference?) {
  spec static_asked = (new_static else (old @target).static).units
  spec difference_asked = (new_difference else (old @target).difference()).units
  claim succeeds
    == (old @mode is not :sealed(_)
      and is_within_bench_limits(@bench, static_asked, static_asked + difference_asked)
      and is_within_client_limits(@limits, static_asked, static_asked + difference_asked))
  claim if succeeds {
    @target.static.units == static_asked and @target.difference().units == difference_asked
  } else {
    self == old self
  }

  claim if succeeds { @mode is :pumping }

  if @mode is :sealed(_) { fail Refusal.checking }
  static = new_static else @target.static
  difference = new_difference else @target.difference()
  if refusal_for(@bench, @limits, static, difference) is some(reason) { fail reason }
  @mode = :pumping
  @steer(Hoses { static, pitot: static + difference })
}

// Stops wherever the hoses are.
pub fn TestSet.hold(edit self) {
  claim @target == old @hoses and @mode is not :sealed(_)
  claim if old @mode is :sealed(_) { @last_check == :canceled }

  @cut_check_short(:canceled)
  @steer(@hoses)
}

// Starts a ramp to ground pressure, which is never refused, and which no rate slows.
pub fn TestSet.go_to_ground(edit self) {
  claim never panics
  claim @target.static == @bench.ground and @target.pitot == @bench.ground and @ignores_rates
  claim @mode is not :sealed(_)
  claim if old @mode is :sealed(_) { @last_check == :canceled }

  @cut_check_short(:canceled)
  @steer(@bench.at_ground())
  @ignores_rates = true
}

// Opens both hoses to the air, which evens out what little pressure is left at once.
pub fn TestSet.vent(edit self) {
  claim succeeds == is_near_ground(@bench, old @hoses)
  claim if succeeds { @mode is :vented } else { self == old self }
  claim if succeeds and old @mode is :sealed(_) { @last_check == :canceled }

  furthest = max((@hoses.static - @bench.ground).abs(), (@hoses.pitot - @bench.ground).abs())
  if furthest > @bench.vent_window { fail Refusal.not_near_ground }
  @go_to_ground()
  @hoses = @target
  @mode = :vented
}

fn TestSet.steer(edit self, target: Hoses) {
  proved require is_within_bench_limits(@bench, target.static.units, target.pitot.units)
  proved require is_within_client_limits(@limits, target.static.units, target.pitot.units)
  proved require @mode is :pumping or target == @target

  if target == @target { return }
  @target = target
  @rested_ticks = 0
  @ignores_rates = false
}

// A limit that's none brings back the bench file's. Any other has to leave room for the hoses, for
// their target and for the ground, or the instrument would be taken past it.
pub fn TestSet.set_limit(edit self, quantity: Quantity, limit: SignedPressure?) {
  spec asked = ClientLimits {
    min_static: if quantity is :altitude { limit } else { old @limits.min_static },
    max_difference: if quantity is :airspeed { limit } else { old @limits.max_difference },
  }

  claim succeeds
    == (is_no_looser(asked, @bench)
      and is_within_client_limits(asked, @hoses.static.units, @hoses.pitot.units)
      and is_within_client_limits(asked, @target.static.units, @target.pitot.units)
      and is_within_client_limits(asked, @bench.ground.units, @bench.ground.units))
  claim if limit is none { succeeds }
  claim @limits == if succeeds { asked } else { old @limits }
  claim self == TestSet { ..old self, limits: @limits }

  match quantity {
    :altitude => {
      needed = min(min(@hoses.static, @target.static), @bench.ground)
      if limit is some(static) and not (@bench.instrument.min_static <= static <= needed) {
        fail Refusal.static_limit
      }

      @limits.min_static = limit
    }
    :airspeed => {
      needed = max(max(@hoses.difference(), @target.difference()), 0)
      if limit is some(difference)
          and not (needed <= difference <= @bench.instrument.max_difference) {
        fail Refusal.difference_limit
      }

      @limits.max_difference = limit
    }
  }
}

// A rate that's none is removed.
pub fn TestSet.set_rate(edit self, quantity: Quantity, rate: ClientRate?) {
  claim @rates.altitude == if quantity is :altitude { rate } else { old @rates.altitude }
  claim @rates.airspeed == if quantity is :airspeed { rate } else { old @rates.airspeed }
  claim self == TestSet { ..old self, rates: @rates }

  match quantity {
    :altitude => @rates.altitude = rate
    :airspeed => @rates.airspeed = rate
  }
}

// A leak that's none stays as it is.
pub fn TestSet.set_leaks(edit self, static: Leak?, pitot: Leak?) {
  spec asked = Leaks {
    static: static else (old @leaks).static,
    pitot: pitot else (old @leaks).pitot,
  }

  claim succeeds == ramp.can_hold(@bench, asked, @hoses)
  claim @leaks == if succeeds { asked } else { old @leaks }
  claim if fails { self == old self }

  leaks = Leaks { static: static else @leaks.static, pitot: pitot else @leaks.pitot }
  if not ramp.can_hold(@bench, leaks, @hoses) { fail Refusal.leak_too_large }
  @leaks = leaks
}

// Seals the hoses. When the check ends, the pump brings them back to their targets.
pub fn TestSet.start_leak_check(edit self, seconds: CheckSeconds) {
  claim succeeds == ((old self).is_stable() and old @mode is :pumping)
  claim if succeeds {
    @mode == :sealed(CheckProgress { seconds, ticks: 0 })
  } else {
    self == old self
  }

  if @mode is :sealed(_) { fail Refusal.checking }
  if @status() is not :stable { fail Refusal.not_stable }
  @rested_ticks = 0
  @last_check = none
  @mode = :sealed(CheckProgress { seconds, ticks: 0 })
}

// Returns the result of the latest leak check, if that ran for its whole time.
pub fn TestSet.leak_report(self) -> Report {
  claim succeeds == (@last_check is some(:finished(_)))
  claim if succeeds { @last_check == :finished(result) }
  claim if @last_check == :abandoned { fails Refusal.check_abandoned }
  claim if @last_check == :canceled { fails Refusal.check_canceled }

  if @mode is :sealed(_) { fail Refusal.checking }
  outcome = @last_check else fail Refusal.no_check
  match outcome {
    :finished(report) => report
    :abandoned => fail Refusal.check_abandoned
    :canceled => fail Refusal.check_canceled
  }
}

fn TestSet.cut_check_short(edit self, outcome: Outcome) {
  proved require outcome is not :finished(_)

  if @mode is :sealed(_) {
    @mode = :pumping
    @last_check = outcome
  }
}

// Moves the simulation on by one tick.
pub fn TestSet.tick(edit self, air: AirTable) {
  claim never panics
  claim ramp.is_gentle(@bench, old @hoses, @hoses)
  claim ramp.is_pumpable(@bench, @leaks, old @hoses, @hoses)
  claim if old @mode is :pumping { ramp.is_on_the_way(old @hoses, @hoses, @target) }

  // Only `ground`, and the leaks in a check, can outrun a rate.
  claim if not @ignores_rates and (old @mode is not :sealed(_) or @last_check == :abandoned) {
    keeps_to_both(@rates, air, old @hoses, @hoses)
  }

  // A ramp goes as fast as the bench allows, or else as fast as one of the rates.
  claim if old @mode is :pumping {
    ramp.is_full_speed(@bench, @leaks, old @hoses, @hoses, @target)
      or (not @ignores_rates and reaches_either(@rates, air, old @hoses, @hoses))
  }

  // No rate can stall a ramp.
  claim if old @mode is :pumping
      and old @hoses != @target
      and ramp.is_within_reach(@bench, @leaks, @target) {
    ramp.distance(@hoses, @target) < ramp.distance(old @hoses, @target)
  }

  claim @recent[0] == old @hoses and every i in 1..10 { @recent[i] == (old @recent)[i - 1] }
  claim @rested_ticks <= old @rested_ticks + 1

  // Outside a leak check, every tick on target counts toward stable readings.
  claim if old @mode is not :sealed(_) and old @hoses == @target {
    @is_stable() or @rested_ticks == old @rested_ticks + 1
  }

  // No leak can keep the hoses from the ground.
  claim if old @mode is :pumping and @target == @bench.at_ground() and old @hoses != @target {
    ramp.distance(@hoses, @target) < ramp.distance(old @hoses, @target)
  }

  claim if old @mode is :sealed(progress) {
    is_next_in_check(old self, progress, self)
  } else {
    @mode == old @mode and @last_check == old @last_check
  }

  @recent = with_newest(@recent, @hoses)
  match @mode {
    :vented | :pumping => @tick_ramp(air)
    :sealed(progress) => {
      next = drifted(@bench, @leaks, @hoses)
      if would_harm(@bench, @limits, @hoses, next) {
        // The pump takes over in this same tick, so the leaks never get the hoses there.
        @cut_check_short(:abandoned)
        @tick_ramp(air)
      } else {
        @tick_check(progress, next)
      }
    }
  }
}

// The pump takes the hoses one step toward their target, or else holds them there.
fn TestSet.tick_ramp(edit self, air: AirTable) {
  proved require @mode is not :sealed(_)

  if @hoses == @target { @rested_ticks = min(@rested_ticks + 1, settling_ticks) }
  most = if @ignores_rates { ramp.whole_way } else { @rates.share(air, @hoses, @target) }
  @hoses = ramp.step(@bench, @leaks, @hoses, @target, most)
}

// The leaks take the hoses to `next`. The check's last tick also makes its report.
fn TestSet.tick_check(edit self, progress: CheckProgress, next: Hoses) {
  proved require @mode == :sealed(progress) and next == drifted(@bench, @leaks, @hoses)
  proved require not would_harm(@bench, @limits, @hoses, next)

  @hoses = next
  CheckProgress { seconds, ticks } = progress
  if ticks + 1 < seconds * tick.per_second {
    @mode = :sealed(CheckProgress { seconds, ticks: ticks + 1 })
  } else {
    @mode = :pumping
    @last_check = :finished(Report { seconds, start: @target, end: next })
  }
}

fn with_newest(recent: [Hoses; tick.per_second], newest: Hoses) -> [Hoses; tick.per_second] {
  var shifted = [newest; tick.per_second]
  for i in 1..tick.per_second { shifted[i] = recent[i - 1] }
  shifted
}

fn would_harm(bench: Bench, limits: ClientLimits, from: Hoses, to: Hoses) -> Bool {
  proved require is_no_looser(limits, bench)

  refusal_for(bench, limits, to.static, to.difference()) is not none
    or is_too_sudden(bench, from, to)
}

// A check is abandoned just when the leaks would break a limit. Otherwise they alone move the
// hoses, and the report comes with the check's last tick.
spec fn is_next_in_check(before: TestSet, progress: CheckProgress, after: TestSet) -> Bool {
  end = drifted(before.bench, before.leaks, before.hoses)
  is_safe = is_within_bench_limits(before.bench, end.static.units, end.pitot.units)
    and is_within_client_limits(before.limits, end.static.units, end.pitot.units)
    and ramp.is_gentle(before.bench, before.hoses, end)
  if not is_safe { return after.last_check == :abandoned }

  after.hoses == end
    and if progress.ticks + 1 == progress.seconds * tick.per_second {
      after.last_check == :finished(Report { seconds: progress.seconds, start: before.target, end })
    } else {
      after.mode is :sealed(next)
        and next.seconds == progress.seconds
        and next.ticks == progress.ticks + 1
    }
}
