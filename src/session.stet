// What one connection remembers, and what each of its commands does.
import server/listener
import ./air_table { AirTable, Amount, Scale }
import ./command { ClientRateAsTyped, Command }
import ./live
import ./pressure { SignedPressure }
import ./rates { ClientRate }
import ./refusal { Refusal }
import ./reply
import ./simulation { ChangeKind, Simulation }
import ./test_set { TestSet }
import ./units { Unit, Units }
import ./waiting { wait_until_stable }

pub type Session {
  units: Units = Units.new(),
  pub readonly was_check_refused: Bool = false,  // until one of this connection's checks begins
}

pub fn Session.new() -> Session { Session {} }

pub fn Session.note_refused_check(edit self) { @was_check_refused = true }

// Carries out a command, and returns its answer.
pub fn Session.run(
  edit self,
  edit connection: listener.Connection,
  request: Command,
  air: AirTable,
) -> Text {
  // Changing the units, or looking at anything in them, never changes the test set.
  claim if only_looks(request) or request is :choose_units(_) { live.change never called }

  // Nothing else changes this connection's units.
  claim if request is not :choose_units(_) { @units == old @units }

  // A wait is only answered with readings, and they're stable ones.
  claim if succeeds and request is :wait(_) { reply.reading returned result }
  claim if wait_until_stable failed Refusal.interrupted { fails Refusal.interrupted }
  claim before reply.reading(set, _, _) { request is :read_hoses or set.is_stable() }

  // A command makes at most one change, and only the one that it names. Venting aims at the ground.
  claim live.change.calls.size <= 1
  claim before TestSet.aim(_, static, difference) {
    request is :aim(altitude, airspeed)
      and (static is none) == (altitude is none)
      and (difference is none) == (airspeed is none)
  }

  claim before TestSet.set_rate(_, quantity, rate) {
    request is :set_rate(named, typed) and quantity == named and (rate is none) == (typed is none)
  }

  claim before TestSet.set_limit(_, quantity, limit) {
    request is :set_limit(named, typed) and quantity == named and (limit is none) == (typed is none)
  }

  claim before TestSet.hold(_) { request is :hold }
  claim before TestSet.go_to_ground(_) { request is :go_to_ground | :vent }
  claim before TestSet.vent(_) { request is :vent }
  claim before TestSet.set_leaks(_, static, pitot) { request == :set_leaks(static, pitot) }
  claim before TestSet.start_leak_check(_, seconds) { request == :start_leak_check(seconds) }
  claim never uses TestSet.new

  // These three, and no others, interrupt waits even if the target stays the same.
  claim before Simulation.change(_, kind, _) {
    (kind is :stop) == (request is :hold | :go_to_ground | :vent)
  }

  // Nothing stands between a client and the way down.
  claim if request is :go_to_ground { succeeds and TestSet.go_to_ground called }

  // A change is only answered with `ok` once the test set has accepted it.
  claim if succeeds {
    match request {
      :aim(_, _) => TestSet.aim returned _
      :set_rate(_, _) => TestSet.set_rate called
      :set_limit(_, _) => TestSet.set_limit returned _
      :hold => TestSet.hold called
      :vent => TestSet.vent returned _
      :set_leaks(_, _) => TestSet.set_leaks returned _
      :start_leak_check(_) => TestSet.start_leak_check returned _
      else => true
    }
  }

  match request {
    :read_hoses => reply.reading(live.snapshot(), air, @units)
    :read_target => reply.target(live.snapshot(), air, @units)
    :read_trend => reply.trend(live.snapshot(), air, @units)
    :aim(altitude, airspeed) => {
      static = pressure_for(air.altitude, @units.altitude, altitude)
      difference = pressure_for(air.airspeed, @units.airspeed, airspeed)
      change(:other, set => set.aim(static, difference))
    }
    :read_rates => reply.chosen_rates(live.snapshot().rates, @units)
    :set_rate(quantity, typed) => {
      rate = rate_for(@units.of_quantity(quantity), typed)
      change(:other, set => set.set_rate(quantity, rate))
    }
    :read_limits => reply.chosen_limits(live.snapshot().limits, air, @units)
    :set_limit(quantity, typed) => {
      limit = pressure_for(air.of_quantity(quantity), @units.of_quantity(quantity), typed)
      change(:other, set => set.set_limit(quantity, limit))
    }
    :hold => change(:stop, set => set.hold())
    :go_to_ground => change(:stop, set => set.go_to_ground())
    :vent => change(:stop, set => set.vent())
    :set_leaks(static, pitot) => change(:other, set => set.set_leaks(static, pitot))
    :start_leak_check(seconds) => {
      answer = change(:other, set => set.start_leak_check(seconds))
      @was_check_refused = false
      answer
    }
    :read_leak_report => {
      if @was_check_refused { fail Refusal.check_refused }
      reply.leak_report(live.snapshot().leak_report(), air, @units)
    }
    :choose_units(chosen) => {
      for unit in chosen { @units.choose(unit) }
      reply.chosen_units(@units)
    }
    :wait(timeout) => reply.reading(wait_until_stable(edit connection, timeout), air, @units)
  }
}

spec fn only_looks(request: Command) -> Bool {
  request is :read_hoses
    | :read_target
    | :read_trend
    | :read_rates
    | :read_limits
    | :read_leak_report
    | :wait(_)
}

fn change(kind: ChangeKind, action: pure fn(edit TestSet) fails Refusal) -> Text {
  live.change(kind, action)
  reply.ok
}

fn pressure_for(scale: Scale, unit: Unit, typed: Amount?) -> SignedPressure? {
  amount = unit.to_table_amount(try typed) else fail Refusal.off_table
  scale.pressure_for(amount) else fail Refusal.off_table
}

fn rate_for(unit: Unit, typed: ClientRateAsTyped?) -> ClientRate? {
  unit.to_table_amount(try typed) else panic("no rate is that large")
}
