// Handles one connection: it answers each line in turn, and decides when the connection ends.
import net
import tasks
import server/listener
import ./air_table { AirTable, Amount, Scale }
import ./closing
import ./command { Command, TypedRate }
import ./full_server
import ./input
import ./live
import ./pressure { Difference }
import ./rates { PerMinute }
import ./refusal { Refusal }
import ./reply
import ./simulation { ChangeKind, Simulation }
import ./test_set { TestSet }
import ./units { Unit, Units }
import ./waiting { wait_until_stable }

pub const options: listener.Options = listener.Options {
  idle_timeout: 1h,  // A technician may spend a long time with the instrument between commands.
  read_timeout: 60s,
  shutdown_timeout: 4s,
  files_per_connection: 0,
  limits: tasks.Limits { cpu: :per_slice(10s), memory: (1 << 20) + 16 * input.max_line_size },
}

pub fn handle_connection(edit connection: listener.Connection, air: AirTable) {
  // Each command that has been read is run as it was read.
  claim after command.parse(_) returned request { run(request: request) called }

  // A line without its newline may have been cut short, so it's only run if it's `ground`.
  claim before run(_, _, request, _, _) {
    request is :go_to_ground or last listener.Connection.read_line returned _
  }

  // Nothing that was queued behind an interrupted wait is ever run.
  claim before run(_, _, _, _, _) { wait_until_stable never failed Refusal.interrupted }

  // Nor is anything that was sent after a refused `limit`, which may have been its only guard.
  claim before run(_, _, _, _, _) { no_limit_was_refused() }

  // A refused `check` is never followed by a report, until one of this connection's has begun.
  claim before reply.leak_report(_, _, _) { no_refused_check_stands() }

  var units = Units.new(), was_check_refused = false
  loop {
    invariant no_limit_was_refused()
    invariant was_check_refused or no_refused_check_stands()

    connection.mark_idle()  // A shutdown doesn't wait for a connection that is between requests.
    (line, is_finished) = input.next_line(edit connection)
    if line.is_blank() { continue }
    if not is_finished and not command.is_ground(line) {
      connection.send("{reply.unfinished_line}\n")
      break
    }

    request = command.parse(line) catch problem {
      connection.send("{reply.bad_line(problem)}\n")
      if problem is :unknown_command { return }  // The client may speak some other protocol.
      if problem is :bad_arguments(:limit) { break }
      if problem is :bad_arguments(:check) { was_check_refused = true }
      continue
    }

    answer = run(
      edit connection,
      edit units,
      request,
      air,
      was_check_refused,
    ) catch Refusal(reason) {
      connection.send("{reply.refused(reason)}\n")

      // What's queued was meant for a test point that wasn't reached, or a limit that wasn't set.
      if reason is :interrupted or request is :set_limit(_, _) { break }
      if request is :start_leak_check(_) { was_check_refused = true }
      continue
    }

    if request is :start_leak_check(_) { was_check_refused = false }
    connection.send("{answer}\n")
  }

  closing.let_replies_arrive(edit connection, options.write_timeout)
}

spec fn no_limit_was_refused() -> Bool {
  (every command.parse(line) failed _ { not command.begins_with(line, "limit") })
    and (every run(request: request) failed _ { request is not :set_limit(_, _) | :read_limits })
}

// Whether each `check` that this connection had refused was followed by one that began.
spec fn no_refused_check_stands() -> Bool {
  (after command.parse(line) failed _ {
    not command.begins_with(line, "check") or TestSet.start_leak_check returned _
  })
    and (after run(request: request) failed _ {
      request is not :start_leak_check(_) or TestSet.start_leak_check returned _
    })
}

fn run(
  edit connection: listener.Connection,
  edit units: Units,
  request: Command,
  air: AirTable,
  was_check_refused: Bool,
) -> Text {
  // Changing the units, or looking at anything in them, never changes the test set.
  claim if request is :choose_units(_) | :read_target | :read_hoses | :read_leak_report | :wait(_) {
    live.change never called
  }

  claim if request is :read_trend | :read_rates | :read_limits { live.change never called }

  // Nothing else changes this connection's units.
  claim if request is not :choose_units(_) { units == old units }

  // A wait is only answered with readings, and they're stable ones.
  claim if succeeds and request is :wait(_) { reply.reading returned result }
  claim if wait_until_stable failed Refusal.interrupted { fails Refusal.interrupted }
  claim before reply.reading(set, _, _) { request is :read_hoses or set.is_stable() }

  // A command makes at most one change, and only the one that it names. Venting aims at the ground.
  claim live.change.calls.size <= 1
  claim before TestSet.aim(_, static, difference) {
    request is :aim(altitude, airspeed)
      and (static is none) == (altitude is none)
      and (difference is none) == (airspeed is none)
  }

  claim before TestSet.set_rate(_, quantity, rate) {
    request is :set_rate(named, typed) and quantity == named and (rate is none) == (typed is none)
  }

  claim before TestSet.set_limit(_, quantity, limit) {
    request is :set_limit(named, typed) and quantity == named and (limit is none) == (typed is none)
  }

  claim before TestSet.hold(_) { request is :hold }
  claim before TestSet.go_to_ground(_) { request is :go_to_ground | :vent }
  claim before TestSet.vent(_) { request is :vent }
  claim before TestSet.set_leaks(_, static, pitot) { request == :set_leaks(static, pitot) }
  claim before TestSet.start_leak_check(_, seconds) { request == :start_leak_check(seconds) }
  claim never uses TestSet.new

  // These three, and no others, interrupt waits even if the target stays the same.
  claim before Simulation.change(_, kind, _) {
    (kind is :stop) == (request is :hold | :go_to_ground | :vent)
  }

  // Nothing stands between a client and the way down.
  claim if request is :go_to_ground { succeeds and TestSet.go_to_ground called }

  // A change is only answered with `ok` once the test set has accepted it.
  claim if succeeds {
    match request {
      :aim(_, _) => TestSet.aim returned _
      :set_rate(_, _) => TestSet.set_rate called
      :set_limit(_, _) => TestSet.set_limit returned _
      :hold => TestSet.hold called
      :vent => TestSet.vent returned _
      :set_leaks(_, _) => TestSet.set_leaks returned _
      :start_leak_check(_) => TestSet.start_leak_check returned _
      else => true
    }
  }

  match request {
    :read_hoses => reply.reading(live.snapshot(), air, units)
    :read_target => reply.target(live.snapshot(), air, units)
    :read_trend => reply.trend(live.snapshot(), air, units)
    :aim(altitude, airspeed) => {
      static = pressure_for(air.altitude, units.altitude, altitude)
      difference = pressure_for(air.airspeed, units.airspeed, airspeed)
      change(:other, set => set.aim(static, difference))
    }
    :read_rates => reply.chosen_rates(live.snapshot().rates, units)
    :set_rate(quantity, typed) => {
      rate = rate_for(units.of_quantity(quantity), typed)
      change(:other, set => set.set_rate(quantity, rate))
    }
    :read_limits => reply.chosen_limits(live.snapshot().limits, air, units)
    :set_limit(quantity, typed) => {
      limit = pressure_for(air.of_quantity(quantity), units.of_quantity(quantity), typed)
      change(:other, set => set.set_limit(quantity, limit))
    }
    :hold => change(:stop, set => set.hold())
    :go_to_ground => change(:stop, set => set.go_to_ground())
    :vent => change(:stop, set => set.vent())
    :set_leaks(static, pitot) => change(:other, set => set.set_leaks(static, pitot))
    :start_leak_check(seconds) => change(:other, set => set.start_leak_check(seconds))
    :read_leak_report => {
      if was_check_refused { fail Refusal.check_refused }
      reply.leak_report(live.snapshot().leak_report(), air, units)
    }
    :choose_units(chosen) => {
      for unit in chosen { units.choose(unit) }
      reply.chosen_units(units)
    }
    :wait(timeout) => {
      reply.reading(wait_until_stable(edit connection, Duration.from_ms(timeout.units)), air, units)
    }
  }
}

fn change(kind: ChangeKind, action: pure fn(edit TestSet) fails Refusal) -> Text {
  live.change(kind, action)
  reply.ok
}

fn pressure_for(scale: Scale, unit: Unit, typed: Amount?) -> Difference? {
  amount = unit.to_table_amount(try typed) else fail Refusal.off_table
  scale.pressure_for(amount) else fail Refusal.off_table
}

fn rate_for(unit: Unit, typed: TypedRate?) -> PerMinute? {
  unit.to_table_amount(try typed) else panic("no rate is that large")
}

// The listener calls this whenever a connection ends, unless handle_connection returned normally.
pub fn send_goodbye(socket: net.Conn, reason: listener.EndReason) {
  match reason {
    :full => full_server.turn_away(socket)
    :too_long => _ = Net.write(socket, "{reply.line_too_long}\n")
    :draining | :idle | :stopped(_) | :closed | :aborted => {}
  }
}
