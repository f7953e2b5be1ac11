// Handles one connection: it answers each line in turn, and decides when the connection ends.
import net
import tasks
import server/listener
import ./air_table { AirTable }
import ./closing
import ./command { Verb }
import ./full_server
import ./input
import ./refusal { Refusal }
import ./reply
import ./session { Session }
import ./test_set { TestSet }
import ./waiting { wait_until_stable }

pub const options: listener.Options = listener.Options {
  idle_timeout: 1h,  // A technician may spend a long time with the instrument between commands.
  read_timeout: 60s,
  shutdown_timeout: 4s,
  files_per_connection: 0,
  limits: tasks.Limits { cpu: :per_slice(10s), memory: (1 << 20) + 16 * input.max_line_size },
}

pub fn handle_connection(edit connection: listener.Connection, air: AirTable) {
  // Each command that has been read is run as it was read.
  claim after command.parse(_) returned request { Session.run(request: request) called }

  // A line without its newline may have been cut short, so it's only run if it's `ground`.
  claim before Session.run(request: request) {
    request is :go_to_ground or last listener.Connection.read_line returned _
  }

  // Nothing that was queued behind an interrupted wait is ever run.
  claim before Session.run { wait_until_stable never failed Refusal.interrupted }

  // Nor is anything that was sent after a refused `limit`, which may have been its only guard.
  claim before Session.run { no_limit_was_refused() }

  // A refused `check` is never followed by a report, until one of this connection's has begun.
  claim before reply.leak_report(_, _, _) { no_refused_check_stands() }

  var session = Session.new()
  loop {
    // The proof is steadier with this one.
    invariant wait_until_stable never failed Refusal.interrupted
    invariant no_limit_was_refused()
    invariant session.was_check_refused or no_refused_check_stands()

    match answer_next_line(edit connection, edit session, air) {
      :read_on => {}
      :close_at_once => return
      :close_once_replies_arrive => {
        closing.let_replies_arrive(edit connection, options.write_timeout)
        return
      }
    }
  }
}

// What a connection does once a line has been answered. Closing at once may lose the last replies,
// if the client is far behind with its reading and sends more.
type Next = read_on | close_at_once | close_once_replies_arrive

// This is inline since a call for each line would slow a long script by about 2%.
inline fn answer_next_line(
  edit connection: listener.Connection,
  edit session: Session,
  air: AirTable,
) -> Next {
  connection.mark_idle()  // A shutdown doesn't wait for a connection that is between requests.
  (line, is_finished) = input.next_line(edit connection)
  if line.is_blank() { return :read_on }
  if not is_finished and not command.is_ground(line) {
    connection.send("{reply.unfinished_line}\n")
    return :close_once_replies_arrive
  }

  request = command.parse(line) catch problem {
    connection.send("{reply.bad_line(problem)}\n")
    return match problem {
      :unknown_command => :close_at_once  // The client may speak some other protocol.
      :bad_arguments(verb) => after_refusal(edit session, verb, none)
    }
  }

  answer = session.run(edit connection, request, air) catch Refusal(reason) {
    connection.send("{reply.refused(reason)}\n")
    return after_refusal(edit session, request.verb(), reason)
  }

  connection.send("{answer}\n")
  :read_on
}

// Decides what a refusal does to its connection. There's no reason if the arguments were wrong.
fn after_refusal(edit session: Session, verb: Verb, reason: Refusal?) -> Next {
  if verb is :check { session.note_refused_check() }

  // What's queued was meant for a test point that wasn't reached, or a limit that wasn't set.
  if reason == :interrupted or verb is :limit { :close_once_replies_arrive } else { :read_on }
}

spec fn no_limit_was_refused() -> Bool {
  (every command.parse(line) failed _ { not command.begins_with(line, "limit") })
    and (every Session.run(request: request) failed _ {
      request is not :set_limit(_, _) | :read_limits
    })
}

// Whether each `check` that this connection had refused was followed by one that began.
spec fn no_refused_check_stands() -> Bool {
  (after command.parse(line) failed _ {
    not command.begins_with(line, "check") or TestSet.start_leak_check returned _
  })
    and (after Session.run(request: request) failed _ {
      request is not :start_leak_check(_) or TestSet.start_leak_check returned _
    })
}

// The listener calls this whenever a connection ends, unless handle_connection returned normally.
pub fn send_goodbye(socket: net.Conn, reason: listener.EndReason) {
  match reason {
    :full => full_server.turn_away(socket)
    :too_long => _ = Net.write(socket, "{reply.line_too_long}\n")
    :draining | :idle | :stopped(_) | :closed | :aborted => {}
  }
}
