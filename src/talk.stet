// Handles one connection: it reads each line, runs its command, and sends the reply.
import net
import tasks
import server/listener
import ./air_table { AirTable }
import ./command { Command }
import ./live
import ./reply

const max_line_size = 1024

pub const options: listener.Options = listener.Options {
  idle_timeout: 1h,  // A technician may spend a long time with the instrument between commands.
  read_timeout: 60s,
  shutdown_timeout: 4s,
  files_per_connection: 0,
  limits: tasks.Limits { cpu: :per_slice(10s), memory: (1 << 20) + 16 * max_line_size },
}

pub fn handle_connection(edit connection: listener.Connection, air: AirTable) {
  loop {
    connection.mark_idle()  // A shutdown doesn't wait for a connection that is between requests.
    line = connection.read_line(max_line_size).utf8_lossy()
    if line.is_blank() { continue }

    // This closes the connection, since the client may be speaking some other protocol.
    request = command.parse(line) catch :unknown_command {
      return connection.send("error unknown-command\n")
    }

    connection.send("{run(request, air)}\n")
  }
}

fn run(request: Command, air: AirTable) -> Text {
  match request {
    :read_hoses => reply.reading(live.snapshot().hoses, air)
  }
}

// The listener calls this whenever a connection ends, unless handle_connection returned normally.
pub fn send_goodbye(socket: net.Conn, reason: listener.EndReason) {
  match reason {
    :full => _ = Net.write(socket, "error server-full\n")
    :too_long => _ = Net.write(socket, "error line-too-long\n")
    :draining | :idle | :stopped(_) | :closed | :aborted => {}
  }
}
