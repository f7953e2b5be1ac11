// Ends a connection without losing the replies that its client hasn't read yet.
import tasks
import server/listener

const never_woken = tasks.Notify.new()  // for a wait that only input or its timeout ends

// Input that comes after the close resets the connection, which loses any replies that are still on
// their way, and the listener only waits a few seconds. So this drops the input until the client's
// machine has every reply, or has taken none for as long as a write may stall.
pub fn let_replies_arrive(edit connection: listener.Connection, write_timeout: Duration) {
  connection.flush()
  var owed = Net.unacked_bytes(connection.socket), progress_at = Clock.monotonic()
  while owed > 0 and Clock.monotonic() - progress_at < write_timeout {
    connection.skip(connection.buffered_size())
    connection.mark_idle()
    _ = connection.wait_for_more_input_or(never_woken, 50ms, () => false) catch :full {
      return  // Otherwise `turn_away` would take it for a newcomer, and run a queued `ground`.
    }

    still_owed = Net.unacked_bytes(connection.socket)
    if still_owed < owed { progress_at = Clock.monotonic() }
    owed = still_owed
  }
}
