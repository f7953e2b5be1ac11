// What a new client gets when the server has no room for it.
import net
import tasks
import ./command
import ./input
import ./live
import ./refusal { Refusal }
import ./reply
import ./simulation { Simulation }
import ./test_set { TestSet }

// How long a full server listens to a client that it has no room for. The listener allows 2 s for
// that and the answer.
const hearing_time = 1s

// However full the server is, a client can still bring the hoses down.
pub fn turn_away(socket: net.Conn) {
  claim before live.change(_, _) { asks_for_ground returned true }
  claim before Simulation.change(_, kind, _) { kind is :stop }
  claim after asks_for_ground(_) returned true { TestSet.go_to_ground called }
  claim TestSet.aim never called and TestSet.hold never called and TestSet.vent never called
  claim TestSet.set_leaks never called and TestSet.start_leak_check never called
  claim TestSet.set_rate never called and TestSet.set_limit never called
  claim never uses TestSet.new

  if asks_for_ground(socket) {
    answer: Text = {
      live.change(:stop, set => set.go_to_ground())
      reply.ok
    } catch Refusal(reason) {
      reply.refused(reason)
    }

    _ = Net.write(socket, "{answer}\n")
  }

  _ = Net.write(socket, "{reply.server_full}\n")
}

// Whether the client's first command arrives in time, and is `ground`, which needs no newline if
// the client then closes its sending side.
fn asks_for_ground(socket: net.Conn) -> Bool {
  line = tasks.limit_waits(hearing_time, () => input.first_line(socket)) catch _ { return false }
  command.is_ground(line)
}
