// An air data test set, which scripts drive over TCP. README.md describes the protocol.
import cli
import io
import net
import settings
import shared_state
import tasks
import server/config
import server/listener
import ./air_table { AirTable }
import ./bench { Bench }
import ./full_server
import ./live { Live }
import ./session { Session }
import ./simulation { Simulation }
import ./talk
import ./test_set { TestSet }

// Plays an air data test set for clients that connect over TCP.
data Options {
  listen: net.Address,  // where clients connect
  bench: cli.File,      // a JSON file that describes the pump and the instrument
  air_table: cli.File,  // a CSV file of the pressures for altitudes and airspeeds
}

Options is cli.Cli { bench as "--bench", air_table as "--table" }

// Nothing changes the test set but a command and the passing of time.
claim never uses shared_state.change except [
  live.change,
  live.catch_up,
  live.begin_wait,
  live.forget_wait,
]

claim never uses Simulation.change except [live.change]
claim never uses live.change except [Session.run, full_server.turn_away]
claim never uses TestSet.tick except [Simulation.advance_to]
claim never uses Simulation.advance_to except [live.catch_up]

// The exit code is 2 for a bad option or file, and 1 for any other failure.
fn main() { serve(talk.options) }

fn serve(listener_options: listener.Options) {
  options = cli.read<Options>("air-data-test-set")
  address = options.listen
  set = TestSet.new(settings.json_file<Bench>(options.bench.path()))
  air = Frozen.of(load_table(options.air_table))
  simulation = Simulation.new(set, air, Clock.monotonic())
  with Live = shared_state.new(simulation, Simulation.visit_tables) {
    has_listened = listener.serve(
      address.host,
      address.port,
      listener_options,
      port => Console.line("listening on {address.line_with_port(port)}"),
      connection => talk.handle_connection(edit connection, air.value),
      talk.send_goodbye,
      background: live.run_clock,
    )
    if not has_listened { tasks.quit(1) }
  }
}

fn load_table(file: cli.File) -> AirTable {
  air_table.parse(io.read_text(file.path())) catch e {
    fail config.exit_error(2, "can't use the table {file}: {e}")
  }
}
