// Starts the real main on a simulated network and clock, so a wait takes no time and a race can be
// repeated. Starting and stopping are tested here, and each other subject has a file in scenes/.
import server/scenarios { checkpoint, send_sigterm, start, write_bytes }
import ./examples { bench_file, table_file }
import ./scenes/client { ask, fly_to, no_limits, send_all }

pub const arguments: List<Text> = [
  "--listen", "127.0.0.1:8090", "--bench", "bench.json", "--table", "table.csv",
]

// Both files are the examples, unless others are given.
pub fn with_server(bench_text: Str = bench_file, table_text: Str = table_file, scenario: fn()) {
  with_program(main, bench_text, table_text, scenario)
}

pub const places = 3

// This one is full when it has that many clients.
pub fn with_small_server(scenario: fn()) {
  with_program(small_main, bench_file, table_file, scenario)
}

fn small_main() -> u8 {
  serve(listener.Options { ..talk.options, max_connections: places }) catch _ { return 1 }
  0
}

fn with_program(program: concurrent fn() -> u8, bench_text: Str, table_text: Str, scenario: fn()) {
  scenarios.run(
    program,
    settings: arguments.map(word => word[..]),
    files: files_of(bench_text, table_text),
    scenario,
  )
}

fn files_of(bench_text: Str, table_text: Str) -> List<(Str, [u8])> {
  [("bench.json", bench_text), ("table.csv", table_text)]
}

// Expects the server to refuse to start, with exit code 2, and returns what it logs.
pub fn startup_error(
  bench_text: Str = bench_file,
  table_text: Str = table_file,
  command_line: [Text] = arguments,
) -> Text {
  var logged = ""
  scenarios.run(main, autostart: false, files: files_of(bench_text, table_text), () => {
    since = checkpoint()
    start(command_line)
    expect since.exit_codes() == [2]
    logged = since.log_lines().join("\n")
  })

  logged
}

test "the server doesn't start without both of its files" with scenarios {
  expect startup_error(command_line: arguments[..4]).contains("--table")
  for file in ["bench.json", "table.csv"] {
    expect startup_error(command_line: arguments.map(word => word.replace(file, "missing")))
      .contains("missing")
  }
}

test "the server exits with code 1 if another holds its port" with scenarios {
  scenarios.run(main, autostart: false, files: files_of(bench_file, table_file), () => {
    :ok(other) = Net.listen("127.0.0.1", scenarios.port) else panic("can't listen")
    since = checkpoint()
    start(arguments)
    expect since.exit_codes() == [1]
  })
}

test "a restart begins vented, with no report" with scenarios {
  with_server(() => {
    at_rest = ask("a", "read")
    fly_to("a", "100 10")
    expect ask("a", "check 1") == "ok" and ask("a", "wait 10").starts_with("ok")
    send_all("a", [
      "rate altitude 500",
      "rate airspeed 60",
      "limit altitude 5000",
      "limit airspeed 160",
    ])
    send_sigterm()
    start(arguments)
    expect ask("b", "limit") == no_limits
    expect ask("b", "rate") == "ok altitude=max airspeed=max"
    expect ask("b", "read") == at_rest and ask("b", "report").starts_with("error no-check")
  })
}

test "a shutdown doesn't wait for an idle or a waiting client" with scenarios {
  with_server(() => {
    expect ask("a", "read").starts_with("ok")
    expect ask("b", "altitude 30000\nwait 600") == "ok"
    since = checkpoint()
    send_sigterm()
    expect since.exit_codes() == [0]
    expect checkpoint().at - since.at < 1000
    waiting = write_bytes("b", "", 1s)
    expect waiting.bytes().is_empty() and waiting.is_closed()
  })
}
