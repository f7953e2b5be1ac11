// Starts the real main on a simulated network and clock, so a wait takes no time and a race can be
// repeated. Starting and stopping are tested here, and each other subject has a file in scenes/.
import server/scenarios { checkpoint, send_sigterm, start, write_bytes }
import ./examples { bench_file, table_file }
import ./scenes/client { ask, field, fly_to, no_limits, send_all }

const arguments: List<Text> = [
  "--listen", "127.0.0.1:8090", "--bench", "bench.json", "--table", "table.csv",
]

// Both files are the examples, unless others are given.
pub fn with_server(bench_text: Str = bench_file, table_text: Str = table_file, scenario: fn()) {
  with_program(main, bench_text, table_text, scenario)
}

pub const places = 3

// This one is full when it has that many clients.
pub fn with_small_server(scenario: fn()) {
  with_program(small_main, bench_file, table_file, scenario)
}

fn small_main() -> u8 {
  serve(listener.Options { ..talk.options, max_connections: places }) catch _ { return 1 }
  0
}

fn with_program(program: concurrent fn() -> u8, bench_text: Str, table_text: Str, scenario: fn()) {
  scenarios.run(
    program,
    settings: arguments.map(word => word[..]),
    files: [("bench.json", bench_text), ("table.csv", table_text)],
    scenario,
  )
}

// Returns what the server logs as it refuses to start.
pub fn startup_error(bench_text: Str = bench_file, table_text: Str = table_file) -> Text {
  var logged = ""
  files: List<(Str, [u8])> = [("bench.json", bench_text), ("table.csv", table_text)]
  scenarios.run(main, autostart: false, files: files, () => {
    since = checkpoint()
    start(arguments)
    expect since.exit_codes() == [2]
    logged = since.log_lines().join("\n")
  })

  logged
}

test "a restart begins vented, with no report" with scenarios {
  with_server(() => {
    at_rest = ask("a", "read")
    fly_to("a", "100 10")
    expect ask("a", "check 1") == "ok" and ask("a", "wait 10").starts_with("ok")
    send_all("a", [
      "rate altitude 500",
      "rate airspeed 60",
      "limit altitude 5000",
      "limit airspeed 160",
    ])
    send_sigterm()
    start(arguments)
    expect ask("b", "limit") == no_limits
    expect ask("b", "rate") == "ok altitude=max airspeed=max"
    expect ask("b", "read") == at_rest and ask("b", "report").starts_with("error no-check")
  })
}

test "a bench with a misspelled name or a number out of range is refused" with scenarios {
  (right, wrong, name) = each(
    (`"leaks"`, `"leak"`, "leak"),
    (": 250", ": 0.999", "difference_pa_per_s"),
    (": 1200", ": 1000000.001", "pitot_pa_per_s"),
    (": 130000", ": 1000000.001", "max_pa"),
    (": 0.05", ": -0.05", "static_percent_per_min"),
  )
  expect startup_error(bench_file.replace(right, wrong)).contains(name)
}

test "a bench that can't rest at ground pressure is refused" with scenarios {
  (right, wrong, message) = each(
    ("130000", "100000", "the pump's range must include ground pressure"),
    ("106000", "100000", "the instrument's static range must include ground pressure"),
    ("-200", "200", "the instrument's range of differences must include 0"),
  )
  expect startup_error(bench_file.replace(right, wrong)).contains(message)
}

test "a bad table is refused, with the place to look" with scenarios {
  expect startup_error(table_text: table_file + "altitude,1500,99000\n")
    .contains("doesn't from 1000.000 to 1500.000")
  expect startup_error(table_text: "quantity,value,pascals\nmach,1,2\n").contains("line 2")
  expect startup_error(table_text: "quantity,value,pascals\n").contains("two rows for altitude")
}

fn expect_static_pressure(table_text: Str, altitude: Int, pressure: Str) {
  with_server(table_text: table_text, () => {
    expect ask("a", "altitude {altitude}") == "ok"
      and field(ask("a", "target"), "static") == pressure
  })
}

// The example table, with its altitudes last, and only as far as 19,000 ft.
fn rows_below_20000_ft() -> Text {
  lines = table_file.lines()
  airspeeds = lines.filter(line => line.starts_with("airspeed"))
  "{lines[0]}\n{airspeeds.join("\n")}\n{lines[1..23].join("\n")}\n"
}

test "a table whose last line has no newline is refused" with scenarios {
  last_row = each("altitude,20000,4656", "altitude,20000,46563.2")
  expect startup_error(table_text: rows_below_20000_ft() + last_row)
    .contains("check that the file is whole, and then add one")
}

test "a table's lines may end in LF or CRLF" with scenarios {
  whole = rows_below_20000_ft() + "altitude,20000,46563.2\n"
  expect_static_pressure(whole.replace("\n", each("\n", "\r\n")), 19_500, "47555.400Pa")
}

// The example table, with a column of notes that's empty but for these two.
fn with_notes(at_5000_ft: Str, at_40000_ft: Str) -> Text {
  table_file
    .replace("\n", ",\n")
    .replace("pascals,", "pascals,note")
    .replace(",\naltitude,6000,", ",{at_5000_ft}\naltitude,6000,")
    .replace(",\naltitude,41000,", ",{at_40000_ft}\naltitude,41000,")
}

test "a table with ditto marks for notes is refused" with scenarios {
  expect startup_error(table_text: with_notes(`"`, `"`)).contains("line 9 ")
}

test "a table's note may be quoted within its line" with scenarios {
  expect_static_pressure(with_notes(`"checked, 3"" hose"`, ""), 13_000, "61942.800Pa")
}

test "a shutdown doesn't wait for an idle or a waiting client" with scenarios {
  with_server(() => {
    expect ask("a", "read").starts_with("ok")
    expect ask("b", "altitude 30000\nwait 600") == "ok"
    since = checkpoint()
    send_sigterm()
    expect since.exit_codes() == [0]
    expect checkpoint().at - since.at < 1000
    waiting = write_bytes("b", "", 1s)
    expect waiting.bytes().is_empty() and waiting.is_closed()
  })
}
