// These tests run the real main on a simulated network and clock, so a wait takes no time and a
// race can be repeated.
import server/scenarios { checkpoint, send_sigterm, start, write_bytes, write_bytes_until }
import ./examples { bench_file, table_file }

const arguments: List<Text> = [
  "--listen", "127.0.0.1:8090", "--bench", "bench.json", "--table", "table.csv",
]

fn with_server(scenario: fn()) {
  scenarios.run(
    main,
    settings: arguments.map(word => word[..]),
    files: [("bench.json", bench_file), ("table.csv", table_file)],
    scenario,
  )
}

// Sends a line on the named connection, which stays open, and returns the line that answers it.
fn ask(connection: Str, line: Str) -> Text {
  answer = write_bytes_until(connection, "{line}\n", 1h, so_far => so_far.bytes().ends_with("\n"))
  answer.bytes().utf8_lossy().trim_end()
}

// Returns what the server logs as it refuses to start.
fn startup_error(bench_text: Str = bench_file, table_text: Str = table_file) -> Text {
  var logged = ""
  files: List<(Str, [u8])> = [("bench.json", bench_text), ("table.csv", table_text)]
  scenarios.run(main, autostart: false, files: files, () => {
    since = checkpoint()
    start(arguments)
    expect since.exit_codes() == [2]
    logged = since.log_lines().join("\n")
  })

  logged
}

test "the hoses start at ground pressure" with scenarios {
  with_server(() => {
    expect ask("a", "read")
      == "ok altitude=0.0ft airspeed=0.0kt static=101325.000Pa pitot=101325.000Pa difference=0.000Pa"
  })
}

test "case, spaces and blank lines don't matter" with scenarios {
  with_server(() => { expect ask("a", "\n \r\n  READ \r") == ask("a", "read") })
}

test "an unknown command or a huge line closes the connection" with scenarios {
  with_server(() => {
    unknown = write_bytes("a", "fly\nread\n", 1s)
    expect unknown.bytes() == "error unknown-command\n" and unknown.is_closed()

    huge = write_bytes("b", "read{" ".repeat(1021)}\n", 1s)
    expect huge.bytes() == "error line-too-long\n" and huge.is_closed()
  })
}

test "a bench that can't rest at ground pressure is refused" with scenarios {
  (right, wrong, message) = each(
    ("130000", "100000", "the pump's range must include ground pressure"),
    ("106000", "100000", "the instrument's static range must include ground pressure"),
    ("-200", "200", "the instrument's range of differences must include 0"),
  )
  expect startup_error(bench_file.replace(right, wrong)).contains(message)
}

test "a bad table is refused, with the place to look" with scenarios {
  expect startup_error(table_text: table_file + "altitude,1500,99000\n")
    .contains("doesn't from 1000.000 to 1500.000")
  expect startup_error(table_text: "quantity,value,pascals\nmach,1,2\n").contains("line 2")
}

test "a shutdown doesn't wait for an idle client" with scenarios {
  with_server(() => {
    expect ask("a", "read").starts_with("ok")
    since = checkpoint()
    send_sigterm()
    expect since.exit_codes() == [0]
    expect checkpoint().at - since.at < 1000
  })
}
