// Starts the real main on a simulated network and clock, so a wait takes no time and a race can be
// repeated. Starting and stopping are tested here, and each other subject has a file in scenes/.
import server/scenarios {
  checkpoint, close, send_sigterm, start, wait, write_bytes, write_bytes_until,
}
import ./examples { bench_file, table_file }
import ./scenes/client { ask, expect_closing_error, field, fly_to, no_limits, run_script, send_all }

const arguments: List<Text> = [
  "--listen", "127.0.0.1:8090", "--bench", "bench.json", "--table", "table.csv",
]

// Both files are the examples, unless others are given.
pub fn with_server(bench_text: Str = bench_file, table_text: Str = table_file, scenario: fn()) {
  with_program(main, bench_text, table_text, scenario)
}

pub const places = 3

// This one is full when it has that many clients.
pub fn with_small_server(scenario: fn()) {
  with_program(small_main, bench_file, table_file, scenario)
}

fn small_main() -> u8 {
  serve(listener.Options { ..talk.options, max_connections: places }) catch _ { return 1 }
  0
}

fn with_program(program: concurrent fn() -> u8, bench_text: Str, table_text: Str, scenario: fn()) {
  scenarios.run(
    program,
    settings: arguments.map(word => word[..]),
    files: [("bench.json", bench_text), ("table.csv", table_text)],
    scenario,
  )
}

// Returns what the server logs as it refuses to start.
pub fn startup_error(bench_text: Str = bench_file, table_text: Str = table_file) -> Text {
  var logged = ""
  files: List<(Str, [u8])> = [("bench.json", bench_text), ("table.csv", table_text)]
  scenarios.run(main, autostart: false, files: files, () => {
    since = checkpoint()
    start(arguments)
    expect since.exit_codes() == [2]
    logged = since.log_lines().join("\n")
  })

  logged
}

test "case, spaces and blank lines don't matter" with scenarios {
  with_server(() => { expect ask("a", "\n \r\n  READ \r") == ask("a", "read") })
}

test "an unknown command or a huge line closes the connection" with scenarios {
  with_server(() => {
    unknown = write_bytes("a", "fly\nread\n", 1s)
    expect unknown.bytes() == "error unknown-command\n" and unknown.is_closed()

    huge = write_bytes("b", "read{" ".repeat(1021)}\n", 1s)
    expect huge.bytes() == "error line-too-long\n" and huge.is_closed()
  })
}

test "a line of 1024 bytes is taken" with scenarios {
  with_server(() => {
    expect ask("a", "read{" ".repeat(1020)}").starts_with("ok state=vented")
  })
}

test "a ramp and a leak check carry on when their client disconnects" with scenarios {
  with_server(() => {
    expect ask("a", "altitude 1000") == "ok"
    close("a")
    expect ask("b", "wait 20").starts_with("ok state=stable altitude=1000.0ft")
    expect ask("b", "check 5") == "ok"
    close("b")
    expect ask("c", "wait 20").starts_with("ok") and ask("c", "report").starts_with("ok seconds=5")
  })
}

test "a last line with no newline is run if it's `ground`, and else refused" with scenarios {
  with_server(() => {
    answers = run_script("altitude 300\nwait 10\nGround")
    expect answers.size == 3 and answers[0] == "ok" and answers[2] == "ok"
    expect answers[1].starts_with("ok state=stable altitude=300.0ft ")
    expect field(ask("b", "target"), "altitude") == "0.0ft"

    refusal = run_script("altitude 30")
    expect refusal.size == 1 and refusal[0].starts_with("error unfinished-line ")
    expect field(ask("b", "target"), "altitude") == "0.0ft"
  })
}

// Each of a script's lines, the start of its answer, and the altitude that's then the target.
const script_lines: List<(Text, Text, Text)> = [
  ("altitude 12", "ok", "12.0ft"),
  ("wait 10", "ok state=stable", "12.0ft"),
  (" \tGrOuNd  \r", "ok", "0.0ft"),
  ("goto 30 0\r", "ok", "30.0ft"),
  ("ground 0", "error usage ", "30.0ft"),
  ("limit altitude 100", "ok", "30.0ft"),
  ("hold on", "error usage ", "30.0ft"),
]

test "wherever a script is cut, each line is answered, and only `ground` runs unfinished"
    with scenarios {
  with_server(() => {
    var script = "", starts = List<Text>(), altitude = "5.0ft"
    for (line, answer, next_altitude) in script_lines {
      for size in 0..=line.size {
        send_all("a", ["limit altitude max", "altitude 5"])
        answers = run_script(script + line[..size])
        (last, target): (List<Text>, Text) = match line[..size].trim().lower_ascii() {
          "" => ([], altitude)
          "ground" => (["ok"], "0.0ft")
          else => (["error unfinished-line "], altitude)
        }

        expect answers.size == starts.size + last.size
        for i, expected in starts + last { expect answers[i].starts_with(expected) }
        expect field(ask("a", "target"), "altitude") == target
      }

      script.add("{line}\n")
      starts.push(answer)
      altitude = next_altitude
    }
  })
}

test "a last line with no newline is no longer than any other" with scenarios {
  with_server(() => {
    expect run_script("ground{" ".repeat(1018)}") == ["ok"]
    expect run_script("ground{" ".repeat(each(1019, 1020, 5000))}") == ["error line-too-long"]
  })
}

test "what a web page can send isn't taken for an unfinished line" with scenarios {
  input = each(
    "POST / HTTP/1.1\r\n\r\nground",
    "\u{16}\u{3}\u{1}\u{2}\u{0}\u{1}\u{0}\u{1}\u{7c}\u{3}\u{3}",
  )
  with_server(() => {
    expect ask("a", "altitude 1000") == "ok" and run_script(input).is_empty()
    expect field(ask("a", "target"), "altitude") == "1000.0ft"
  })
}

test "a last `ground` with no newline doesn't run behind an interrupted wait" with scenarios {
  with_server(() => {
    answers = run_script("altitude 1000\nwait 60\nground", () => {
      wait(1s)
      expect ask("b", "altitude 2000") == "ok"
    })

    expect answers.size == 2 and answers[0] == "ok" and answers[1].starts_with("error interrupted ")
    expect field(ask("b", "target"), "altitude") == "2000.0ft"
  })
}

test "a last `ground` with no newline doesn't run behind a refused limit" with scenarios {
  with_server(() => {
    answers = run_script("altitude 1000\nlimit altitude 500\nground")
    expect answers.size == 2 and answers[1].starts_with("error static-limit ")
    expect field(ask("b", "target"), "altitude") == "1000.0ft"
  })
}

test "a connection is closed after an hour without a command, but not during a wait"
    with scenarios {
  with_server(() => {
    expect ask("idle", "leak static 60000") == "ok"
    expect ask("waiting", "altitude 1000\nwait 3700") == "ok"  // That leak stalls the ramp.
    wait(3590s)
    expect not write_bytes("idle", "", 1s).is_closed()
    expect write_bytes("idle", "", 20s).is_closed()
    expect write_bytes("waiting", "", 90s).bytes().is_empty()
    expect write_bytes("waiting", "", 20s).bytes().starts_with("error timeout")
  })
}

test "a connection is closed after a minute of silence partway through a line" with scenarios {
  with_server(() => {
    expect not write_bytes("a", "read\naltitude 100", 1s).is_closed()
    expect not write_bytes("a", "", 58s).is_closed() and write_bytes("a", "", 3s).is_closed()
    expect field(ask("b", "read"), "state") == "vented"  // The unfinished command wasn't run.
  })
}

// The ways in which a client can keep its place in the server.
type Occupant = idle | waiting | gone_while_waiting | partway_through_a_line | not_reading

fn occupy(connection: Str, occupant: Occupant) {
  expect ask(connection, "read").starts_with("ok")
  input = match occupant {
    :idle => ""
    :waiting | :gone_while_waiting => "wait 86400\n"
    :partway_through_a_line => "alti"
    :not_reading => "wait 1\n" + "read\n".repeat(2000)
  }

  _ = write_bytes(connection, input, 100ms)
  if occupant is :gone_while_waiting { close(connection) }
}

test "whoever fills the server, a newcomer can bring the hoses to the ground" with scenarios {
  occupants = [each(Occupant.all), each(Occupant.all)]
  lines = each(
    ["altitude 30000"],
    ["leak static 600", "altitude 30000"],
    ["check 600"],
    ["rate altitude 1", "goto 0 0"],
  )
  with_small_server(() => {
    fly_to("a", "1000 100")
    for line in lines { expect ask("a", line) == "ok" }
    for i, occupant in occupants { occupy("occupant-{i}", occupant) }
    wait(30s)
    expect ask("turned-away", "read") == "error server-full"

    expect ask("newcomer", "ground").starts_with("ok\n")
    expect ask("a", "wait 60").starts_with("ok state=stable altitude=0.0ft airspeed=0.0kt")
  })
}

test "a full server's `ground` interrupts every wait, and frees their places" with scenarios {
  with_small_server(() => {
    fly_to("a", "1000 0")
    expect ask("a", "ground\nwait 600\naltitude 30000") == "ok"
    occupy("waiting", :waiting)
    occupy("gone", :gone_while_waiting)
    expect ask("newcomer", "ground") == "ok\nerror server-full"
    expect_closing_error("a", "interrupted")
    expect_closing_error("waiting", "interrupted")
    for i in 0..places { occupy("occupant-{i}", :idle) }
    wait(20s)
    expect field(ask("occupant-0", "target"), "altitude") == "0.0ft"
  })
}

// Returns all that a full server says to a new client before it closes the connection.
fn answers_when_full(pieces: [Str]) -> Text {
  var answers = ""
  with_small_server(() => {
    expect ask("a", "altitude 30000") == "ok"
    for i in 1..places { occupy("occupant-{i}", :idle) }
    for piece in pieces[..pieces.size - 1] {
      expect write_bytes("newcomer", piece, 200ms).bytes().is_empty()
    }

    last = write_bytes_until("newcomer", pieces[pieces.size - 1], 2s, so_far => so_far.is_closed())
    expect last.is_closed()
    answers = last.bytes().utf8_lossy()
    expect field(ask("a", "target"), "altitude")
      == if answers.starts_with("ok") { "0.0ft" } else { "30000.0ft" }
  })

  answers
}

test "a full server takes `ground` however it's written, and nothing after it" with scenarios {
  pieces: List<Str> =
    each(["ground\n"], ["\r\n  GROUND \r\n"], ["", "gro", "und\n"], ["ground\naltitude 1000\n"])
  expect answers_when_full(pieces) == "ok\nerror server-full\n"
}

test "a full server turns away any other first command, and silence" with scenarios {
  input = each(
    "",
    "ground",
    "ground 0\n",
    "hold\n",
    "read\nground\n",
    "ground{" ".repeat(1019)}\n",
    "POST / HTTP/1.1\r\n\r\nground\n",
  )
  expect answers_when_full([input]) == "error server-full\n"
}

test "a full server takes a last `ground` with no newline, and no other line" with scenarios {
  (input, is_ground) = each(
    ("ground", true),
    ("\r\n GROUND \r", true),
    ("groun", false),
    ("ground 0", false),
    ("hold", false),
    (" ", false),
    ("read\nground", false),
  )
  with_small_server(() => {
    expect ask("a", "altitude 30000") == "ok"
    for i in 1..places { occupy("occupant-{i}", :idle) }
    expect (run_script(input).join("\n"), field(ask("a", "target"), "altitude"))
      == if is_ground {
        ("ok\nerror server-full", "0.0ft")
      } else {
        ("error server-full", "30000.0ft")
      }
  })
}

test "a restart begins vented, with no report" with scenarios {
  with_server(() => {
    at_rest = ask("a", "read")
    fly_to("a", "100 10")
    expect ask("a", "check 1") == "ok" and ask("a", "wait 10").starts_with("ok")
    send_all("a", [
      "rate altitude 500",
      "rate airspeed 60",
      "limit altitude 5000",
      "limit airspeed 160",
    ])
    send_sigterm()
    start(arguments)
    expect ask("b", "limit") == no_limits
    expect ask("b", "rate") == "ok altitude=max airspeed=max"
    expect ask("b", "read") == at_rest and ask("b", "report").starts_with("error no-check")
  })
}

test "a bench with a misspelled name or a number out of range is refused" with scenarios {
  (right, wrong, name) = each(
    (`"leaks"`, `"leak"`, "leak"),
    (": 250", ": 0.999", "difference_pa_per_s"),
    (": 1200", ": 1000000.001", "pitot_pa_per_s"),
    (": 130000", ": 1000000.001", "max_pa"),
    (": 0.05", ": -0.05", "static_percent_per_min"),
  )
  expect startup_error(bench_file.replace(right, wrong)).contains(name)
}

test "a bench that can't rest at ground pressure is refused" with scenarios {
  (right, wrong, message) = each(
    ("130000", "100000", "the pump's range must include ground pressure"),
    ("106000", "100000", "the instrument's static range must include ground pressure"),
    ("-200", "200", "the instrument's range of differences must include 0"),
  )
  expect startup_error(bench_file.replace(right, wrong)).contains(message)
}

test "a bad table is refused, with the place to look" with scenarios {
  expect startup_error(table_text: table_file + "altitude,1500,99000\n")
    .contains("doesn't from 1000.000 to 1500.000")
  expect startup_error(table_text: "quantity,value,pascals\nmach,1,2\n").contains("line 2")
  expect startup_error(table_text: "quantity,value,pascals\n").contains("two rows for altitude")
}

fn expect_static_pressure(table_text: Str, altitude: Int, pressure: Str) {
  with_server(table_text: table_text, () => {
    expect ask("a", "altitude {altitude}") == "ok"
      and field(ask("a", "target"), "static") == pressure
  })
}

// The example table, with its altitudes last, and only as far as 19,000 ft.
fn rows_below_20000_ft() -> Text {
  lines = table_file.lines()
  airspeeds = lines.filter(line => line.starts_with("airspeed"))
  "{lines[0]}\n{airspeeds.join("\n")}\n{lines[1..23].join("\n")}\n"
}

test "a table whose last line has no newline is refused" with scenarios {
  last_row = each("altitude,20000,4656", "altitude,20000,46563.2")
  expect startup_error(table_text: rows_below_20000_ft() + last_row)
    .contains("check that the file is whole, and then add one")
}

test "a table's lines may end in LF or CRLF" with scenarios {
  whole = rows_below_20000_ft() + "altitude,20000,46563.2\n"
  expect_static_pressure(whole.replace("\n", each("\n", "\r\n")), 19_500, "47555.400Pa")
}

// The example table, with a column of notes that's empty but for these two.
fn with_notes(at_5000_ft: Str, at_40000_ft: Str) -> Text {
  table_file
    .replace("\n", ",\n")
    .replace("pascals,", "pascals,note")
    .replace(",\naltitude,6000,", ",{at_5000_ft}\naltitude,6000,")
    .replace(",\naltitude,41000,", ",{at_40000_ft}\naltitude,41000,")
}

test "a table with ditto marks for notes is refused" with scenarios {
  expect startup_error(table_text: with_notes(`"`, `"`)).contains("line 9 ")
}

test "a table's note may be quoted within its line" with scenarios {
  expect_static_pressure(with_notes(`"checked, 3"" hose"`, ""), 13_000, "61942.800Pa")
}

test "a shutdown doesn't wait for an idle or a waiting client" with scenarios {
  with_server(() => {
    expect ask("a", "read").starts_with("ok")
    expect ask("b", "altitude 30000\nwait 600") == "ok"
    since = checkpoint()
    send_sigterm()
    expect since.exit_codes() == [0]
    expect checkpoint().at - since.at < 1000
    waiting = write_bytes("b", "", 1s)
    expect waiting.bytes().is_empty() and waiting.is_closed()
  })
}
