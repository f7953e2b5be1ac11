// The benches and tables that the server starts with, and those that it refuses.
import server/scenarios
import ../examples { bench_file, table_file }
import ../main { startup_error, with_server }
import ./client { ask, field, send_all }

fn expect_static_pressure(table_text: Str, altitude: Int, pressure: Str) {
  with_server(table_text: table_text, () => {
    expect ask("a", "altitude {altitude}") == "ok"
      and field(ask("a", "target"), "static") == pressure
  })
}

// The example table, with its altitudes last, and only as far as 19,000 ft.
fn rows_below_20000_ft() -> Text {
  lines = table_file.lines()
  airspeeds = lines.filter(line => line.starts_with("airspeed"))
  "{lines[0]}\n{airspeeds.join("\n")}\n{lines[1..23].join("\n")}\n"
}

// The example table, with a column of notes that's empty but for these two.
fn with_notes(at_5000_ft: Str, at_40000_ft: Str) -> Text {
  table_file
    .replace("\n", ",\n")
    .replace("pascals,", "pascals,note")
    .replace(",\naltitude,6000,", ",{at_5000_ft}\naltitude,6000,")
    .replace(",\naltitude,41000,", ",{at_40000_ft}\naltitude,41000,")
}

test "a bench with a misspelled name or a number out of range is refused" with scenarios {
  (right, wrong, name) = each(
    (`"leaks"`, `"leak"`, "leak"),
    (": 250", ": 0.999", "difference_pa_per_s"),
    (": 1200", ": 1000000.001", "pitot_pa_per_s"),
    (": 130000", ": 1000000.001", "max_pa"),
    (": 0.05", ": -0.05", "static_percent_per_min"),
  )
  expect startup_error(bench_file.replace(right, wrong)).contains(name)
}

test "a bench that can't rest at ground pressure is refused" with scenarios {
  (right, wrong, message) = each(
    ("130000", "100000", "the pump's range must include ground pressure"),
    ("106000", "100000", "the instrument's static range must include ground pressure"),
    ("-200", "200", "the instrument's range of differences must include 0"),
  )
  expect startup_error(bench_file.replace(right, wrong)).contains(message)
}

test "a bad table is refused, with the place to look" with scenarios {
  expect startup_error(table_text: table_file + "altitude,1500,99000\n")
    .contains("doesn't from 1000.000 to 1500.000")
  expect startup_error(table_text: "quantity,value,pascals\nmach,1,2\n").contains("line 2")
  expect startup_error(table_text: "quantity,value,pascals\n").contains("two rows for altitude")
}

test "a table whose last line has no newline is refused" with scenarios {
  last_row = each("altitude,20000,4656", "altitude,20000,46563.2")
  expect startup_error(table_text: rows_below_20000_ft() + last_row)
    .contains("check that the file is whole, and then add one")
}

test "a table's lines may end in LF or CRLF" with scenarios {
  whole = rows_below_20000_ft() + "altitude,20000,46563.2\n"
  expect_static_pressure(whole.replace("\n", each("\n", "\r\n")), 19_500, "47555.400Pa")
}

test "a table with ditto marks for notes is refused" with scenarios {
  expect startup_error(table_text: with_notes(`"`, `"`)).contains("line 9 ")
}

test "a table's note may be quoted within its line" with scenarios {
  expect_static_pressure(with_notes(`"checked, 3"" hose"`, ""), 13_000, "61942.800Pa")
}

test "a bench may leave out a leak, and a table's columns may be in any order" with scenarios {
  bench_text = bench_file.replace(`"static_percent_per_min": 0.05,`, "").replace("0.08", "6")
  rows = table_file.lines().map(line => line.split(',').list().reversed().join(","))
  with_server(bench_text, "{rows.join("\n")}\n", () => {
    send_all("a", ["altitude 300", "wait 10", "check 1", "wait 10"])
    expect ask("a", "report")
      == "ok seconds=1 altitude=0.0ft/min airspeed=40.0kt/min static=0.000Pa/min "
        + "pitot=64.800Pa/min difference=64.800Pa/min"
    expect ask("a", "goto 19500 95") == "ok"
    expect ask("a", "target")
      == "ok altitude=19500.0ft airspeed=95.0kt static=47555.400Pa pitot=49030.100Pa "
        + "difference=1474.700Pa"
  })
}
