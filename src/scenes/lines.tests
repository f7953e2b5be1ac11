// How lines are read, including those that are too long or have no newline.
import server/scenarios { wait }
import ../main { with_server }
import ./client { ask, field, last_answers, run_script, send_all }

test "case, spaces and blank lines don't matter" with scenarios {
  with_server(() => { expect ask("a", "\n \r\n  READ \r") == ask("a", "read") })
}

test "a usage error says how its command is written" with scenarios {
  with_server(() => {
    for (line, usage) in [
      ("goto 1", "goto ALTITUDE AIRSPEED"),
      ("rate 5", "rate [altitude|airspeed PER_MINUTE|max]"),
      ("leak 1", "leak static|pitot PERCENT_PER_MINUTE"),
      ("units yd", "units [ft|m] [kt|km/h|mph] [Pa|hPa|inHg]"),
      ("wait", "wait SECONDS"),
      ("vent x", "vent"),
    ] {
      expect ask("a", line) == "error usage {usage}"
    }

    expect last_answers("a", "limit 5\n") == ["error usage limit [altitude|airspeed N|max]"]
  })
}

test "a line of 1024 bytes is taken" with scenarios {
  with_server(() => {
    expect ask("a", "read{" ".repeat(1020)}").starts_with("ok state=vented")
  })
}

test "a last line with no newline is run if it's `ground`, and else refused" with scenarios {
  with_server(() => {
    answers = run_script("altitude 300\nwait 10\nGround")
    expect answers.size == 3 and answers[0] == "ok" and answers[2] == "ok"
    expect answers[1].starts_with("ok state=stable altitude=300.0ft ")
    expect field(ask("b", "target"), "altitude") == "0.0ft"

    refusal = run_script("altitude 30")
    expect refusal.size == 1 and refusal[0].starts_with("error unfinished-line ")
    expect field(ask("b", "target"), "altitude") == "0.0ft"
  })
}

// Each of a script's lines, the start of its answer, and the altitude that's then the target.
const script_lines: List<(Text, Text, Text)> = [
  ("altitude 12", "ok", "12.0ft"),
  ("wait 10", "ok state=stable", "12.0ft"),
  (" \tGrOuNd  \r", "ok", "0.0ft"),
  ("goto 30 0\r", "ok", "30.0ft"),
  ("ground 0", "error usage ", "30.0ft"),
  ("limit altitude 100", "ok", "30.0ft"),
  ("hold on", "error usage ", "30.0ft"),
]

test "wherever a script is cut, each line is answered, and only `ground` runs unfinished"
    with scenarios {
  with_server(() => {
    var script = "", starts = List<Text>(), altitude = "5.0ft"
    for (line, answer, next_altitude) in script_lines {
      for size in 0..=line.size {
        send_all("a", ["limit altitude max", "altitude 5"])
        answers = run_script(script + line[..size])
        (last, target): (List<Text>, Text) = match line[..size].trim().lower_ascii() {
          "" => ([], altitude)
          "ground" => (["ok"], "0.0ft")
          else => (["error unfinished-line "], altitude)
        }

        expect answers.size == starts.size + last.size
        for i, expected in starts + last { expect answers[i].starts_with(expected) }
        expect field(ask("a", "target"), "altitude") == target
      }

      script.add("{line}\n")
      starts.push(answer)
      altitude = next_altitude
    }
  })
}

test "a last line with no newline is no longer than any other" with scenarios {
  with_server(() => {
    expect run_script("ground{" ".repeat(1018)}") == ["ok"]
    expect run_script("ground{" ".repeat(each(1019, 1020, 5000))}") == ["error line-too-long"]
  })
}

test "what a web page can send isn't taken for an unfinished line" with scenarios {
  input = each(
    "POST / HTTP/1.1\r\n\r\nground",
    "\u{16}\u{3}\u{1}\u{2}\u{0}\u{1}\u{0}\u{1}\u{7c}\u{3}\u{3}",
  )
  with_server(() => {
    expect ask("a", "altitude 1000") == "ok" and run_script(input).is_empty()
    expect field(ask("a", "target"), "altitude") == "1000.0ft"
  })
}

test "a last `ground` with no newline doesn't run behind an interrupted wait" with scenarios {
  with_server(() => {
    answers = run_script("altitude 1000\nwait 60\nground", () => {
      wait(1s)
      expect ask("b", "altitude 2000") == "ok"
    })

    expect answers.size == 2 and answers[0] == "ok" and answers[1].starts_with("error interrupted ")
    expect field(ask("b", "target"), "altitude") == "2000.0ft"
  })
}

test "a last `ground` with no newline doesn't run behind a refused limit" with scenarios {
  with_server(() => {
    answers = run_script("altitude 1000\nlimit altitude 500\nground")
    expect answers.size == 2 and answers[1].starts_with("error static-limit ")
    expect field(ask("b", "target"), "altitude") == "1000.0ft"
  })
}
