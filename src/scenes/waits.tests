// What a `wait` answers and when, if nobody interrupts it.
import tasks
import server/scenarios { checkpoint, close, wait }
import ../main { with_server }
import ./client { ask, exchange, field, send_all }

test "a wait ends two seconds after the hoses arrive" with scenarios {
  with_server(() => {
    since = checkpoint()
    expect ask("a", "altitude 1000") == "ok"  // This takes 9.1 s.
    expect field(ask("a", "read"), "state") == "ramping"
    expect ask("a", "wait 10").starts_with("error timeout")
    expect field(ask("a", "read"), "state") == "settling"
    expect ask("a", "wait 60").starts_with("ok state=stable altitude=1000.0ft airspeed=0.0kt")
    expect 11_100 <= checkpoint().at - since.at <= 11_400

    // The same target again doesn't disturb anything, but any other does.
    expect ask("a", "altitude 1000") == "ok" and ask("a", "wait 0").starts_with("ok state=stable")
    expect ask("a", "altitude 1000.001") == "ok" and ask("a", "wait 0").starts_with("error timeout")
  })
}

test "a wait may have decimal places, and a check may have zeros there" with scenarios {
  with_server(() => {
    expect ask("a", "altitude 300") == "ok"
    since = checkpoint()
    expect ask("a", "wait 0.5").starts_with("error timeout ")
    expect 500 <= checkpoint().at - since.at < 1000
    expect ask("a", "wait 10.0").starts_with("ok state=stable altitude=300.0ft ")
    send_all("a", ["check 2.000", "wait 9.999"])
    expect ask("a", "report")
      == "ok seconds=2 altitude=-0.2ft/min airspeed=0.0kt/min static=0.600Pa/min "
        + "pitot=0.600Pa/min difference=0.000Pa/min"
    for line in ["check 2.5", "wait 0.0001", "wait -0.5", "wait 86400.001"] {
      expect ask("a", line).starts_with("error usage ")
    }
  })
}

type Milliseconds = Int where 0 <= it <= 3000

test "a wait times out after just as long as it was given" (timeout: Milliseconds) with scenarios {
  with_server(() => {
    expect ask("a", "altitude 30000") == "ok"
    before_read = checkpoint()
    send_all("a", ["read"])
    since = checkpoint()
    expect ask("a", "wait {timeout / 1000}.{(timeout % 1000).zero_pad(3)}")
      .starts_with("error timeout ")

    // The simulated network delays any answer, by a time that varies by a millisecond or two.
    round_trip = since.at - before_read.at
    expect (checkpoint().at - since.at - round_trip - timeout).abs() <= 2
  })
}

test "no wait misses stable readings that another client ends at once" with scenarios {
  with_server(() => {
    expect ask("a", "altitude 100") == "ok"
    lines = ["wait 20", "wait 60\naltitude 30000", "wait 21"]
    answers = simulate(only: [], () => tasks.map(lines, line => ask(line, line)))
    expect answers.all(answer => answer.starts_with("ok state=stable altitude=100.0ft"))

    // A wait that begins afterward isn't given those old readings.
    expect ask("a", "wait 20").starts_with("error timeout")
  })
}

test "commands that follow a wait are held until it ends" with scenarios {
  with_server(() => {
    expect ask("a", "altitude 100\nwait 60\naltitude 200") == "ok"
    expect field(ask("b", "target"), "altitude") == "100.0ft"
    wait(4s)
    expect field(ask("b", "target"), "altitude") == "200.0ft"
  })
}

test "a script that's left undisturbed runs to its end, past a timeout" with scenarios {
  with_server(() => {
    answers = exchange("a", "altitude 100\nwait 0\nwait 60\nground\nwait 60\nvent\n", 6)
    expect answers.size == 6 and [answers[0], answers[3], answers[5]] == ["ok", "ok", "ok"]
    expect answers[1].starts_with("error timeout")
    expect answers[2].starts_with("ok state=stable altitude=100.0ft")
    expect answers[4].starts_with("ok state=stable altitude=0.0ft")
  })
}

test "a command behind a wait still runs when its client has closed the connection" with scenarios {
  with_server(() => {
    expect ask("script", "altitude 1000\nwait 600\naltitude 30000") == "ok"
    close("script")
    expect ask("a", "wait 60").starts_with("ok state=stable altitude=1000.0ft")
    expect field(ask("a", "target"), "altitude") == "30000.0ft"
  })
}
