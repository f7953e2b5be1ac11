// Setting a target, the ramp to it, and the way back to the ground and the vent.
import tasks
import server/scenarios { wait }
import ../examples { bench_file }
import ../main { with_server }
import ./client { ask, expect_closing_error, field, number, on_the_ground, send_all }

test "the hoses start at ground pressure" with scenarios {
  with_server(() => { expect ask("a", "read") == "ok state=vented {on_the_ground}" })
}

test "a ramp takes real time, and ends exactly on its target" with scenarios {
  with_server(() => {
    arrived = "altitude=10000.0ft airspeed=250.0kt static=69681.600Pa pitot=80179.800Pa "
      + "difference=10498.200Pa"
    expect ask("a", "goto 10000 250") == "ok"
    expect ask("b", "target") == "ok {arrived}"

    // The static pressure has 31643.4 Pa to fall at 400 Pa/s, and the difference keeps step.
    wait(39s)
    halfway = ask("b", "read")
    expect 85_400.0 < number(halfway, "static") < 85_700.0
    expect 5180.0 < number(halfway, "difference") < 5300.0

    wait(41s)
    expect ask("b", "read").ends_with(arrived)
  })
}

test "a refused target says why, and changes nothing" with scenarios {
  with_server(() => {
    expect ask("a", "goto -1000 100") == "ok"
    before = ask("a", "target")
    for (line, code) in [
      ("goto 60000.001 0", "off-table"),
      ("goto 0 -1", "off-table"),
      ("altitude 9e15", "off-table"),
      ("goto 55000 200", "static-limit"),
      ("altitude -2000", "static-limit"),
      ("goto 30000 450", "difference-limit"),
      ("airspeed 400", "pump-range"),
      ("goto 1000", "usage"),
      ("altitude high", "usage"),
    ] {
      expect ask("a", line).starts_with("error {code} ")
      expect ask("a", "target") == before
    }
  })
}

test "where a target has several faults, one code wins" with scenarios {
  with_server(() => {
    expect ask("a", "goto 55000 501").starts_with("error off-table ")
    expect ask("a", "goto 55000 480").starts_with("error static-limit ")
    expect ask("a", "goto -1000 480").starts_with("error difference-limit ")
    send_all("a", ["altitude 10", "wait 10", "check 60"])
    expect ask("a", "altitude 70000").starts_with("error off-table ")
    expect ask("a", "altitude 55000").starts_with("error checking ")
  })
}

test "clients that set altitude and airspeed at once both get their way" with scenarios {
  with_server(() => {
    lines = ["altitude 10000", "airspeed 250"]
    expect simulate(only: [], () => tasks.map(lines, line => ask(line, line))) == ["ok", "ok"]
    expect ask("a", "target").starts_with("ok altitude=10000.0ft airspeed=250.0kt")
  })
}

test "of two targets that the pump can't make together, just one is taken" with scenarios {
  with_server(() => {
    lines = ["altitude -1000", "airspeed 400"]
    answers = simulate(only: [], () => tasks.map(lines, line => ask(line, line))).sorted()
    expect answers[0].starts_with("error pump-range") and answers[1] == "ok"
  })
}

test "hold stops a ramp where it is" with scenarios {
  with_server(() => {
    expect ask("a", "goto 10000 250") == "ok"
    wait(10s)
    expect ask("a", "hold") == "ok"
    held = field(ask("a", "read"), "static")
    expect field(ask("a", "wait 3"), "static") == held and held != "101325.000Pa"
  })
}

test "a flight ends with a ramp to the ground, and then the vent" with scenarios {
  with_server(() => {
    at_rest = ask("a", "read")
    expect ask("a", "goto 3000 120") == "ok" and ask("a", "wait 60").starts_with("ok")
    expect ask("a", "vent").starts_with("error not-near-ground")
    expect ask("a", "ground") == "ok"
    expect ask("a", "vent").starts_with("error not-near-ground")
    expect ask("a", "wait 60").starts_with("ok state=stable altitude=0.0ft airspeed=0.0kt")
    expect ask("a", "vent") == "ok"
    expect ask("a", "read") == at_rest
  })
}

test "at a high airfield, the ground is at the bench's pressure and not at 0 ft" with scenarios {
  with_server(bench_text: bench_file.replace("101325", "84307.3"), () => {
    expect ask("a", "read")
      == "ok state=vented altitude=5000.0ft airspeed=0.0kt static=84307.300Pa "
        + "pitot=84307.300Pa difference=0.000Pa"
    expect ask("a", "altitude 4900") == "ok"
    expect ask("a", "wait 10")
      == "ok state=stable altitude=4900.0ft airspeed=0.0kt static=84627.620Pa "
        + "pitot=84627.620Pa difference=0.000Pa"
    expect_closing_error("b", "static-limit", input: "limit altitude 4950\n")
    expect ask("a", "vent").starts_with("error not-near-ground ")
    expect ask("a", "ground") == "ok" and field(ask("a", "wait 10"), "altitude") == "5000.0ft"
    expect ask("a", "vent") == "ok"
  })
}

test "a target closes the vent, even at ground pressure" with scenarios {
  with_server(() => {
    expect ask("a", each("goto 0 0", "altitude 0", "airspeed 0")) == "ok"
    expect field(ask("a", "read"), "state") == "stable"

    // Nothing opens it again but `vent`.
    expect ask("a", "ground") == "ok" and ask("a", "hold") == "ok"
    expect field(ask("a", "read"), "state") == "stable"
  })
}

test "a vent that races with a new target leaves the set in one state or the other" with scenarios {
  with_server(() => {
    lines = ["altitude 1000", "vent"]
    answers = simulate(only: [], () => tasks.map(lines, line => ask(line, line)))
    end = ask("a", "wait 60")
    expect end.starts_with("ok state=stable altitude=1000.0ft")
      or (answers[1] == "ok" and end.starts_with("ok state=vented altitude=0.0ft"))
  })
}
