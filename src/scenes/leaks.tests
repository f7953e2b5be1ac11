// Leaks, leak checks and their reports.
import tasks
import server/scenarios { wait }
import ../main { with_server }
import ./client { ask, field, fly_to, number, on_the_ground, send_all }

test "a ramp stalls where a leak matches the pump, and can still come back" with scenarios {
  with_server(() => {
    // This leaks a tenth of the gap each second, so the pump's 1200 Pa/s holds a gap of 12,000 Pa.
    // A tick's drift rounds up to all that the pump has 0.05 Pa before that.
    expect ask("a", "leak pitot 600") == "ok" and ask("a", "goto 10000 0") == "ok"
    expect ask("a", "wait 200").starts_with("error timeout")
    expect ask("a", "read").ends_with("static=89325.050Pa pitot=89325.050Pa difference=0.000Pa")
    expect ask("a", "leak pitot 601").starts_with("error leak-too-large")

    expect ask("a", "ground") == "ok" and ask("a", "wait 40").starts_with("ok")
    expect ask("a", "vent") == "ok"
  })
}

test "mending a leak lets a stalled ramp finish" with scenarios {
  with_server(() => {
    expect ask("a", "leak static 60000") == "ok" and ask("a", "altitude 1000") == "ok"
    expect ask("a", "wait 30").starts_with("error timeout")
    expect ask("b", "leak static 0") == "ok"
    expect ask("a", "wait 30").starts_with("ok state=stable altitude=1000.0ft")
  })
}

test "a leak check reports the drift per minute, and then regains the target" with scenarios {
  with_server(() => {
    expect ask("a", "leak static 1") == "ok" and ask("a", "leak pitot 0") == "ok"
    fly_to("a", "10000 250")
    before = ask("a", "read")
    expect ask("a", "check 30") == "ok"
    wait(29s)
    expect field(ask("a", "read"), "state") == "checking"
    for line in ["report", "check 5", "altitude 0"] {
      expect ask("b", line).starts_with("error checking")
    }

    expect ask("a", "wait 10") == before

    // The gap of 31643.4 Pa shrinks by 1 - exp(-0.005), or 157.82 Pa, in the half minute. On the
    // table, a foot is 2.7469 Pa there, and a knot is 85.1 Pa.
    report = ask("a", "report")
    expect report.starts_with("ok seconds=30 altitude=-114.9ft/min airspeed=-3.7kt/min")
    expect 315.6 < number(report, "static") < 315.7 and field(report, "pitot") == "0.000Pa/min"
    expect number(report, "difference") == -number(report, "static")
  })
}

test "a long leak check reports its average rate" with scenarios {
  with_server(() => {
    expect ask("a", "leak static 1") == "ok" and ask("a", "leak pitot 1") == "ok"
    fly_to("a", "10000 0")
    expect ask("a", "check 300") == "ok" and ask("a", "wait 320").starts_with("ok")

    // The gap of 31643.4 Pa shrinks by 1 - exp(-0.05), or 1543.27 Pa, in the five minutes.
    report = ask("a", "report")
    expect report.starts_with("ok seconds=300") and 308.6 < number(report, "static") < 308.7
  })
}

test "a report and the leaks outlast new targets, a landing and the vent" with scenarios {
  with_server(() => {
    expect ask("a", "leak static 2") == "ok" and ask("a", "leak pitot 1") == "ok"
    fly_to("a", "1000 100")
    expect ask("a", "check 5") == "ok" and ask("a", "wait 10").starts_with("ok")
    report = ask("a", "report")
    expect report.starts_with("ok seconds=5")
    for line in ["goto 500 50", "hold", "ground", "wait 60", "vent", "goto 1000 100", "wait 60"] {
      expect ask("a", line).starts_with("ok") and ask("b", "report") == report
    }

    // The same check gives the same figures, so the leaks are as they were set.
    expect ask("a", "check 5") == "ok" and ask("a", "wait 10").starts_with("ok")
    expect ask("a", "report") == report
  })
}

test "a leak check needs stable readings" with scenarios {
  with_server(() => {
    expect ask("a", "report").starts_with("error no-check")
    expect ask("a", "check 5").starts_with("error not-stable")
    expect ask("a", "altitude 1000") == "ok" and ask("a", "check 5").starts_with("error not-stable")
  })
}

test "vented readings end a wait, but won't do for a leak check" with scenarios {
  with_server(() => {
    expect ask("a", "wait 0") == "ok state=vented {on_the_ground}"
    expect ask("a", "check 5")
      == "error not-stable a leak check needs stable readings, with the vent shut"
    expect ask("a", "report")
      == "error check-refused this connection's latest leak check was refused"
    expect ask("b", "report") == "error no-check no leak check has been run"
  })
}

test "a leak check is abandoned before the difference reaches its limit" with scenarios {
  with_server(() => {
    expect ask("a", "leak static 1") == "ok"
    fly_to("a", "10000 0")
    expect ask("a", "check 10") == "ok" and ask("a", "wait 20").starts_with("ok")
    expect field(ask("a", "report"), "airspeed") == "off-table"  // The difference was below zero.

    // At about 5 Pa/s, the difference would pass -200 Pa after 40 s.
    expect ask("a", "check 600") == "ok" and ask("a", "wait 50").starts_with("ok")
    expect ask("a", "report").starts_with("error check-abandoned")
  })
}

test "a leak check that's interrupted leaves no report" with scenarios {
  with_server(() => {
    fly_to("a", "10 0")
    expect ask("a", "check 1") == "ok" and ask("a", "wait 10").starts_with("ok")
    expect ask("a", "check 60") == "ok" and ask("b", each("hold", "ground", "vent")) == "ok"
    expect ask("a", "wait 10").starts_with("ok")
    expect ask("a", "report").starts_with("error check-canceled")
  })
}

test "of several leak checks that are asked for at once, one runs" with scenarios {
  with_server(() => {
    fly_to("a", "10 0")
    answers = simulate(only: [], () => tasks.map_index(3, i => ask("client-{i}", "check 600")))
    expect answers.count(answer => answer == "ok") == 1
    expect answers.count(answer => answer.starts_with("error checking")) == 2
  })
}

test "a refused check doesn't get an earlier test point's report" with scenarios {
  with_server(() => {
    send_all("a", ["goto 300 10", "wait 10", "check 1", "wait 10"])
    earlier = "ok seconds=1 altitude=-0.2ft/min airspeed=0.0kt/min static=0.600Pa/min "
      + "pitot=0.600Pa/min difference=0.000Pa/min"
    expect ask("a", "report") == earlier
    expect ask("a", "altitude 600") == "ok" and ask("a", "check 1").starts_with("error not-stable ")
    send_all("a", ["wait 10"])
    expect ask("a", "report").starts_with("error check-refused ") and ask("b", "report") == earlier

    send_all("a", ["leak static 5", "check 2", "wait 10"])
    expect ask("a", "report")
      == "ok seconds=2 altitude=-29.9ft/min airspeed=-65.6kt/min static=108.000Pa/min "
        + "pitot=1.800Pa/min difference=-106.200Pa/min"
    expect ask("a", "check soon").starts_with("error usage ")
    expect ask("a", "report").starts_with("error check-refused ")
  })
}

// Between them, these get a check accepted, cut short, and refused with each code.
table CheckStep | line: Str {
  check         | "check 1"
  long_check    | "  CHECK 600"
  no_length     | "Check"
  bad_length    | "check 0"
  settle        | "wait 5"
  climb         | "altitude 10"
  ground        | "ground"
  vent          | "vent"
  mistyped      | "report now"
  units         | "units ft"
}

type Technician = ann | bob

test "a report is refused just when its connection's latest check was" (
  steps: List<(Technician, CheckStep)>,
) with scenarios {
  with_server(() => {
    send_all("a", ["goto 0 0", "check 1", "wait 5"])
    var refused = Set<Technician>()
    for (sender, step) in steps {
      answer = ask(sender.name, step.line)
      if step is :check | :long_check | :no_length | :bad_length {
        if answer == "ok" { refused.swap_remove(sender) } else { refused.add(sender) }
      }

      // A check may end between these, so the report is one of the two that an onlooker gets.
      for asker in Technician.all {
        before = ask("a", "report")
        report = ask(asker.name, "report")
        expect report.starts_with("error check-refused ") == refused.has(asker)
        expect refused.has(asker) or report == before or report == ask("a", "report")
      }
    }
  })
}

test "README.md's leak check" with scenarios {
  with_server(() => {
    arrived = "ok state=stable altitude=2000.0ft airspeed=100.0kt static=94212.900Pa "
      + "pitot=95843.200Pa difference=1630.300Pa"
    expect ask("a", "goto 2000 100") == "ok" and ask("a", "wait 60") == arrived
    send_all("a", ["leak static 2", "check 10"])
    expect ask("a", "wait 60") == arrived
    expect ask("a", "report")
      == "ok seconds=10 altitude=-40.5ft/min airspeed=-4.4kt/min static=142.038Pa/min "
        + "pitot=4.200Pa/min difference=-137.838Pa/min"
    expect ask("a", "vent") == "error not-near-ground both hoses must be near ground pressure first"
    expect ask("a", "ground") == "ok" and ask("a", "wait 60") == "ok state=stable {on_the_ground}"
    expect ask("a", "vent") == "ok"
  })
}
