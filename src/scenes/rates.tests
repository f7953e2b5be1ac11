// Setting the rates, and the ramps that keep to them.
import tasks
import server/scenarios { checkpoint, wait }
import ../main { with_server }
import ./client {
  ask, at_300_ft, exchange, expect_stable, field, fly_to, no_trend, number, send_all,
}

test "rates are shared, and each connection types and reads them in its own units" with scenarios {
  with_server(() => {
    expect ask("a", "rate") == "ok altitude=max airspeed=max" and ask("a", "trend") == no_trend
    for arguments_after_rate in [
      "altitude 0.999",
      "altitude -500",
      "airspeed 100000.001",
      "500",
      "max",
      "altitude",
      "altitude 0",
      "altitude 1.0001",
      "altitude 500 max",
      "static 500",
      "static max",
    ] {
      expect ask("a", "rate {arguments_after_rate}").starts_with("error usage")
      expect ask("a", "rate") == "ok altitude=max airspeed=max"
    }

    expect ask("a", "rate altitude 1000") == "ok" and ask("a", "units m km/h").starts_with("ok")
    expect ask("a", "rate airspeed 185.2") == "ok"
    expect ask("a", "rate") == "ok altitude=304.8m/min airspeed=185.2km/h/min"
    expect ask("b", "rate") == "ok altitude=1000.0ft/min airspeed=100.0kt/min"
    expect field(ask("a", "read"), "state") == "vented"

    // The range is for the number that's typed, whatever that comes to in feet or knots.
    expect ask("a", "rate altitude 100000") == "ok" and ask("a", "rate airspeed 1") == "ok"
    expect ask("b", "rate") == "ok altitude=328084.0ft/min airspeed=0.5kt/min"
    expect ask("b", "rate altitude max") == "ok"
    expect ask("a", "rate") == "ok altitude=max airspeed=1.0km/h/min"
  })
}

test "clients that set the two rates at once both get their way" with scenarios {
  with_server(() => {
    lines = ["rate altitude 500", "rate airspeed 60", "goto 1000 100"]
    expect simulate(only: [], () => tasks.map(lines, line => ask(line, line))) == ["ok", "ok", "ok"]
    expect ask("a", "rate") == "ok altitude=500.0ft/min airspeed=60.0kt/min"
  })
}

test "a climb and a descent keep to the altitude rate" with scenarios {
  with_server(() => {
    send_all("a", ["rate altitude 600"])
    since = checkpoint()
    send_all("a", ["altitude 50"])
    wait(3s)
    expect ask("a", "trend\nwait 10").starts_with("ok altitude=600.1ft/min airspeed=0.0kt/min")
    readings =
      "altitude=50.0ft airspeed=0.0kt static=101144.580Pa pitot=101144.580Pa difference=0.000Pa"
    expect_stable("a", readings, since.at, 7.0)
    expect ask("a", "trend") == no_trend

    send_all("a", ["altitude 0"])
    wait(3s)
    expect field(ask("a", "trend"), "altitude") == "-600.1ft/min"
  })
}

test "an airspeed rate is steady in knots, and not in pascals" with scenarios {
  with_server(() => {
    send_all("a", ["rate airspeed 600"])
    since = checkpoint()
    send_all("a", ["airspeed 60"])
    wait(3s)
    expect 28.0 <= number(ask("a", "read"), "airspeed") <= 32.0
    expect field(ask("a", "trend\nwait 10"), "airspeed") == "600.0kt/min"
    readings =
      "altitude=0.0ft airspeed=60.0kt static=101325.000Pa pitot=101909.800Pa difference=584.800Pa"
    expect_stable("a", readings, since.at, 8.0)
  })
}

test "the tighter rate sets the pace of both" with scenarios {
  with_server(() => {
    send_all("a", ["rate altitude 600", "rate airspeed 600"])
    since = checkpoint()
    send_all("a", ["goto 50 10"])
    wait(3s)
    expect ask("a", "trend\nwait 10").starts_with("ok altitude=600.1ft/min airspeed=120.0kt/min")
    readings =
      "altitude=50.0ft airspeed=10.0kt static=101144.580Pa pitot=101160.780Pa difference=16.200Pa"
    expect_stable("a", readings, since.at, 7.0)
  })
}

test "a rate that the instrument can't take is kept, but isn't reached" with scenarios {
  with_server(() => {
    send_all("a", ["rate altitude 20000", "altitude 500"])
    wait(3s)
    expect -24_000.0 <= number(ask("a", "trend"), "static") <= -24_000.0 * 0.97
    expect field(ask("a", "rate"), "altitude") == "20000.0ft/min"
  })
}

test "a new rate applies to a ramp that's under way, and doesn't interrupt a wait" with scenarios {
  with_server(() => {
    send_all("a", ["rate altitude 60"])
    since = checkpoint()
    send_all("a", ["altitude 300\nwait 10"])
    wait(2s)
    expect ask("b", "rate altitude max") == "ok"
    expect_stable("a", at_300_ft, since.at, 6.7)
  })
}

test "a rate doesn't restart the settling time, or cancel a leak check" with scenarios {
  with_server(() => {
    fly_to("a", "10 0")
    send_all("a", ["rate altitude 1", "wait 0", "check 5", "rate airspeed 1", "wait 10", "report"])
  })
}

test "`ground` ignores a forgotten rate, which is kept for the next target" with scenarios {
  with_server(() => {
    send_all("a", ["altitude 300", "wait 10", "rate altitude 1", "goto 0 0"])
    wait(2s)
    reading = ask("a", "read")
    expect field(reading, "state") == "ramping" and number(reading, "altitude") > 299.0
    answers = exchange("a", "ground\ngoto 0 0\nrate altitude 2\nwait 6\n", 4)
    expect answers[..3] == ["ok", "ok", "ok"]
    expect answers[3].starts_with("ok state=stable altitude=0.0ft ")
    expect ask("a", "rate") == "ok altitude=2.0ft/min airspeed=max"
    expect ask("a", "altitude 300") == "ok" and ask("a", "wait 6").starts_with("error timeout")
  })
}

test "a leak may outrun a rate, but regaining the target keeps to it" with scenarios {
  with_server(() => {
    send_all("a", ["altitude 300", "wait 10", "rate altitude 60", "leak static 60"])
    since = checkpoint()
    send_all("a", ["check 1\nwait 10"])
    expect_stable("a", at_300_ft, since.at, 6.0)
    expect ask("a", "report")
      == "ok seconds=1 altitude=-179.2ft/min airspeed=off-table static=646.560Pa/min "
        + "pitot=0.600Pa/min difference=-645.960Pa/min"
  })
}

test "README.md's vertical speed test" with scenarios {
  with_server(() => {
    send_all("a", ["rate altitude 500", "altitude 250"])
    expect ask("a", "wait 10").starts_with("error timeout")
    expect ask("a", "trend")
      == "ok altitude=500.0ft/min airspeed=0.0kt/min static=-1804.200Pa/min "
        + "pitot=-1804.200Pa/min difference=0.000Pa/min"
    expect ask("a", "wait 30")
      == "ok state=stable altitude=250.0ft airspeed=0.0kt static=100422.900Pa "
        + "pitot=100422.900Pa difference=0.000Pa"
    send_all("a", ["rate altitude 1000", "altitude 0"])
    expect ask("a", "wait 10").starts_with("error timeout")
    expect ask("a", "trend")
      == "ok altitude=-1000.0ft/min airspeed=0.0kt/min static=3608.400Pa/min "
        + "pitot=3608.400Pa/min difference=0.000Pa/min"
  })
}
