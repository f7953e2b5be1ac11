// Setting the limits, the targets that they refuse, and the script that a refused one stops.
import tasks
import server/scenarios { checkpoint, close, wait, write_bytes }
import ../main { with_server }
import ./client {
  ask, at_300_ft, exchange, expect_closing_error, expect_stable, field, no_limits, send_all,
}

// Expects a new connection to be refused with that code, and to get no further.
fn expect_refused_limit(line: Str, code: Str) {
  before = ask("a", "target")
  expect_closing_error("refused", code, input: "{line}\ngoto 7 7\n")
  close("refused")
  expect ask("a", "target") == before
}

test "limits are shared, and leave the vent open" with scenarios {
  with_server(() => {
    expect ask("a", "limit") == no_limits
    for arguments_after_limit in [
      "altitude",
      "5000",
      "static 5000",
      "max",
      "static max",
      "altitude high",
      "altitude 1.0001",
      "altitude 5000 max",
    ] {
      expect_refused_limit("limit {arguments_after_limit}", "usage")
      expect ask("a", "limit") == no_limits
    }

    expect ask("a", "limit altitude 20000") == "ok" and ask("a", "limit airspeed 160") == "ok"
    expect ask("b", "limit") == "ok altitude=20000.0ft airspeed=160.0kt"
    expect field(ask("b", "read"), "state") == "vented"
  })
}

test "an airspeed beyond the limit is refused, and one at it is taken" with scenarios {
  with_server(() => {
    send_all("a", ["limit airspeed 160"])
    for line in ["airspeed 160.001", "goto 100 400"] {
      expect ask("b", line).starts_with("error difference-limit ")
    }

    expect field(ask("b", "read"), "state") == "vented"
    expect ask("b", "airspeed 160") == "ok"
    expect ask("b", "target")
      == "ok altitude=0.0ft airspeed=160.0kt static=101325.000Pa pitot=105535.800Pa "
        + "difference=4210.800Pa"
  })
}

test "an altitude beyond the limit is refused, until `max` brings back the bench's" with scenarios {
  with_server(() => {
    send_all("a", ["limit altitude 300"])
    expect ask("a", "altitude 301").starts_with("error static-limit ")
    expect ask("a", "altitude 300") == "ok"
    expect ask("a", "wait 10") == "ok state=stable {at_300_ft}"
    expect ask("a", "altitude -500") == "ok"
    expect ask("a", "limit altitude max") == "ok" and ask("a", "altitude 301") == "ok"
    expect ask("a", "altitude 55000").starts_with("error static-limit ")
  })
}

test "a limit that the pump couldn't reach from here is taken" with scenarios {
  with_server(() => {
    expect ask("a", "limit airspeed 440") == "ok"
    expect ask("a", "airspeed 440").starts_with("error pump-range ")
    expect ask("a", "goto 10000 440") == "ok"
    expect ask("a", "target")
      == "ok altitude=10000.0ft airspeed=440.0kt static=69681.600Pa pitot=104690.800Pa "
        + "difference=35009.200Pa"
  })
}

test "a leak check is abandoned at the airspeed limit, and finishes just under it" with scenarios {
  with_server(() => {
    send_all("a", ["limit airspeed 20", "goto 600 20", "wait 10", "check 1", "wait 10"])
    expect ask("a", "report").starts_with("error check-abandoned ")
    send_all("a", ["airspeed 19", "wait 10", "check 1", "wait 10"])
    expect ask("a", "report")
      == "ok seconds=1 altitude=-0.4ft/min airspeed=0.1kt/min static=1.200Pa/min "
        + "pitot=1.800Pa/min difference=0.600Pa/min"
  })
}

test "limits are in the connection's units, and outlast units, `ground` and `vent`" with scenarios {
  with_server(() => {
    send_all("a", ["units m km/h", "limit altitude 3048", "limit airspeed 185.2"])
    expect ask("a", "limit") == "ok altitude=3048.0m airspeed=185.2km/h"
    send_all("a", ["ground", "vent", "units ft mph"])
    expect ask("b", "limit") == "ok altitude=10000.0ft airspeed=100.0kt"
  })
}

test "a later limit replaces an earlier one, unless it's refused" with scenarios {
  with_server(() => {
    for knots in [100, 200, 150] {
      expect ask("a", "limit airspeed {knots}") == "ok"
      expect field(ask("a", "limit"), "airspeed") == "{knots}.0kt"
    }

    for (line, code) in [
      ("limit altitude 60001", "off-table"),
      ("limit altitude 9e15", "off-table"),
      ("limit airspeed -1", "off-table"),
      ("limit altitude 55000", "static-limit"),
      ("limit airspeed 480", "difference-limit"),
    ] {
      expect_refused_limit(line, code)
      expect ask("a", "limit") == "ok altitude=max airspeed=150.0kt"
    }
  })
}

test "a limit doesn't interrupt a wait, or restart the settling time" with scenarios {
  with_server(() => {
    since = checkpoint()
    send_all("a", ["altitude 300\nwait 10"])
    wait(1s)
    expect ask("b", "limit altitude 5000") == "ok"
    expect_stable("a", at_300_ft, since.at, 4.8)
    expect ask("b", "limit airspeed 160") == "ok" and field(ask("b", "read"), "state") == "stable"
  })
}

test "a limit is refused while the target, the hoses or the ground is beyond it" with scenarios {
  (line, code) =
    each(("limit altitude 500", "static-limit"), ("limit airspeed 50", "difference-limit"))
  with_server(() => {
    send_all("a", ["goto 1000 100"])
    expect_refused_limit(line, code)
    send_all("a", ["wait 60", "ground"])
    expect_refused_limit(line, code)
    send_all("a", ["altitude -1000", "wait 60"])
    expect_refused_limit("limit altitude -500", "static-limit")
    expect ask("b", "limit") == no_limits and ask("b", line) == "ok"
  })
}

test "of a limit and a target beyond it that are sent at once, just one is taken" with scenarios {
  with_server(() => {
    lines = ["limit airspeed 160", "airspeed 400"]
    answers = simulate(only: [], () => tasks.map(lines, line => ask(line, line)))
    sorted = answers.sorted()
    expect sorted[0].starts_with("error difference-limit ") and sorted[1] == "ok"
    expect (field(ask("a", "limit"), "airspeed"), field(ask("a", "target"), "airspeed"))
      == if answers[0] == "ok" { ("160.0kt", "0.0kt") } else { ("max", "400.0kt") }
  })
}

test "a script stops at a mistyped limit" with scenarios {
  with_server(() => {
    expect_closing_error("a", "usage", input: "limit airspeed 160kt\nairspeed 400\n")
    expect field(ask("b", "read"), "state") == "vented"
    expect ask("b", "limit airspeed 160") == "ok"
    expect ask("b", "airspeed 400").starts_with("error difference-limit ")
    expect ask("b", "limit") == "ok altitude=max airspeed=160.0kt"
  })
}

test "a refused limit leaves the target, the limits and another client's wait" with scenarios {
  with_server(() => {
    expect ask("a", "goto 300 20") == "ok"
    expect write_bytes("c", "wait 10\n", 100ms).bytes().is_empty()
    expect_closing_error("a", "static-limit", input: "limit altitude 100\naltitude 5000\n")
    arrived = "ok state=stable altitude=300.0ft airspeed=20.0kt static=100242.480Pa "
      + "pitot=100307.380Pa difference=64.900Pa"
    expect exchange("c", "", 1) == [arrived] and ask("c", "limit") == no_limits
  })
}
