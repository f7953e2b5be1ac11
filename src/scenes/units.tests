// Each connection's units, which change what it types and sees, and nothing that's stored.
import server/scenarios
import ../main { with_server }
import ./client { ask, field, fly_to, send_all }

test "each connection types and reads in its own units" with scenarios {
  with_server(() => {
    expect ask("a", "units m KM/H hpa") == "ok altitude=m airspeed=km/h pressure=hPa"
    expect ask("a", "units ft furlongs").starts_with("error usage")
    expect ask("b", "units") == "ok altitude=ft airspeed=kt pressure=Pa"
    fly_to("a", "3048 463")
    expect ask("a", "read")
      == "ok state=stable altitude=3048.0m airspeed=463.0km/h "
        + "static=696.816hPa pitot=801.798hPa difference=104.982hPa"
    expect ask("b", "read").starts_with("ok state=stable altitude=10000.0ft airspeed=250.0kt")

    // The bench's own static leak is 26 counts a tick here, or 15.6 Pa/min, at 2.7469 Pa a foot.
    expect ask("a", "check 10") == "ok" and ask("a", "wait 20").starts_with("ok")
    expect ask("a", "report").starts_with("ok seconds=10 altitude=-1.7m/min")
    expect ask("b", "report").starts_with("ok seconds=10 altitude=-5.7ft/min")
  })
}

test "targets, refusals and reports are in the connection's units too" with scenarios {
  with_server(() => {
    expect ask("a", "units m mph inHg").starts_with("ok")
    expect ask("a", "altitude 9e15").starts_with("error off-table")
    fly_to("a", "304.8 115.078")
    expect ask("b", "target").starts_with("ok altitude=1000.0ft airspeed=100.0kt")
    expect ask("a", "target")
      == "ok altitude=304.8m airspeed=115.1mph static=28.856inHg pitot=29.337inHg difference=0.481inHg"

    // The pitot hose is 1978.1 Pa below ground, and makes up 1 - exp(-0.1) of that, or 188.2 Pa.
    expect ask("a", "leak static 0") == "ok" and ask("a", "leak pitot 10") == "ok"
    expect ask("a", "check 60") == "ok" and ask("a", "wait 70").starts_with("ok")
    expect ask("a", "report").ends_with("pitot=0.056inHg/min difference=0.056inHg/min")
  })
}

test "every word of `units` counts, up to the last that fits on a line" with scenarios {
  with_server(() => {
    for count in 0..=508 {
      earlier = "units{" m".repeat(count)}"
      expect ask("a", "{earlier} ft") == "ok altitude=ft airspeed=kt pressure=Pa"
      expect ask("a", "{earlier} yd").starts_with("error usage")
      expect ask("a", "units") == "ok altitude=ft airspeed=kt pressure=Pa"
    }

    expect ask("a", "units m km/h hPa furlongs").starts_with("error usage")
    expect ask("a", "units") == "ok altitude=ft airspeed=kt pressure=Pa"
    expect ask("a", "units m km/h hPa inHg") == "ok altitude=m airspeed=km/h pressure=inHg"
  })
}

test "changing units never moves a target by a count" with scenarios {
  with_server(() => {
    expect ask("a", "goto 12345.678 123.456") == "ok"
    before = ask("a", "target")
    for label in ["m", "km/h", "inHg", "mph", "hPa", "ft", "kt", "Pa"] {
      expect ask("a", "units {label}").starts_with("ok") and ask("a", "target").starts_with("ok")
      expect ask("b", "target") == before
    }

    // Setting the airspeed alone doesn't take the altitude through the new units either.
    expect ask("a", "units m").starts_with("ok") and ask("a", "airspeed 100") == "ok"
    expect field(ask("b", "target"), "static") == field(before, "static")
  })
}

test "changing units never alters a rate" with scenarios {
  with_server(() => {
    send_all("a", ["rate altitude 123.449", "rate airspeed 12.351"])
    for label in ["m", "km/h", "inHg", "mph", "hPa", "ft", "kt", "Pa"] {
      send_all("a", ["units {label}", "rate"])
      expect ask("b", "rate") == "ok altitude=123.4ft/min airspeed=12.4kt/min"
    }
  })
}
