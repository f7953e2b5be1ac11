// What `trend` shows, whatever moved the hoses.
import server/scenarios { wait }
import ../main { with_server }
import ./client { ask, exchange, field, fly_to, no_trend, number }

test "a trend shows the last second of a ramp, in the connection's units" with scenarios {
  with_server(() => {
    expect ask("a", "trend") == no_trend and ask("a", "trend 1").starts_with("error usage")
    expect field(ask("a", "read"), "state") == "vented"

    // This is 100 ticks of 36.084 Pa, as the difference takes 10 s at 250 Pa/s.
    expect ask("a", "goto 1000 123.5") == "ok"
    wait(3s)
    expect ask("a", "trend").contains(" static=-21650.400Pa/min ")
    expect field(ask("a", "trend"), "altitude") == "6000.0ft/min"
    expect ask("b", "units m hPa").starts_with("ok")
    expect ask("b", "trend").starts_with("ok altitude=1828.8m/min")
    expect field(ask("b", "trend"), "static") == "-216.504hPa/min"
    expect ask("a", "wait 20").starts_with("ok") and ask("a", "trend") == no_trend
  })
}

test "a trend shows what the vent did, for a second" with scenarios {
  with_server(() => {
    fly_to("a", "10 10")
    expect exchange("a", "vent\ntrend\n", 2)[1]
      == "ok altitude=-600.0ft/min airspeed=-600.0kt/min static=2165.040Pa/min "
        + "pitot=1193.040Pa/min difference=-972.000Pa/min"
    wait(1s)
    expect ask("a", "trend") == no_trend
  })
}

test "a trend shows a leak, and is off the table if either end of its second is" with scenarios {
  with_server(() => {
    expect ask("a", "leak static 60") == "ok"
    fly_to("a", "300 0")
    expect ask("a", "check 2") == "ok"
    wait(300ms)
    expect field(ask("a", "trend"), "airspeed") == "off-table"
    wait(1s)
    expect -180.0 < number(ask("a", "trend"), "altitude") < -177.0

    // The hoses are back on target a tick after the check.
    wait(900ms)
    expect ask("a", "read").starts_with("ok state=settling altitude=300.0ft airspeed=0.0kt")
    expect field(ask("a", "trend"), "airspeed") == "off-table"
  })
}
