// The server keeps real time, even if its machine stalls.
import server/scenarios { checkpoint, wait, write_bytes }
import ../main { with_server }
import ./client { ask, exchange, field, fly_to, number }

// Freezes the server for a while, and returns a second before it runs again.
fn stall(time: Duration) {
  scenarios.main_host().pause(time)
  wait(time - 1s)
}

test "the ticks that a stall missed are made up" with scenarios {
  with_server(() => {
    since = checkpoint()
    expect ask("a", "altitude 10000") == "ok"
    stall(30s)
    fallen = 101_325.0 - number(ask("a", "read"), "static")

    // At 400 Pa/s, give or take the 0.1 s that a tick lasts and that an answer is waited for.
    expect (fallen / 400.0 - F64(checkpoint().at - since.at) / 1000.0).abs() <= 0.25
  })
}

test "a ramp that's asked for during a stall isn't given the missed ticks" with scenarios {
  with_server(() => {
    expect ask("a", "read").starts_with("ok")
    stall(30s)
    expect ask("a", "altitude 10000") == "ok"
    expect number(ask("a", "read"), "static") >= 101_325.0 - 2.0 * 40.0
  })
}

test "a leak check that's asked for during a stall takes its whole time" with scenarios {
  with_server(() => {
    fly_to("a", "10 0")
    stall(30s)
    expect ask("a", "check 10") == "ok"
    wait(9500ms)
    expect field(ask("a", "read"), "state") == "checking"
    wait(500ms)
    expect ask("a", "report").starts_with("ok seconds=10")
  })
}

test "a wait doesn't time out because of a stall" with scenarios {
  with_server(() => {
    expect ask("a", "altitude 1000\nwait 20") == "ok"  // This is stable after 11.1 s.
    stall(30s)
    expect write_bytes("a", "", 2s).bytes().starts_with("ok state=stable altitude=1000.0ft")
  })
}

test "readings that became stable during a stall come before a `ground` in it" with scenarios {
  with_server(() => {
    expect ask("a", "altitude 1000\nwait 60") == "ok" and ask("b", "read").starts_with("ok")
    stall(30s)
    expect ask("b", "ground") == "ok"
    expect exchange("a", "", 1)[0].starts_with("ok state=stable altitude=1000.0ft")
  })
}
