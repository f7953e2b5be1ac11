// What interrupts a `wait`, what doesn't, and what becomes of the script behind it.
import tasks
import server/scenarios { close, wait, write_bytes }
import ../main { with_server }
import ./client {
  ask, exchange, expect_closing_error, field, fly_to, last_answers, number, on_the_ground,
}

test "the hoses stay down after `ground`, whatever a killed script had queued" with scenarios {
  with_server(() => {
    landed = "ok state=stable {on_the_ground}"
    expect ask("a", "altitude 1000\nwait 600\naltitude 30000") == "ok"
    close("a")
    wait(1s)
    expect ask("b", "ground") == "ok" and ask("b", "wait 60") == landed
    wait(3s)
    expect ask("b", "read") == landed
  })
}

test "`hold` tells every waiting client that it never got there" with scenarios {
  with_server(() => {
    expect ask("a", "goto 5000 100\nwait 600") == "ok"
    expect write_bytes("c", "wait 600\n", 2s).bytes().is_empty()
    expect ask("b", "hold") == "ok"
    expect_closing_error("a", "interrupted")
    expect_closing_error("c", "interrupted")
    held = ask("b", "wait 60")
    expect held.starts_with("ok state=stable") and number(held, "altitude") < 500.0
  })
}

test "`ground` interrupts a wait that was already for the ground" with scenarios {
  with_server(() => {
    expect ask("a", "altitude 300") == "ok" and ask("a", "wait 60").starts_with("ok")
    expect ask("a", "ground\nwait 600\naltitude 30000") == "ok"
    wait(1s)
    expect ask("b", "ground") == "ok"
    expect_closing_error("a", "interrupted")
    wait(6s)
    expect field(ask("b", "target"), "altitude") == "0.0ft"
  })
}

test "`ground` interrupts a wait for a leak check, and cancels the check" with scenarios {
  with_server(() => {
    fly_to("a", "100 0")
    expect ask("a", "check 60\nwait 120\naltitude 5000") == "ok"
    wait(1s)
    expect ask("b", "ground") == "ok"
    expect_closing_error("a", "interrupted")
    expect ask("b", "report").starts_with("error check-canceled")
    expect field(ask("b", "target"), "altitude") == "0.0ft"
  })
}

test "a new target interrupts a wait, even if it's changed back at once" with scenarios {
  with_server(() => {
    expect ask("a", "altitude 1000\nwait 60") == "ok"
    wait(1s)
    expect exchange("b", "altitude 2000\naltitude 1000\n", 2) == ["ok", "ok"]
    expect_closing_error("a", "interrupted")
    expect field(ask("b", "target"), "altitude") == "1000.0ft"
  })
}

test "several clients wait while another changes the target" with scenarios {
  with_server(() => {
    expect ask("a", "altitude 500\nwait 60") == "ok"
    lines = ["wait 60", "altitude 100", "wait 59"]
    answers = simulate(only: [], () => tasks.map(lines, line => ask(line, line)))
    expect_closing_error("a", "interrupted")

    // Each of these waits began either before the change or after it.
    for answer in [answers[0], answers[2]] {
      expect answer.starts_with("error interrupted ")
        or answer.starts_with("ok state=stable altitude=100.0ft")
    }
  })
}

test "the same target, a refusal, a leak or a look doesn't interrupt a wait" with scenarios {
  with_server(() => {
    expect ask("a", "goto 1000 0\nwait 60") == "ok"
    wait(1s)
    expect ask("b", "goto 1000 0") == "ok"
    expect ask("b", "altitude 60000").starts_with("error static-limit")
    expect ask("b", "vent").starts_with("error not-near-ground")
    expect ask("b", "leak static 1") == "ok"
    expect ask("b", "units m").starts_with("ok") and ask("b", "read").starts_with("ok")
    arrived = "ok state=stable altitude=1000.0ft airspeed=0.0kt static=97716.600Pa "
      + "pitot=97716.600Pa difference=0.000Pa"
    expect exchange("a", "", 1) == [arrived] and ask("a", "read") == arrived
  })
}

test "a connection that isn't waiting is left alone" with scenarios {
  with_server(() => {
    expect ask("a", "altitude 1000") == "ok" and ask("a", "wait 1").starts_with("error timeout")
    expect ask("b", "ground") == "ok"
    expect ask("a", "wait 60").starts_with("ok state=stable altitude=0.0ft")
  })
}

// The network holds the replies to the first 400 reads, but not to the rest. So the server begins
// the last wait, but is stuck sending until the client reads on, and can't look at how it ends.
fn wait_without_reading(connection: Str) {
  reads = "read\n".repeat(400)
  script = "altitude 300\nwait 1\n{reads}wait 0\n{reads}wait 600\naltitude 30000"
  expect ask(connection, script) == "ok"
  wait(1500ms)
}

const unread_count = 802  // the replies that come before the last wait's

test "a client that's slow to read is interrupted, whatever has settled since" with scenarios {
  with_server(() => {
    wait_without_reading("a")
    expect ask("b", "ground") == "ok" and ask("b", "wait 60").starts_with("ok")
    lines = last_answers("a", "")
    expect lines.size == unread_count + 1
    expect lines[unread_count].starts_with("error interrupted ")
    expect field(ask("b", "target"), "altitude") == "0.0ft"
  })
}

test "a client that's slow to read gets its own readings, if they came first" with scenarios {
  with_server(() => {
    wait_without_reading("a")
    arrived = ask("b", "wait 60")
    expect arrived.starts_with("ok state=stable altitude=300.0ft")
    expect ask("b", "ground") == "ok" and ask("b", "wait 60").starts_with("ok")
    expect field(ask("b", "target"), "altitude") == "0.0ft"  // So the server is still stuck.
    expect exchange("a", "", unread_count + 2).last_items(2) == [arrived, "ok"]
  })
}

// A script rests at one target, and then waits after a command that unsettles the readings.
table Script    | rests_at: Str | command: Str {
  climbing      | "0 0"         | "altitude 1000"
  nudging       | "0 0"         | "altitude 10"
  speeding_up   | "10 0"        | "airspeed 5"
  landing       | "300 0"       | "ground"
  leak_checking | "10 0"        | "check 2"
}

// Between them, these are accepted and refused, and leave each script's target or change it.
table Intrusion | line: Str {
  hold          | "hold"
  ground        | "ground"
  vent          | "vent"
  goto_ground   | "goto 0 0"
  goto_1000     | "goto 1000 0"
  altitude_10   | "altitude 10"
  a_few_counts  | "altitude 10.001"
  airspeed_0    | "airspeed 0"
  airspeed_5    | "airspeed 5"
  too_high      | "altitude 60000"
  mistyped      | "ground 0"
  leak          | "leak static 1"
  slow_climb    | "rate altitude 600"
  slow_speed    | "rate airspeed 60"
  fast_climb    | "rate altitude max"
  low_ceiling   | "limit altitude 10"
  top_speed     | "limit airspeed 5"
  no_ceiling    | "limit altitude max"
  trend         | "trend"
  check         | "check 1"
  report        | "report"
  units         | "units kt"
  wait_0        | "wait 0"
}

type Pause = Int where 0 <= it <= 2000  // in milliseconds

// Sends the commands from another client, until the readings are stable or one of the commands
// should interrupt a wait for `target`. Returns true in the second case.
fn intrude(intrusions: [(Pause, Intrusion)], target: Str) -> Bool {
  for (pause, intrusion) in intrusions {
    wait(Duration.from_ms(pause))
    var answers = exchange("other", "read\ntarget\n{intrusion.line}\ntarget\n", 4)
    if intrusion.line.starts_with("limit") and answers[2] != "ok" {
      close("other")  // A refused limit has ended this connection, so a new one goes on.
      answers.push(ask("other", "target"))
    }

    [reading, before, answer, after] = answers else panic("not four answers")

    // If the target has already moved, the script's wait had better have ended well.
    if field(reading, "state") == "stable" or before != target { return false }
    if answer == "ok" and (intrusion is :hold | :ground | :vent or after != before) { return true }
  }

  false
}

test "whatever another client sends, a script reaches its own target or is stopped" (
  script: Script,
  intrusions: List<(Pause, Intrusion)>,
) with scenarios {
  with_server(() => {
    fly_to("a", script.rests_at)
    queued = "hold\nlimit altitude max\naltitude 30000\n"
    [_, target] =
      exchange("a", "{script.command}\ntarget\nwait 600\n{queued}", 2) else panic("no answers")
    if intrude(intrusions, target) {
      left_at = ask("other", "target")
      expect_closing_error("a", "interrupted")
      wait(20s)
      expect ask("other", "target") == left_at and field(left_at, "altitude") != "30000.0ft"
    } else {
      expect exchange("a", "", 4)
        == ["ok state=stable {target.trim_prefix("ok ")}", "ok", "ok", "ok"]
    }
  })
}
