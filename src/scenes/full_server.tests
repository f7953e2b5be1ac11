// A full server takes `ground` from a new client, and nothing else.
import server/scenarios { close, wait, write_bytes, write_bytes_until }
import ../main { places, with_small_server }
import ./client { ask, expect_closing_error, field, fly_to, run_script }

// The ways in which a client can keep its place in the server.
type Occupant = idle | waiting | gone_while_waiting | partway_through_a_line | not_reading

fn occupy(connection: Str, occupant: Occupant) {
  expect ask(connection, "read").starts_with("ok")
  input = match occupant {
    :idle => ""
    :waiting | :gone_while_waiting => "wait 86400\n"
    :partway_through_a_line => "alti"
    :not_reading => "wait 1\n" + "read\n".repeat(2000)
  }

  _ = write_bytes(connection, input, 100ms)
  if occupant is :gone_while_waiting { close(connection) }
}

// Returns all that a full server says to a new client before it closes the connection.
fn answers_when_full(pieces: [Str]) -> Text {
  var answers = ""
  with_small_server(() => {
    expect ask("a", "altitude 30000") == "ok"
    for i in 1..places { occupy("occupant-{i}", :idle) }
    for piece in pieces[..pieces.size - 1] {
      expect write_bytes("newcomer", piece, 200ms).bytes().is_empty()
    }

    last = write_bytes_until("newcomer", pieces[pieces.size - 1], 2s, so_far => so_far.is_closed())
    expect last.is_closed()
    answers = last.bytes().utf8_lossy()
    expect field(ask("a", "target"), "altitude")
      == if answers.starts_with("ok") { "0.0ft" } else { "30000.0ft" }
  })

  answers
}

test "whoever fills the server, a newcomer can bring the hoses to the ground" with scenarios {
  occupants = [each(Occupant.all), each(Occupant.all)]
  lines = each(
    ["altitude 30000"],
    ["leak static 600", "altitude 30000"],
    ["check 600"],
    ["rate altitude 1", "goto 0 0"],
  )
  with_small_server(() => {
    fly_to("a", "1000 100")
    for line in lines { expect ask("a", line) == "ok" }
    for i, occupant in occupants { occupy("occupant-{i}", occupant) }
    wait(30s)
    expect ask("turned-away", "read") == "error server-full"

    expect ask("newcomer", "ground").starts_with("ok\n")
    expect ask("a", "wait 60").starts_with("ok state=stable altitude=0.0ft airspeed=0.0kt")
  })
}

test "a full server's `ground` interrupts every wait, and frees their places" with scenarios {
  with_small_server(() => {
    fly_to("a", "1000 0")
    expect ask("a", "ground\nwait 600\naltitude 30000") == "ok"
    occupy("waiting", :waiting)
    occupy("gone", :gone_while_waiting)
    expect ask("newcomer", "ground") == "ok\nerror server-full"
    expect_closing_error("a", "interrupted")
    expect_closing_error("waiting", "interrupted")
    for i in 0..places { occupy("occupant-{i}", :idle) }
    wait(20s)
    expect field(ask("occupant-0", "target"), "altitude") == "0.0ft"
  })
}

test "a full server takes `ground` however it's written, and nothing after it" with scenarios {
  pieces: List<Str> =
    each(["ground\n"], ["\r\n  GROUND \r\n"], ["", "gro", "und\n"], ["ground\naltitude 1000\n"])
  expect answers_when_full(pieces) == "ok\nerror server-full\n"
}

test "a full server turns away any other first command, and silence" with scenarios {
  input = each(
    "",
    "ground",
    "ground 0\n",
    "hold\n",
    "read\nground\n",
    "ground{" ".repeat(1019)}\n",
    "POST / HTTP/1.1\r\n\r\nground\n",
  )
  expect answers_when_full([input]) == "error server-full\n"
}

test "a full server takes a last `ground` with no newline, and no other line" with scenarios {
  (input, is_ground) = each(
    ("ground", true),
    ("\r\n GROUND \r", true),
    ("groun", false),
    ("ground 0", false),
    ("hold", false),
    (" ", false),
    ("read\nground", false),
  )
  with_small_server(() => {
    expect ask("a", "altitude 30000") == "ok"
    for i in 1..places { occupy("occupant-{i}", :idle) }
    expect (run_script(input).join("\n"), field(ask("a", "target"), "altitude"))
      == if is_ground {
        ("ok\nerror server-full", "0.0ft")
      } else {
        ("error server-full", "30000.0ft")
      }
  })
}
