// Connections that end, because the client leaves, falls silent or sends what isn't a command.
import server/scenarios { close, wait, write_bytes }
import ../main { with_server }
import ./client { ask, field }

test "a ramp and a leak check carry on when their client disconnects" with scenarios {
  with_server(() => {
    expect ask("a", "altitude 1000") == "ok"
    close("a")
    expect ask("b", "wait 20").starts_with("ok state=stable altitude=1000.0ft")
    expect ask("b", "check 5") == "ok"
    close("b")
    expect ask("c", "wait 20").starts_with("ok") and ask("c", "report").starts_with("ok seconds=5")
  })
}

test "an unknown command or a huge line closes the connection" with scenarios {
  with_server(() => {
    unknown = write_bytes("a", "fly\nread\n", 1s)
    expect unknown.bytes() == "error unknown-command\n" and unknown.is_closed()

    huge = write_bytes("b", "read{" ".repeat(1021)}\n", 1s)
    expect huge.bytes() == "error line-too-long\n" and huge.is_closed()
  })
}

test "a connection is closed after an hour without a command, but not during a wait"
    with scenarios {
  with_server(() => {
    expect ask("idle", "leak static 60000") == "ok"
    expect ask("waiting", "altitude 1000\nwait 3700") == "ok"  // That leak stalls the ramp.
    wait(3590s)
    expect not write_bytes("idle", "", 1s).is_closed()
    expect write_bytes("idle", "", 20s).is_closed()
    expect write_bytes("waiting", "", 90s).bytes().is_empty()
    expect write_bytes("waiting", "", 20s).bytes().starts_with("error timeout")
  })
}

test "a connection is closed after a minute of silence partway through a line" with scenarios {
  with_server(() => {
    expect not write_bytes("a", "read\naltitude 100", 1s).is_closed()
    expect not write_bytes("a", "", 58s).is_closed() and write_bytes("a", "", 3s).is_closed()
    expect field(ask("b", "read"), "state") == "vented"  // The unfinished command wasn't run.
  })
}
