// These tests run the real main on a simulated network and clock.
import server/scenarios { checkpoint, send_sigterm, wait, write_bytes }

fn with_server(scenario: fn()) {
  scenarios.run(main, settings: ["--listen", "127.0.0.1:8090"], scenario)
}

// Sends text on the named connection, which stays open, and returns what arrives.
fn send(connection: Str, text: Str) -> Text {
  write_bytes(connection, text, 1s).bytes().utf8_lossy()
}

fn connect(connection: Str) {
  expect send(connection, "") == "OK camera clock renaming session; HELP lists the commands\n"
}

test "the server greets, helps and says goodbye" with scenarios {
  with_server(() => {
    connect("a")
    expect send("a", "\r\nhelp\r\n").ends_with("end the session\nOK\n")

    reply = write_bytes("a", "QUIT\n", 1s)
    expect reply.bytes() == "OK bye\n" and reply.is_closed()
  })
}

test "a stranger's protocol closes the connection" with scenarios {
  with_server(() => {
    connect("a")
    reply = write_bytes("a", "EHLO there\nHELP\n", 1s)
    expect reply.bytes() == "ERR unknown that isn't a command; try HELP\n" and reply.is_closed()
  })
}

test "a session waits for hours, but not forever" with scenarios {
  with_server(() => {
    connect("a")
    wait(11h, jumps: 10)
    expect send("a", "HELP\n").ends_with("OK\n")
    wait(13h, jumps: 10)
    expect send("a", "") == "ERR closing the session was silent for too long\n"
  })
}

test "a shutdown doesn't wait for an idle client" with scenarios {
  with_server(() => {
    connect("a")
    since = checkpoint()
    send_sigterm()
    expect since.exit_codes() == [0]
    expect checkpoint().at - since.at < 1000
  })
}
