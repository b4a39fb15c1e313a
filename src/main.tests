// These tests run the real main on a simulated network and clock, so a wait takes no time and a
// race can be repeated.
import server/scenarios { checkpoint, send_sigterm, write_bytes }

fn with_server(scenario: fn()) {
  scenarios.run(main, settings: ["--listen", "127.0.0.1:8090"], scenario)
}

// Sends text on the named connection, which stays open, and returns what arrives within a second.
fn send(connection: Str, text: Str) -> Text {
  write_bytes(connection, text, 1s).bytes().utf8_lossy()
}

fn receive(connection: Str) -> Text { send(connection, "") }

test "a shutdown says goodbye, and doesn't wait for an idle player" with scenarios {
  with_server(() => {
    expect send("ann", "map\n").contains("Cinema====Deli")
    since = checkpoint()
    send_sigterm()
    expect receive("ann") == "The server is shutting down. Goodbye.\n"
    expect since.exit_codes() == [0]
    expect checkpoint().at - since.at < 1000
  })
}
