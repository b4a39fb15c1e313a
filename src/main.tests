// A scene runs the real main on a simulated network and clock, so a wait takes no time and a race
// can be repeated. These start and stop the server, and scenes/ has a file for each other subject.
import server/scenarios { checkpoint, send_sigterm }
import ./scenes/clients { receive, send }

// With no countdown given, the server has its default.
pub fn with_server(countdown: Int? = none, scenario: fn()) {
  var settings: List<Text> = ["--listen", "127.0.0.1:8090"]
  if countdown is some(seconds) { settings += ["--countdown", "{seconds}"] }
  scenarios.run(main, settings: settings.map(word => word[..]), scenario)
}

test "a shutdown says goodbye, and doesn't wait for an idle player" with scenarios {
  with_server(() => {
    expect send("ann", "join ann\n").contains("Cinema====Deli")
    since = checkpoint()
    send_sigterm()
    expect receive("ann") == "The server is shutting down. Goodbye.\n"
    expect since.exit_codes() == [0]
    expect checkpoint().at - since.at < 1000
  })
}

test "a countdown that's out of range is refused" with scenarios {
  scenarios.run(main, autostart: false, () => {
    ran = scenarios.run_command("--listen 127.0.0.1:8090 --countdown {each(0, 1201)}")
    expect ran.exit_code == 2 and ran.stderr.contains("1 to 1200")
  })
}

test "a server whose port is in use exits with 1" with scenarios {
  with_server(() => {
    expect scenarios.run_command("--listen 127.0.0.1:8090").exit_code == 1
  })
}
