// What the scenes share. Each connection has a name, which is usually its player's.
import net
import server/scenarios { write_bytes }
import /src/reading { totals_after }

// Sends text on the named connection, which stays open, and returns what arrives within a second.
pub fn send(connection: Str, text: Str) -> Text {
  write_bytes(connection, text, 1s).bytes().utf8_lossy()
}

pub fn receive(connection: Str) -> Text { send(connection, "") }

// Each player's connection has their name, and is left with nothing to read.
pub fn join_all(names: [Str]) {
  for name in names { _ = send(name, "join {name}\n") }
  for name in names { _ = receive(name) }
}

pub fn who(connection: Str) -> Map<Text, Int> { totals_after(" of 5\n", send(connection, "who\n")) }

// Each player makes their one stop and is done. Returns what the last of them is told.
pub fn play_round(moves: [(Str, Str)]) -> Text {
  var told = ""
  for (name, stop) in moves { told = send(name, "{stop}\ndone\n") }
  for (name, _) in moves { _ = receive(name) }
  told
}

// Cy plays round 1 alone. Returns its report, with the opening of round 2.
pub fn play_alone() -> Text {
  join_all(["cy"])
  report = play_round([("cy", "bay zoo 1")])
  expect totals_after("Totals\n", report)["Old Reg"] != 0
  report
}

// The first of these players types a line, and they all hear the same news.
pub fn news_of(line: Str, names: [Str]) -> Text {
  news = send(names[0], "{line}\n")
  for name in names[1..] { expect receive(name) == news }
  news
}

// What follows "With no other van about" in the reply to a line.
pub fn forecasts(connection: Str, line: Str) -> Text {
  send(connection, "{line}\n").cut_text("With no other van about, ").1 else panic("no forecast")
}

pub fn alone(fine: Int) -> Text { "your fine would be ${fine}.\n" }

pub const no_promises = "Nobody has promised anything.\n"

pub const no_deli = "No stop yet for your promise at Deli, 8:05 to 8:12.\n"

// These clients use their sockets directly, so that a test can choose how much they read.
pub fn connect_as(name: Str) -> net.Conn {
  link = net.connect("127.0.0.1", 8090)
  link.add("join {name}\n")
  link
}

pub fn read_from(link: net.Conn, max_bytes: Int = 64 << 10) -> Text {
  var arrived = List<u8>()
  loop {
    :ok(count) =
      Net.read_some(link, edit arrived, max_bytes - arrived.size) else panic("the server hung up")
    if count == 0 { return arrived.utf8_lossy() }
  }
}
