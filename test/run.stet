// Tries the built server over real sockets: full rooms play a whole game side by side, with the
// most stops, the most promises and the longest jams that the rules allow.
//
// The program's path is in PROGRAM, and a free port is in PORT.
import exec
import net
import settings
import tasks
import unix

const rooms = 20
const promising_rooms = 4
const drivers_per_room = 8

// Reads until `ending` has arrived, and returns all that it read.
fn read_until(client: net.Conn, ending: Str) -> Text {
  var text = ""
  while not text.contains(ending) {
    text.add((client.next() else panic("the server hung up")).utf8_lossy())
  }

  text
}

fn ten_stops(verb: Str) -> Text {
  "c d e f g h l n t s".words().map(place => "{verb} {place} 1\n").join("")
}

fn moves(seat: Int) -> Text {
  if seat < 4 {
    return "rails {["florist", "kiosk", "zoo", "printer"][seat]} 30\n"
  }

  ten_stops("rails")
}

// Four drivers keep all ten promises, and the one at Florist keeps that one.
fn broken_promises(seat: Int) -> Int {
  if seat == 0 { 9 } else if seat < 4 { 10 } else { 0 }
}

// Everyone makes all the promises that they can, and then asks what follows from them.
fn trade_promises(clients: [net.Conn]) {
  for seat, client in clients {
    client.add(ten_stops("promise").bytes)
    _ = read_until(client, "driver{seat} promises the rails at Salon")
  }

  for seat, client in clients {
    client.add("plan\npromises\npreview\nwho\n".bytes)
    told = read_until(client, "Waiting for")
    if told.count("Without driver") != drivers_per_room - 1 { panic("a forecast is missing") }
    if told.cut_text("A preview").0.count("  driver") != drivers_per_room * 10 {
      panic("a promise isn't listed")
    }

    broken = broken_promises(seat)
    if (told.count("No stop yet for"), told.count("  no stop yet\n")) != (broken, broken) {
      panic("the wrong promises are pointed out")
    }

    if not told.contains("A preview at") { panic("the preview is missing") }
  }
}

fn play_game(port: net.Port, room: Int) {
  var clients = List<net.Conn>()
  for seat in 0..drivers_per_room {
    client = net.connect("127.0.0.1", port)
    client.add("join driver{seat} room{room}\n".bytes)
    _ = read_until(client, "driver{seat} joins")
    clients.push(client)
  }

  for round in 1..=5 {
    for seat, client in clients { client.add(moves(seat).bytes) }
    has_promises = round == 1 and room < promising_rooms
    if has_promises { trade_promises(clients) }
    for client in clients { client.add("done\n".bytes) }
    var reports = Set<Text>()
    for client in clients {
      told = read_until(client, "Or try `help`.\n")
      report = told.cut_text("=== Report of round {round}").1 else panic("no report")
      if report.count("  rails  ") != 4 + 4 * 10 { panic("a stop is missing") }
      judged = if has_promises { (41, 39) } else { (0, 0) }
      if (report.count("  kept\n"), report.count("  broken\n")) != judged {
        panic("a promise is misjudged")
      }

      if report.contains("A new game begins") != (round == 5) { panic("a game has five rounds") }
      reports.add(report)
    }

    if reports.size != 1 { panic("drivers got different reports") }
  }
}

fn main() {
  program = Env.get("PROGRAM") else panic("PROGRAM isn't set")
  port = settings.port("PORT") else panic("PORT isn't set")
  command = exec.any_program(program, ["--listen", "127.0.0.1:{port}"])
  :started(server) = exec.start(command, exec.Start { output: :pipe, error: :inherit })
    else panic("the server didn't start")
  if Exec.stream(server, :output)?.next() is none { panic("the server didn't start") }

  _ = tasks.map_index(rooms, room => play_game(port, room))

  // On Windows, :term is a kill.
  stopped = exec.stop(server, :term, 10s)
  if stopped is not :exited(0) and Process.system() is not :windows {
    panic("the server didn't stop cleanly")
  }
}
