// Rivals' chatter can't cost a slow reader her seat or a report.
import fake_net
import net
import tasks
import server/scenarios { close, wait, write_bytes }
import /src/main { with_server }
import /src/town { Place }
import ./clients { connect_as, join_all, read_from, receive, send }

// The longest line that a player may send.
const long_speech = "say {"x".repeat(508)}\n"
const too_noisy = "The room was too noisy, and you missed some of it. Try `who`.\n"

// Reads until there's nothing more, or the server hangs up.
fn catch_up(connection: Str) -> Text {
  var told = ""
  loop {
    reply = write_bytes(connection, "", 1s)
    told.add(reply.bytes().utf8_lossy())
    if reply.bytes().is_empty() or reply.is_closed() { return told }
  }
}

const beat = 200ms

// Ann reads 200 bytes at each beat, and her seven rivals read all that they're sent.
unique type FullRoom {
  ann: net.Conn,
  rivals: List<net.Conn>,
  ann_read: Text = "",
  round_ran_at: MonotonicTime? = none,
}

fn FullRoom.new() -> FullRoom {
  ann = connect_as("ann")
  ann.add("rails deli 7\n")
  rivals = List.filled_by(7, rival => connect_as("rivaldriver{rival}"))
  wait(1s)
  FullRoom { ann, rivals }
}

fn FullRoom.has_read_report(self) -> Bool { @ann_read.contains("=== Round 2 of 5") }

fn FullRoom.pass_beat(edit self) {
  _ = tasks.sleep(beat)
  @ann_read.add(read_from(@ann, 200))
  for rival in @rivals {
    if read_from(rival).contains("=== Report of round 1") { @round_ran_at = Clock.monotonic() }
  }

  if @round_ran_at is some(ran) { expect Clock.monotonic() - ran < 1m or @has_read_report() }
}

test "a rival who stops reading doesn't hold up the round, and is dropped" with scenarios {
  with_server(() => {
    join_all(["ann", "bob"])
    speech = "say {"x".repeat(500)}\n"
    for _ in 0..400 {
      _ = send("ann", speech)
      wait(200ms)
    }

    var told = send("ann", "bay deli 5\ndone\n")
    wait(121s)
    told.add(receive("ann"))
    expect told.count("=== Report") == 1
    expect send("ann", "who\n").ends_with("Waiting for ann.\n")
  })
}

test "rivals who all talk at once can't throw out a player who is being slowed" with scenarios {
  with_server(() => {
    rivals = ["b", "c", "d", "e", "f", "g", "h"]
    join_all(["ann"])
    join_all(rivals)
    _ = send("ann", "rails deli 7\nundo\n".repeat(25))
    _ = tasks.map(rivals, name => send(name, long_speech.repeat(25)))
    expect catch_up("ann").count("You fell too far behind") == 0
    expect send("ann", "who\n").ends_with("Waiting for ann, b, c, d, e, f, g, h.\n")
  })
}

test "a stranger's talk can't cost a player on a slow link their seat or a report" with scenarios {
  with_server(countdown: 20, () => {
    join_all(["ann", "bob"])
    _ = send("ann", "bay deli 5\ndone\n")
    for _ in 0..15 {
      _ = send("pest", "join pest\n{long_speech.repeat(25)}")
      close("pest")
      _ = receive("bob")
    }

    wait(20s)
    told = catch_up("ann")
    expect told.count("You fell too far behind") == 0 and told.count("=== Report of round 1") == 1
    expect told.cut_text("Time's up.").0.ends_with("{too_noisy}pest leaves.\n")
    expect send("ann", "who\n").ends_with("Waiting for ann, bob.\n")
  })
}

test "a slow reader has the report within a minute, and keeps her seat, in a flood of talk"
    with scenarios {
  with_server(() => {
    var room = FullRoom()
    for count in 0..7 * 60 * 5 {
      for rival in room.rivals { rival.add("say {"x".repeat(500)}\n") }
      if beat * count == 20s { room.ann.add("done\n") }
      room.pass_beat()
    }

    expect room.has_read_report() and room.ann_read.contains(too_noisy)
    expect send("thief", "join ann\n").ends_with("That name is taken in this room.\n")
  })
}

type Letters = Int where 1 <= it <= 508
type Noise = talk(Letters) | longest_talk | promises | coming_and_going

test "the same holds whatever noise each rival makes" (noises: [Noise; 7]) with scenarios {
  with_server(countdown: 60, () => {
    var room = FullRoom(), count = 0
    room.ann.add("done\n")
    while not room.has_read_report() {
      count += 1
      for rival, noise in noises {
        edit link = room.rivals[rival]
        match noise {
          :talk(letters) => link.add("say {"x".repeat(letters)}\n")
          :longest_talk => link.add(long_speech)
          :promises => link.add(if count % 2 == 0 { "retract\n" } else { "promise deli 7\n" })
          :coming_and_going => {
            link.add("quit\n")
            while link.next() is not none {}
            fake_net.at(fake_net.nth_address(count))
            link = connect_as("rivaldriver{rival}")
            link.add("promise {Place.all[count % 24]} 1\nsay {"x".repeat(80)}\n")
          }
        }
      }

      room.pass_beat()
      expect beat * count < 2m
    }

    expect send("thief", "join ann\n").ends_with("That name is taken in this room.\n")
  })
}

test "a slow reader misses none of a full room's ordinary talk" with scenarios {
  with_server(() => {
    var room = FullRoom()
    speech = "x".repeat(80)
    for _ in 0..210 {
      room.ann.add("say {speech}\n")
      for rival in room.rivals { rival.add("say {speech}\n") }
      for _ in 0..10 { room.pass_beat() }
    }

    expect room.ann_read.count(speech) == 8 * 210 and not room.ann_read.contains(too_noisy)
  })
}

test "ordinary talk, and what I say myself, arrive even while rivals flood the room"
    with scenarios {
  with_server(() => {
    FullRoom { ann, rivals, .. } = FullRoom()
    flooders = each(1, 6)
    flood = "say {"x".repeat(each(1, 80, 508))}\n"
    speech = "y".repeat(80)
    var told = ""
    for count in 0..1000 {
      for rival in rivals[..flooders] { rival.add(flood) }
      if count % 10 == 0 {
        for rival in rivals[flooders..] { rival.add("say {speech}\n") }
      }

      ann.add("say Quiet!\n")
      _ = tasks.sleep(beat)
      told.add(read_from(ann))
      for rival in rivals { _ = read_from(rival) }
    }

    expect told.count(speech) == (7 - flooders) * 100 and told.count("<ann> Quiet!") == 1000
  })
}
