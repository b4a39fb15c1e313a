import ./helpers { bay, rails, red_day }
import ./plan { Request }
import ./town { Place }

fn game_of(names: [Str], today: Day = red_day()) -> Game {
  var game = Game { ..Game(1, 60), today, house_plan: house_plan_for(today, 1) }
  for name in names { _ = game.join(name) }
  game
}

// Plans one stop, says `done`, and returns what everyone is told.
fn Game.submit(edit self, name: Str, request: Request) -> Text {
  _ = @act(name, :park(request))
  @act(name, :done).announcement
}

fn Game.seated_totals(self) -> List<Int> { @names().map(name => @total_of(name)) }

test "a round runs when the last driver is done, and each is paid their own net" {
  var game = game_of(["ann", "bob"])
  expect game.submit("ann", rails(:joiner, 5))
    == "ann is done. Waiting for bob, for 60 s at most.\n"
  expect game.act("ann", :done) == Output { reply: "Waiting for bob, for 60 s at most.\n" }
  told = game.submit("bob", rails(:joiner, 6))
  expect told.contains("Totals\n  bob  $70\n  ann  $60\n") and told.contains("=== Round 2 of 5 ===")
  expect game.drivers == [Driver { name: "ann" }, Driver { name: "bob" }]
  expect game.seated_totals() == [60, 70]
  expect game.today != red_day()
}

test "a plan can change until the round runs" {
  var game = game_of(["ann", "bob"])
  _ = game.submit("ann", rails(:joiner, 6))
  _ = game.act("ann", :undo)
  _ = game.submit("bob", rails(:joiner, 6))
  expect game.seated_totals() == [0, 50]
}

test "an empty plan can't be handed in or undone" {
  var game = game_of(["ann", "bob"])
  expect game.act("ann", :done) == Output { reply: "Add a stop first.\n" }
  expect game.act("ann", :undo) == Output { reply: "There's nothing to undo.\n" }
}

test "a room refuses a name twice, and a ninth driver" {
  var game = game_of(["a", "b", "c", "d", "e", "f", "g", "h"])
  expect game.join("a") fails :name_taken
  expect game.join(house.name) fails :name_taken
  expect game.join("i") fails :room_full
  _ = game.leave("c")
  expect game.join("i").announcement == "i joins. Driving: a, b, d, e, f, g, h, i.\n"
}

test "a driver who leaves takes their van, and isn't waited for" {
  var game = game_of(["ann", "bob", "cat"])
  _ = game.act("ann", :park(rails(:joiner, 6)))
  _ = game.submit("bob", rails(:joiner, 6))
  _ = game.submit("cat", bay(:deli, 4))
  expect game.leave("ann").announcement.contains("Report of round 1")
  expect game.seated_totals() == [50, 10]
}

test "the first `done` starts a countdown that rivals can't extend" {
  var game = game_of(["ann", "bob", "cat"])
  expect game.tick() == "" and not game.is_counting_down()
  _ = game.submit("ann", bay(:deli, 4))
  for _ in 0..39 { expect game.tick() == "" }
  expect game.tick() == "Waiting for bob, cat, for 20 s at most.\n"
  _ = game.submit("bob", bay(:deli, 4))
  _ = game.leave("bob")
  expect game.join("bob").reply.ends_with("Waiting for cat, bob, for 20 s at most.\n")
  _ = game.act("cat", :park(bay(:deli, 6)))
  for _ in 0..19 { expect game.tick() == "" }
  expect game.tick().starts_with("Time's up.\n")
  expect game.seated_totals() == [10, 20, 0] and not game.is_counting_down()
}

test "the countdown stops if all who were done have left" {
  var game = game_of(["ann", "bob"])
  _ = game.submit("ann", bay(:deli, 4))
  boast = house.boast(house.plan_for(red_day()))
  restored = "Old Reg's promise stands again: the rails at Joiner, 8:05 to 8:12.\n"
  expect game.leave("ann").announcement == "ann leaves.\n{boast}{restored}The countdown is off.\n"
  expect not game.is_counting_down()
}

test "a lone player can hide behind the house driver, who goes home when a rival joins" {
  var game = game_of([])
  expect game.join("ann").reply.contains("<Old Reg> I'll be on the rails at Joiner, 8:05 to 8:12.")
  expect game.submit("ann", rails(:joiner, 7)).contains("ann hid behind")
  expect game.seated_totals() == [100, 150]
  expect game.join("bob").announcement == "bob joins. Driving: ann, bob.\n"

  _ = game.leave("bob")
  expect game.names() == ["ann", house.name] and game.seated_totals() == [100, 150]
  expect game.submit("ann", bay(:deli, 4)).contains("<Old Reg>")
  expect game.leave("ann").announcement == "ann leaves.\n"
  expect game.players().is_empty()
}

test "a replay shows the round that has been run, and not the one being planned" {
  var game = game_of(["ann", "bob"])
  _ = game.submit("ann", rails(:zoo, 9))
  expect game.act("bob", :show(:replay(6))).reply == "No round has been run yet.\n"
  _ = game.submit("bob", rails(:zoo, 9))
  _ = game.act("ann", :park(rails(:deli, 9)))
  picture = game.act("bob", :show(:replay(6))).reply
  expect picture.contains("2 VANS") and picture.count("VAN") == 1
}

test "after five rounds the richest wins, and a new game begins" {
  (bob_minutes, verdict) = each((4, "ann wins with $100!"), (6, "ann and bob tie with $100!"))
  var game = game_of(["ann", "bob"])
  for round in 1..=5 {
    game.today = red_day()
    _ = game.submit("ann", bay(:deli, 6))
    expect game.submit("bob", bay(:deli, bob_minutes)).contains(verdict) == (round == 5)
  }

  expect game.round == 1 and game.seated_totals() == [0, 0]
}

test "nothing that a rival is told depends on my plan" (steps: List<(Request?, Action)>) {
  // Ann plans in one game and not in the other. Cat is never done, so the round doesn't run.
  var busy = game_of(["ann", "bob", "cat"]), idle = game_of(["ann", "bob", "cat"])
  for (secret, probe) in steps {
    change: Action = if secret is some(request) { :park(request) } else { :undo }
    expect busy.act("ann", change).announcement == ""
    expect busy.act("bob", probe) == idle.act("bob", probe)
  }

  expect busy.join("dan") == idle.join("dan")
  expect busy.leave("ann") == idle.leave("ann")
}

// A driver can make ten promises at most.
type Probes = List<(Pledge, Action)> where it.size <= 16

test "nothing that I'm told shows whether a rival's promise is true" (steps: Probes) {
  // Ann keeps her word in one game and not in the other. Cat is never done.
  var honest = game_of(["ann", "bob", "cat"]), lying = game_of(["ann", "bob", "cat"])
  for (pledge, probe) in steps {
    _ = honest.act("ann", :park(pledge))
    expect honest.act("ann", :promise(pledge)) == lying.act("ann", :promise(pledge))
    for action in [probe, :show(:plan), :show(:promises), :show(:preview(none))] {
      expect honest.act("bob", action) == lying.act("bob", action)
    }
  }

  expect honest.submit("ann", bay(:zoo, 1)) == lying.submit("ann", bay(:zoo, 1))
  expect honest.join("dan") == lying.join("dan")
  expect honest.leave("ann") == lying.leave("ann")
  expect honest.join("ann") == lying.join("ann")
}

test "promises are listed by seat, and end with the round" {
  var game = game_of(["ann", "bob"])
  _ = game.submit("bob", bay(:zoo, 1))
  _ = game.act("bob", :promise(rails(:elm, 2)))
  _ = game.act("ann", :promise(rails(:elm, 3, 20)))
  expect game.act("ann", :show(:promises)).reply
    == "Promised on the rails\n  ann  Elm  8:20-8:23  no stop yet\n  bob  Elm  8:05-8:07\n"
  _ = game.submit("ann", bay(:zoo, 1))
  expect game.act("ann", :show(:promises)).reply == "Nobody has promised anything.\n"
}

test "a promise can be retracted again once the countdown is off" {
  var game = game_of(["ann", "bob", "cat"])
  _ = game.act("ann", :promise(rails(:elm, 2)))
  _ = game.submit("bob", bay(:zoo, 1))
  expect game.act("ann", :retract).announcement == ""
  _ = game.leave("bob")
  expect game.act("ann", :retract) == Output { announcement: "ann retracts the promise at Elm.\n" }
  expect game.act("ann", :retract) == Output { reply: "You have no promise to retract.\n" }
}

test "a driver's promises aren't listed while they're away, and stand again in the same round" {
  var game = game_of(["ann", "bob", "cat"])
  for place in [Place.deli, :zoo] { _ = game.act("ann", :promise(rails(place, 3))) }
  _ = game.act("cat", :promise(rails(:elm, 2)))
  _ = game.leave("ann")
  expect game.act("bob", :show(:promises)).reply == "Promised on the rails\n  cat  Elm  8:05-8:07\n"

  told = game.join("ann")
  expect told.announcement == """
    ann joins. Driving: bob, cat, ann.
    ann's promise stands again: the rails at Deli, 8:05 to 8:08.
    ann's promise stands again: the rails at Zoo, 8:12 to 8:15.

    """
  expect told.reply.contains(
    "  cat  Elm   8:05-8:07\n  ann  Deli  8:05-8:08  no stop yet\n  ann  Zoo "
  )
  expect game.act("ann", :retract).announcement == "ann retracts the promise at Zoo.\n"
}

test "the promises of a driver who is away end with the round too" {
  var game = game_of(["ann", "bob", "cat"])
  _ = game.act("ann", :promise(rails(:deli, 3)))
  _ = game.leave("ann")
  for name in ["bob", "cat"] { _ = game.submit(name, bay(:zoo, 1)) }
  expect game.join("ann").announcement == "ann joins. Driving: bob, cat, ann.\n"
}

test "a room remembers the last eight drivers who left with promises" {
  var game = game_of(["ann", "bob", "cat"])
  _ = game.act("ann", :promise(rails(:deli, 3)))
  _ = game.leave("ann")
  others = each(7, 8)

  // Each of them comes and goes twice, and so does someone who has promised nothing.
  for visit in 0..2 * others {
    name = "visitor{visit % others}"
    _ = game.join(name)
    _ = game.act(name, :promise(rails(:elm, 1)))
    _ = game.leave(name)
    _ = game.join("quiet{visit}")
    _ = game.leave("quiet{visit}")
  }

  expect game.join("ann").announcement.contains("stands again") == (others == 7)
  expect game.join("visitor0").announcement.contains("stands again")
}

test "the house driver promises his stops on the rails, and no others" {
  var today = red_day()
  is_busy = each(true, false)
  if not is_busy { today.riders[:red] = 5 }
  var game = game_of([], today)
  listing = "Promised on the rails\n  Old Reg  Joiner  8:05-8:12\n"
    + if is_busy { "" } else { "  Old Reg  Deli    8:15-8:22\n" }
  expect game.join("ann").reply.contains("Let 'em wait.\n{listing}Add stops")
  expect game.act("ann", :show(:promises)).reply == listing
}

test "his promises come back however many visitors have left with their own" {
  var game = game_of(["ann"])
  listing = game.act("ann", :show(:promises)).reply
  for visit in 0..10 {
    expect not game.join("visitor{visit}").reply.contains("Old Reg")
    _ = game.act("visitor{visit}", :promise(rails(:elm, 1)))
    expect game.leave("visitor{visit}").announcement.contains("Old Reg's promise stands again")
    expect game.act("ann", :show(:promises)).reply == listing
  }
}

test "a preview needs no stops and no promises" {
  var game = game_of(["ann", "bob"])
  _ = game.act("bob", :park(rails(:deli, 30)))
  picture = game.act("ann", :show(:preview(each(none, 5, 35)))).reply
  expect picture.starts_with("A preview at 8:") and picture.contains("Cinema====Deli")
  expect not picture.contains("VAN")
}
