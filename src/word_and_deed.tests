// Drivers promise, retract, park, come and go in any order, and all that they're told about
// promises is compared with a plain model. A twin room does the same with no promises, and has to
// be paid the same.
import random
import ./day { Day }
import ./game { Game }
import ./helpers { bay, plan_of, rails }
import ./house
import ./model { modeled_minutes }
import ./plan { Plan, Request, ShiftMinute, Stay, Stop }
import ./promises { Pledge }
import ./reading { account_of, promises_section, spaced, totals_after }
import ./replay
import ./town { Place }

data Van { name: Text, deed: Plan = Plan(), word: Plan = Plan(), is_here: Bool = true }

// The vans that are here are in the order of their seats.
data Model { today: Day, vans: List<Van> = [] }

// The longest names and places make the widest lines. These places hold up each other's trams.
const names: List<Text> = ["annabellinda", "bartholomews", "christabelle", "dionysiadora"]
const places: List<Place> = [:deli, :elm, :florist, :kiosk, :printer]

fn on_rails(planned: Plan) -> List<Stop> { planned.stops.filter(stop => stop.parking == :rails) }

// The lines of a text that has to fit 80 columns.
fn narrow_lines(text: Str) -> List<Text> {
  expect text.lines().all(line => line.size <= 80)
  spaced(text)
}

fn row(van: Van, stop: Stop) -> Text {
  "{van.name} {stop.place.title} 8:{stop.start.zero_pad(2)}-8:{stop.end.zero_pad(2)}"
}

fn Van.keeps(self, promise: Stop) -> Bool {
  every minute in promise.start..promise.end {
    on_rails(@deed).any(stop => stop.place == promise.place and stop.start <= minute < stop.end)
  }
}

fn Van.reminders(self) -> List<Text> {
  on_rails(@word).filter(promise => not @keeps(promise)).map(promise => {
    times = "8:{promise.start.zero_pad(2)} to 8:{promise.end.zero_pad(2)}"
    "No stop yet for your promise at {promise.place.title}, {times}."
  })
}

// Every round here begins with one player, so Old Reg drives whenever there's just one.
fn Model.driving(self) -> List<Van> {
  here = @vans.filter(van => van.is_here)
  planned = house.plan_for(@today)
  if here.size == 1 {
    here + [Van { name: house.name, deed: planned, word: planned }]
  } else {
    here
  }
}

fn Model.rivals(self, me: Van) -> List<Van> {
  @driving().filter(van => van.name != me.name and not on_rails(van.word).is_empty())
}

fn Model.fine_among(self, me: Van, others: [Stop]) -> Int {
  max(modeled_minutes(@today, me.deed.stops + others) - modeled_minutes(@today, others), 0)
}

fn Model.forecast(self, me: Van, left_out: Str = "") -> Int {
  @fine_among(me, @rivals(me).filter(van => van.name != left_out).flat_map(van => van.word.stops))
}

fn Model.expect_views(self, edit room: Game, me: Van) {
  rows = @driving().flat_map(van => on_rails(van.word).map(stop => {
    row(van, stop) + if van.name == me.name and not me.keeps(stop) { " no stop yet" } else { "" }
  }))

  listing = narrow_lines(room.act(me.name, :show(:promises)).reply)
  expect listing[1..] == rows and (listing[0] == "Nobody has promised anything.") == rows.is_empty()

  rivals = @rivals(me)
  var lines = List<Text>()
  if not me.deed.stops.is_empty() and not rivals.is_empty() {
    lines.push("If your rivals do as they promise, it would be ${@forecast(me)}.")
    for rival in rivals.filter(_ => rivals.size >= 2) {
      lines.push("Without {rival.name}'s van, it would be ${@forecast(me, rival.name)}.")
    }
  }

  shown = narrow_lines(room.act(me.name, :show(:plan)).reply)
  expect shown[me.deed.stops.size + 1..] == lines + me.reminders()

  preview = room.act(me.name, :show(:preview(none))).reply
  as_run = replay.draw(rivals.map(van => van.word) + [me.deed], none)
  expect preview.lines()[1..] == as_run.lines()[1..] and preview.lines()[0].size <= 80
  expect preview.cut(',').0.last_bytes(4) == as_run.cut(',').0.last_bytes(4)
}

fn Model.expect_report(self, told: Str) {
  var lines = List<Text>()
  for van in @driving() {
    for promise in on_rails(van.word) {
      lines.push("{row(van, promise)} {if van.keeps(promise) { "kept" } else { "broken" }}")
    }
  }

  for me in @driving().filter(van => not @rivals(van).is_empty()) {
    others = @driving().filter(van => van.name != me.name).flat_map(van => van.deed.stops)
    forecast = @forecast(me)
    if forecast != @fine_among(me, others) {
      lines.push("On the promises, {me.name}'s fine would have been ${forecast}.")
    }
  }

  expect told.contains("\nPromises\n") == not lines.is_empty()
  expect lines.is_empty() or narrow_lines(promises_section(told)) == lines
}

fn Model.come_or_go(edit self, edit room: Game, edit twin: Game, name: Str) {
  seat = @vans.find_where(van => van.name == name)
  if seat is some(at) and @vans[at].is_here {
    _ = (room.leave(name), twin.leave(name))
    @vans[at].is_here = false

    // The last player comes straight back, since the game is kept for nobody else.
    if @vans.any(van => van.is_here) { return }
  }

  word = if seat is some(at) { @vans.remove(at).word } else { Plan() }
  @vans.push(Van { name, word })
  _ = twin.join(name)
  restored = room.join(name).announcement.cut('\n').1 else panic("nobody was told")
  expect narrow_lines(restored).size == word.stops.size
}

fn Van.take_turn(edit self, edit room: Game, edit twin: Game, edit rng: random.Rng) {
  place = places[rng.below(places.size)]
  minutes: Stay = rng.between(1, 9)
  request = rails(place, minutes)
  choice = rng.below(8)
  if choice < 4 {
    var is_made = true
    @word.add(request) catch _ { is_made = false }
    expect narrow_lines(room.act(@name, :promise(request)).announcement).size
      == if is_made { 1 } else { 0 }
  } else if choice == 4 {
    expect narrow_lines(room.act(@name, :retract).announcement).size
      == if @word.undo() { 1 } else { 0 }
  }

  // Half of the promises come with the stop itself.
  if choice < 2 or choice > 4 {
    stop = if choice == 7 { bay(place, minutes) } else { request }
    @deed.add(stop) catch _ {}
    _ = (room.act(@name, :park(stop)), twin.act(@name, :park(stop)))
  }
}

// One driver is done, and the rest run out of time.
fn finish(edit room: Game, name: Str) -> Text {
  _ = room.act(name, :park(bay(:zoo, 1)))
  room.act(name, :done).announcement + room.tick()
}

test "whatever is promised and done, everyone is told what the model says" {
  seed = u64(each(0..24))
  var room = Game(seed, 1), twin = Game(seed, 1), rng = random.new(seed)
  var model = Model { today: day.draw(edit rng) }
  for name in names[..1 + Int(seed % 4)] { model.come_or_go(edit room, edit twin, name) }
  for step in 0..24 {
    name = names[rng.below(names.size)]
    if rng.below(4) == 0 {
      model.come_or_go(edit room, edit twin, name)
    } else if edit model.vans.first_where(van => van.name == name and van.is_here) is some(van) {
      van.take_turn(edit room, edit twin, edit rng)
    }

    if step % 4 == 3 and model.driving().first_where(van => van.name == name) is some(me) {
      model.expect_views(edit room, me)
    }
  }

  first = model.driving()[0].name
  (told, also_told) = (finish(edit room, first), finish(edit twin, first))
  model.expect_report(told)
  expect told.cut_text("\nPromises\n").0.cut_text("\nTotals\n").0
    == also_told.cut_text("\nPromises\n").0.cut_text("\nTotals\n").0
  expect totals_after("Totals\n", told) == totals_after("Totals\n", also_told)
}

// Everyone parks just as promised, and may use the bays as well.
test "if my rivals keep their word, my fine is my forecast" (
  seed: u32,
  vans: [[Request; 4]; game.max_drivers],
) {
  var room = Game(seed, 1)
  for seat in 0..game.max_drivers { _ = room.join("van{seat}") }
  for seat, requests in vans {
    for request in requests { _ = room.act("van{seat}", :park(request)) }
    for stop in on_rails(plan_of(requests)) {
      _ = room.act("van{seat}", :promise(rails(stop.place, stop.end - stop.start, stop.start)))
    }
  }

  shown = room.act("van0", :show(:plan)).reply
  told = finish(edit room, "van0")
  expect told.contains("Report") and not told.contains("broken") and not told.contains("On the")
  if shown.cut_text("as they promise, it would be ").1 is some(rest) {
    expect rest.cut('.').0 == "${account_of("van0", told).fine}"
  }
}

// My stops are at the places of my promises, and begin and end a little early or late.
test "the report calls broken just the promises that I was reminded of, and shown marked" (
  pledges: [Pledge; 4],
  seed: u32,
) {
  var room = Game(seed, 1), rng = random.new(seed)
  for name in names[..2] { _ = room.join(name) }
  me = names[0]
  for pledge in pledges { _ = room.act(me, :promise(pledge)) }
  for promise in plan_of(pledges.map(pledge => Request { ..pledge })).stops {
    start = ShiftMinute.of(promise.start + rng.between(-1, 1)) else continue
    minutes = Stay.of(promise.end + rng.between(-1, 1) - start) else continue
    _ = room.act(me, :park(rails(promise.place, minutes, start)))
  }

  shown = narrow_lines(room.act(me, :show(:plan)).reply)
  reminded = shown
    .filter_map(line => line.strip_prefix("No stop yet for your promise at ")?.strip_suffix("."))
    .map(promise => "{me} {promise.replace(",", "").replace(" to ", "-")}")
  expect rows_marked("no stop yet", room.act(me, :show(:promises)).reply) == reminded
  expect rows_marked("broken", finish(edit room, names[1])) == reminded
}

fn rows_marked(mark: Str, told: Str) -> List<Text> {
  told.lines().filter_map(line => line.strip_suffix(mark)).flat_map(line => narrow_lines(line))
}
